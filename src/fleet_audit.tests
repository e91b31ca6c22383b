import ./samples { failure, fleet_of, overlapping, repair }

// Machine 0 has asked and been cleared, and web has no more to spare.
fn with_one_cleared() -> FleetAudit {
  var audit = FleetAudit(fleet_of(overlapping))
  audit.asked(0) catch e { panic("{e.detail}") }
  audit.committed(:approve(0)) catch e { panic("{e.detail}") }
  audit
}

test "reboots that take turns pass" {
  var audit = with_one_cleared()
  expect audit.blocker(2) == 0 and audit.blocker(3) is none
  expect audit.handed_over(machine => machine == 0) succeeds
  audit.went_down(0)
  audit.came_back(0)
  audit.committed(:recover(0))
  audit.asked(2)
  audit.committed(:approve(2))
  expect audit.lowest == [2, 2]
}

test "a second approval is caught even before the first machine goes down" {
  var audit = with_one_cleared()
  audit.asked(1)
  expect audit.committed(:approve(1)) fails Violation {
    rule: :minimum,
    detail: "clearing m1 left web with 1 healthy",
  }
}

test "steps that come out of order are caught" {
  var audit = with_one_cleared()
  expect audit.committed(:approve(0)) fails Violation { rule: :downtime, .. }
  expect audit.went_down(3) fails Violation { rule: :downtime, .. }
  audit.went_down(0)
  expect audit.went_down(0) fails Violation { rule: :downtime, .. }
  expect audit.committed(:recover(0)) fails Violation { rule: :downtime, .. }
}

test "a leader that forgets an approval is caught" {
  expect with_one_cleared().handed_over(_ => false) fails Violation { rule: :handover, .. }
}

test "an approval is judged by the log, whatever has failed or been repaired since" {
  var unlogged = FleetAudit(fleet_of(overlapping))
  unlogged.asked(0)
  unlogged.failed_or_repaired(2, is_failed: true)
  var logged = copy unlogged
  expect unlogged.first_mismarked() == 2
  expect unlogged.committed(:approve(0)) succeeds
  expect unlogged.lowest == [1, 2]

  logged.committed(:mark(failure(2)))
  expect logged.first_mismarked() is none
  logged.failed_or_repaired(2, is_failed: false)
  expect logged.first_mismarked() == 2
  expect logged.committed(:approve(0)) fails Violation {
    rule: :minimum,
    detail: "clearing m0 left web with 1 healthy",
  }
}

test "a machine that is both failed and cleared is missed once, until both are over" {
  var audit = with_one_cleared()
  audit.went_down(0)
  audit.failed_or_repaired(0, is_failed: true)
  audit.committed(:mark(failure(0)))
  audit.failed_or_repaired(0, is_failed: false)
  expect audit.healthy == [2, 2]
  audit.came_back(0)
  expect audit.healthy == [3, 2] and audit.lowest == [2, 2]

  endings = [Decision.recover(0), :mark(repair(0))]
  first = each(0, 1)
  audit.committed(endings[first])
  expect audit.logged == [2, 2]
  audit.committed(endings[1 - first])
  expect audit.logged == [3, 2]
}

test "marks that are false, late, ignored or forgotten are caught" {
  var audit = FleetAudit(fleet_of("machine only"))
  audit.asked(0)
  expect audit.committed(:mark(failure(0))) fails Violation { rule: :downtime, .. }
  for is_failed in [true, false, true] { audit.failed_or_repaired(0, is_failed) }
  expect audit.monitor_stopped_reporting(failure(0, 2)) fails Violation { rule: :agreement, .. }
  expect audit.outages_handed_over(_ => false) succeeds

  audit.committed(:mark(failure(0, 2)))
  expect audit.monitor_stopped_reporting(failure(0, 2)) succeeds
  for change in [repair(0), failure(0, 2), repair(0, 2)] {
    expect audit.committed(:mark(change)) fails Violation { rule: :downtime, .. }
  }

  expect audit.outages_handed_over(_ => false) fails Violation { rule: :handover, .. }
  expect audit.committed(:approve(0)) fails Violation {
    rule: :minimum,
    detail: "only was cleared while it was marked failed",
  }
}

test "a request after a cancel, or an approval after a withdrawal, is caught" {
  var audit = FleetAudit(fleet_of(overlapping))
  audit.asked(0)
  for machine in [0, 1] { audit.told_to_cancel(machine) }
  expect audit.asked(1) fails Violation {
    rule: :downtime,
    detail: "m1 asked to reboot after it was told to cancel",
  }

  var too_late = copy audit
  expect too_late.committed(:approve(0)) succeeds
  audit.committed(:withdraw(0))
  expect audit.committed(:approve(0)) fails Violation {
    rule: :agreement,
    detail: "m0 was cleared after its withdrawal was committed",
  }
}

test "a withdrawal is caught unless its machine is waiting and was told to cancel" {
  var audit = with_one_cleared()
  for machine in [1, 2] { audit.asked(machine) }
  for machine in [0, 1, 3] { audit.told_to_cancel(machine) }
  expect audit.stopped_withdrawing(1) fails Violation { rule: :agreement, .. }
  audit.committed(:withdraw(1))
  expect audit.stopped_withdrawing(1) succeeds

  // These are cleared, withdrawn already, not told, and idle.
  expect audit.committed(:withdraw(each(0, 1, 2, 3))) fails Violation { rule: :downtime, .. }
}
