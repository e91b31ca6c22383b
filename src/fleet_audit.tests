import ./samples { fleet_of, overlapping }

// Machine 0 has asked and been cleared, and web has no more to spare.
fn with_one_cleared() -> FleetAudit {
  var audit = FleetAudit(fleet_of(overlapping))
  audit.asked(0)
  audit.committed(:approve(0)) catch e { panic("{e.detail}") }
  audit
}

test "reboots that take turns pass" {
  var audit = with_one_cleared()
  expect audit.blocker(2) == 0 and audit.blocker(3) is none
  expect audit.handed_over(machine => machine == 0) succeeds
  audit.went_down(0)
  audit.came_back(0)
  audit.committed(:recover(0))
  audit.asked(2)
  audit.committed(:approve(2))
  expect audit.lowest == [2, 2]
}

test "a second approval is caught even before the first machine goes down" {
  var audit = with_one_cleared()
  audit.asked(1)
  expect audit.committed(:approve(1)) fails Violation {
    rule: :minimum,
    detail: "clearing m1 left web with 1 healthy",
  }
}

test "steps that come out of order are caught" {
  var audit = with_one_cleared()
  expect audit.committed(:approve(0)) fails Violation { rule: :downtime, .. }
  expect audit.went_down(3) fails Violation { rule: :downtime, .. }
  audit.went_down(0)
  expect audit.went_down(0) fails Violation { rule: :downtime, .. }
  expect audit.committed(:recover(0)) fails Violation { rule: :downtime, .. }
}

test "a leader that forgets an approval is caught" {
  expect with_one_cleared().handed_over(_ => false) fails Violation { rule: :handover, .. }
}
