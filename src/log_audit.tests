const opening = Entry { term: 1, decision: :take_office }
const first = Entry { term: 1, decision: :approve(0) }
const rival = Entry { term: 1, decision: :approve(1) }

fn disk(term: Term, entries: [Entry]) -> Storage { Storage { term, log: entries } }

// Coordinator 0 has committed two entries in term 2.
fn after_a_commit() -> LogAudit {
  var audit = LogAudit()
  audit.compare(0, disk(2, [opening, first]), 2) catch e { panic("{e.detail}") }
  audit
}

test "logs may differ only where they aren't committed" {
  var audit = after_a_commit()
  audit.compare(1, disk(2, [opening, rival]), 1)
  expect audit.compare(1, disk(2, [opening, rival]), 2) fails Violation { rule: :agreement, .. }
  expect audit.compare(0, disk(2, [opening]), 2) fails Violation { rule: :agreement, .. }
}

test "a log is compared again after a restart" {
  var audit = after_a_commit()
  audit.compare(0, disk(2, [opening, first]), 0)
  expect audit.compare(0, disk(2, [opening, rival]), 2) fails Violation { rule: :agreement, .. }
}

test "half of the disks isn't a majority" {
  audit = after_a_commit()
  has: List<Entry> = [opening, first]
  lacks: List<Entry> = [opening, rival]
  expect audit.check_stored([has, has, lacks], 0) succeeds
  expect audit.check_stored([has, has, lacks, has[..1]], 0) fails Violation {
    rule: :agreement,
    detail: "entry 2 is committed, but only 2 of 4 have it",
  }
}

test "a term has one leader, who has all that was committed before it" {
  var audit = after_a_commit()
  audit.elected(disk(1, [opening]))
  audit.elected(disk(3, [opening, first]))
  expect audit.elected(disk(3, [opening, first])) fails Violation { rule: :agreement, .. }
  expect audit.elected(disk(4, [opening])) fails Violation { rule: :agreement, .. }
}

test "only a term before that of the latest commit is outdated" {
  expect after_a_commit().is_outdated(1) and not after_a_commit().is_outdated(2)
}
