import ./log { Entry }
import ./outcome { Election }
import ./samples { failure, fleet_of, repair }

test "events are listed with their ticks and names" {
  events = [
    Event { tick: 7, what: :split([0, 2]) },
    Event { tick: 30, what: :elected(Election { leader: 1, term: 3, in_flight: 1 }) },
    Event { tick: 1034, what: :committed(Entry { term: 2, decision: :approve(1) }) },
    Event { tick: 1035, what: :went_down(1) },
    Event { tick: 1040, what: :committed(Entry { term: 2, decision: :mark(failure(0, 2)) }) },
    Event { tick: 1041, what: :failed(1) },
    Event { tick: 1042, what: :repaired(0) },
    Event { tick: 1090, what: :committed(Entry { term: 2, decision: :mark(repair(0, 2)) }) },
    Event { tick: 1095, what: :told_to_cancel(0) },
    Event { tick: 1100, what: :committed(Entry { term: 2, decision: :withdraw(0) }) },
  ]
  expect list(fleet_of("machine a\nmachine b"), events).lines() == [
    "     7  the network cuts off c0, c2",
    "    30  c1 leads term 3, with 1 approval in flight",
    "  1034  committed from term 2: approve b",
    "  1035  b goes down",
    "  1040  committed from term 2: mark a failed",
    "  1041  b fails",
    "  1042  a is repaired",
    "  1090  committed from term 2: mark a repaired",
    "  1095  a is told to cancel",
    "  1100  committed from term 2: withdraw a",
  ]
}
