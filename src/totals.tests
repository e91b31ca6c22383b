import ./outcome { Election, Event }
import ./samples { blank_outcome, blank_standing, fleet_of, overlapping }

// A run in which each count is a different multiple of `scale`.
fn outcome_of(scale: Size, lowest: [Int]) -> Outcome {
  election = Election { leader: 0, term: 1, in_flight: 7 }
  var events = List.filled(scale, Event { tick: 0, what: :elected(election) })
  events.grow_by(2 * scale, Event { tick: 0, what: :crashed(0) })
  events.grow_by(3 * scale, Event { tick: 0, what: :split([0]) })
  Outcome {
    ..blank_outcome(),
    ticks: 100 * scale,
    events,
    traffic: Traffic { sent: 50 * scale, lost: 4 * scale, repeated: 5 * scale, delayed: 6 * scale },
    lowest,
    machines: [outcome.Standing { ..blank_standing, finished: 8 * scale }],
  }
}

test "counts are added up, and each service keeps its worst moment in any run" {
  var totals = Totals(fleet_of(overlapping))
  totals.add(1, outcome_of(1, [2, 2]))
  totals.add(2, outcome_of(9, [3, 1]))
  expect totals == Totals {
    runs: 2,
    unsettled: 2,
    ticks: 1000,
    reboots: 80,
    leaders: 10,
    inherited: 70,
    crashes: 20,
    splits: 30,
    traffic: Traffic { sent: 500, lost: 40, repeated: 50, delayed: 60 },
    lowest: [2, 1],
  }
}
