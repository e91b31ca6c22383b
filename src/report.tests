import ./network { Traffic }
import ./outcome { Election, Event, Standing }
import ./rules { Violation }
import ./samples { fleet_of }

const pair = "service web 1\nmachine a web\nmachine b web"

fn stuck(ending: Ending) -> Outcome {
  Outcome {
    ending,
    ticks: 1200,
    events: [
      Event { tick: 5, what: :crashed(0) },
      Event { tick: 9, what: :elected(Election { leader: 1, term: 2, in_flight: 1 }) },
    ],
    traffic: Traffic { sent: 40, lost: 3, repeated: 2, delayed: 1 },
    lowest: [1],
    machines: [
      Standing { finished: 0, phase: :rebooting, blocker: 0 },
      Standing { finished: 1, phase: :asking, blocker: 0 },
    ],
  }
}

test "a report has the totals, the services, who is left and the rules" {
  expect describe(fleet_of(pair), 0, 1, stuck(:finished)) == """
    1 reboot in 1,200 ticks
    1 leader took office, and inherited 1 approval in flight
    1 crash and 0 splits
    40 messages: 3 lost, 1 delayed, 2 repeated

    service  copies  minimum  fewest healthy
    web           2        1               1

    a never came back, and still counts as down
    b is still waiting: web has no copy to spare

    held: no service goes below its minimum
    held: a cleared machine counts as down until it reports healthy
    held: a decision needs a majority, and is never lost or changed
    held: a new leader accounts for approvals in flight
    held: once things settle, every safe reboot happens

    """
}

test "a run that broke a rule claims no other" {
  text =
    describe(fleet_of(pair), 0, 1, stuck(:violated(Violation { rule: :minimum, detail: "why" })))
  expect text.ends_with("\n\nBROKEN: no service goes below its minimum\n  why\n")
  expect not text.contains("held")
}
