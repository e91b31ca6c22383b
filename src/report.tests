import ./log { Entry }
import ./network { Traffic }
import ./outcome { Election, Event, Standing }
import ./rules { Violation }
import ./samples { blank_outcome, blank_standing, fleet_of }
import ./simulation { Cancel }

const pair = "service web 1\nmachine a web\nmachine b web"

const plain = Scenario { coordinators: 3, reboots: 1 }
const with_outages = Scenario { ..plain, outages: 1 }

fn stuck(ending: Ending) -> Outcome {
  Outcome {
    ..blank_outcome(),
    ending,
    ticks: 1200,
    events: [
      Event { tick: 5, what: :crashed(0) },
      Event { tick: 9, what: :elected(Election { leader: 1, term: 2, in_flight: 1 }) },
    ],
    traffic: Traffic { sent: 40, lost: 3, repeated: 2, delayed: 1 },
    lowest: [1],
    machines: [
      Standing { ..blank_standing, finished: 0, phase: :rebooting, blocker: 0 },
      Standing { ..blank_standing, finished: 1, phase: :asking, blocker: 0 },
    ],
  }
}

test "a report has the totals, the services, who is left and the rules" {
  expect describe(fleet_of(pair), plain, 1, stuck(:finished)) == """
    1 reboot in 1,200 ticks
    1 leader took office, and inherited 1 approval in flight
    1 crash and 0 splits
    40 messages: 3 lost, 1 delayed, 2 repeated

    service  copies  minimum  fewest healthy
    web           2        1               1

    a never came back, and still counts as down
    b is still waiting: web has no copy to spare

    held: no service goes below its minimum
    held: a cleared machine counts as down until it reports healthy
    held: a decision needs a majority, and is never lost or changed
    held: a new leader accounts for approvals in flight
    held: once things settle, every safe reboot happens

    """
}

test "a run that broke a rule claims no other" {
  text = describe(fleet_of(pair), plain, 1, stuck(:violated(Violation {
    rule: :minimum,
    detail: "why",
  })))

  expect text.ends_with("\n\nBROKEN: no service goes below its minimum\n  why\n")
  expect not text.contains("held")
}

const two_services = "service web 1\nservice db 1\nmachine a web db\nmachine b web db"

// Machine b failed for good while it was waiting, and db went under before web did.
fn went_under(ending: Ending) -> Outcome {
  var outcome = stuck(ending)
  outcome.events.push(Event { tick: 20, what: :failed(1) })
  outcome.machines[1].is_failed = true
  Outcome { ..outcome, lowest: [0, 0], ticks_under: Map.of_pairs([(1, 1100), (0, 1)]) }
}

test "with outages, a report counts them, names what went under and promises less" {
  expect describe(fleet_of(two_services), with_outages, 1, went_under(:finished)).contains("""
    1 crash and 0 splits
    1 outage
    40 messages: 3 lost, 1 delayed, 2 repeated

    service  copies  minimum  fewest healthy
    web           2        1               0
    db            2        1               0

    web was under its minimum for 1 tick
    db was under its minimum for 1,100 ticks
    a never came back, and still counts as down
    b never came back, and still counts as down

    held: no reboot is approved without a spare copy, counting logged outages
    held: a cleared
    """)
}

test "several runs add up their outages and findings" {
  var totals = Totals(fleet_of(two_services))
  totals.add(7, stuck(:finished))
  totals.add(8, Outcome { ..went_under(:finished), ticks_under: Map.of_pairs([(1, 5)]) })
  totals.add(9, went_under(:finished))
  text = describe_all(fleet_of(two_services), with_outages, totals)
  expect text.contains("0 splits\n2 outages\n") and text.contains("""


    web was under its minimum in 1 run, first with seed 9
    db was under its minimum in 2 runs, first with seed 8
    a never came back in 3 runs, first with seed 7
    b was left waiting in 1 run, first with seed 7
    b never came back in 2 runs, first with seed 8

    held: no reboot is approved without a spare copy, counting logged outages
    """)
}

test "a run that broke a rule counts its outages, and has no findings" {
  ending = Ending.violated(Violation { rule: :minimum, detail: "why" })
  outcome = Outcome { ..went_under(ending), ended_under: Set.of([fleet.ServiceId(1)]) }
  text = describe(fleet_of(two_services), with_outages, 1, outcome)
  expect text.contains("\n1 outage\n") and text.ends_with("""
    0

    BROKEN: no reboot is approved without a spare copy, counting logged outages
      why

    """)
}

test "with cancels, the committed withdrawals are counted just above the messages" {
  scenario = Scenario { ..with_outages, cancels: [Cancel { machine: 1, tick: 10 }] }
  var outcome = stuck(:finished), totals = Totals(fleet_of(pair))
  outcome.events.push(Event { tick: 10, what: :told_to_cancel(1) })
  expect describe(fleet_of(pair), scenario, 1, outcome)
    .contains("\n0 outages\n0 requests withdrawn\n40 messages")

  outcome.events.push(Event {
    tick: 20,
    what: :committed(Entry { term: 2, decision: :withdraw(1) }),
  })

  expect describe(fleet_of(pair), scenario, 1, outcome)
    .contains("\n1 request withdrawn\n40 messages")
  for seed in 0..1000 { totals.add(seed, outcome) }
  expect describe_all(fleet_of(pair), scenario, totals).contains("\n1,000 requests withdrawn\n")
}
