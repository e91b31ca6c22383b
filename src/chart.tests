import ./log { Entry }
import ./outcome { Election, Event }
import ./samples { blank_outcome, fleet_of }
import ./simulation

// Draws one happening in each tick, from tick 1.
fn chart_of(happenings: [Happening], ticks: Size, outages: simulation.PerThousand = 0) -> Text {
  outcome = Outcome {
    ..blank_outcome(),
    ticks,
    events: List.filled_by(happenings.size, at => Event { tick: at + 1, what: happenings[at] }),
  }

  scenario = Scenario { coordinators: 2, reboots: 1, outages }
  draw(fleet_of("service web 1\nmachine a web\nmachine b web"), scenario, outcome)
}

fn approval(machine: MachineId) -> Happening {
  :committed(Entry { term: 1, decision: :approve(machine) })
}

test "each row follows its events, and a service under its minimum stands out" {
  happenings: List<Happening> = [
    :elected(Election { leader: 0, term: 1, in_flight: 0 }),
    :asked(0),
    approval(0),
    :split([0]),
    :deposed(0),
    :crashed(1),
    approval(1),
    :came_back(0),
    :healed,
    :restarted(1),
    :settled,
  ]
  expect chart_of(happenings, 12).starts_with("""
    network   ~~~~~~~~~~~..
    c0        .LLLl////....
    c1        ......xxxx...
    a         ..-#####.....
    b         .......######
    web >= 1  2221111!11111

    columns are 1 tick apart
    """)
}

test "a run of any length fits the width" (ticks: u32) {
  expect chart_of([], ticks).lines()[0].size <= "web >= 1  ".size + max_columns
}

test "a failed machine is drawn over any other mark, and its copies are missed once" {
  happenings: List<Happening> = [
    :asked(0),
    :failed(0),
    approval(0),
    :repaired(0),
    :failed(1),
    :failed(0),
    :repaired(1),
    :repaired(0),
    :came_back(0),
    :asked(1),
    :failed(1),
    :repaired(1),
  ]
  expect chart_of(happenings, 12, outages: 1).ends_with("""
    a         .-xx##xx#....
    b         .....xx...-x-
    web >= 1  22111!!112212

    columns are 1 tick apart
    network       ~ faulty   . settled
    coordinators  L leader   x crashed   / cut off   l leader, but cut off
    machines      - waiting  # cleared, and not yet healthy again   x failed
    services      healthy copies (+ is over 9, ! is under the minimum)

    """)
  expect not chart_of([], 12).contains("failed")
}

test "a machine that was told to cancel is drawn as waiting until its withdrawal is committed" {
  happenings: List<Happening> = [
    :asked(0),
    :asked(1),
    :told_to_cancel(0),
    :told_to_cancel(1),
    :failed(1),
    :committed(Entry { term: 1, decision: :withdraw(0) }),
    :committed(Entry { term: 1, decision: :withdraw(1) }),
    :repaired(1),
  ]
  expect chart_of(happenings, 9, outages: 1).contains("""
    a         .-----....
    b         ..---xxx..
    web >= 1  2222211122
    """)
}
