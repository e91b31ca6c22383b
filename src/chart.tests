import ./log { Entry }
import ./network { Traffic }
import ./outcome { Election, Event }
import ./samples { fleet_of }

// Draws one happening in each tick, from tick 1.
fn chart_of(happenings: [Happening], ticks: Size) -> Text {
  outcome = Outcome {
    ending: :finished,
    ticks,
    events: List.filled_by(happenings.size, at => Event { tick: at + 1, what: happenings[at] }),
    traffic: Traffic {},
    lowest: [],
    machines: [],
  }

  draw(fleet_of("service web 1\nmachine a web\nmachine b web"), 2, outcome)
}

fn approval(machine: MachineId) -> Happening {
  :committed(Entry { term: 1, decision: :approve(machine) })
}

test "each row follows its events, and a service under its minimum stands out" {
  happenings: List<Happening> = [
    :elected(Election { leader: 0, term: 1, in_flight: 0 }),
    :asked(0),
    approval(0),
    :split([0]),
    :deposed(0),
    :crashed(1),
    approval(1),
    :came_back(0),
    :healed,
    :restarted(1),
    :settled,
  ]
  expect chart_of(happenings, 12).starts_with("""
    network   ~~~~~~~~~~~..
    c0        .LLLl////....
    c1        ......xxxx...
    a         ..-#####.....
    b         .......######
    web >= 1  2221111!11111

    columns are 1 tick apart
    """)
}

test "a run of any length fits the width" (ticks: u32) {
  expect chart_of([], ticks).lines()[0].size <= "web >= 1  ".size + max_columns
}
