// Says in words how a run went.
import unicode
import ./fleet { Fleet }
import ./outcome { Ending, Outcome }
import ./rules { Rule }

pub fn describe(fleet: Fleet, outcome: Outcome) -> Text {
  sections = [
    totals(outcome),
    services(fleet, outcome),
    left_over(fleet, outcome),
    verdict(outcome.ending),
  ]
  sections.filter(section => not section.is_empty()).join("\n")
}

fn totals(outcome: Outcome) -> Text {
  elections = outcome.elections()
  inherited = elections.sum(election => election.in_flight)
  crashes = outcome.events.count(event => event.what is :crashed(_))
  splits = outcome.events.count(event => event.what is :split(_))
  traffic = outcome.traffic
  """
    {outcome.reboots().with_noun("reboot", "reboots")} in {outcome.ticks.with_noun("tick", "ticks")}
    {elections.size.with_noun("leader", "leaders")} took office, and inherited {inherited.with_noun("approval", "approvals")} in flight
    {crashes.with_noun("crash", "crashes")} and {splits.with_noun("split", "splits")}
    {traffic.sent.with_noun("message", "messages")}: {traffic.lost.with_commas()} lost, {traffic.delayed.with_commas()} delayed, {traffic.repeated.with_commas()} repeated

    """
}

fn services(fleet: Fleet, outcome: Outcome) -> Text {
  if fleet.services.is_empty() { return "" }
  var rows: List<List<Text>> = [["service", "copies", "minimum", "fewest healthy"]]
  for id, service in fleet.services {
    rows.push([service.name, "{fleet.copies(id)}", "{service.minimum}", "{outcome.lowest[id]}"])
  }

  unicode.format_table(rows, [:left, :right, :right, :right])
}

// Why the machines that didn't finish couldn't.
fn left_over(fleet: Fleet, outcome: Outcome) -> Text {
  if outcome.ending != :finished { return "" }
  var text = ""
  for id, machine in outcome.machines {
    name = fleet.hosts[id].name
    if machine.phase == :rebooting { text += "{name} never came back, and still counts as down\n" }
    if machine.phase == :asking and machine.blocker is some(service) {
      text += "{name} is still waiting: {fleet.services[service].name} has no copy to spare\n"
    }
  }

  text
}

// A run stops at its first violation, so it says nothing then of the other rules.
pub fn verdict(ending: Ending) -> Text {
  match ending {
    :finished => Rule.all.map(rule => "held: {rule.promise}\n").join("")
    :violated(violation) => "BROKEN: {violation.rule.promise}\n  {violation.detail}\n"
  }
}
