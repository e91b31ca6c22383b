// Says in words how a run went.
import unicode
import ./fleet { Fleet }
import ./outcome { Ending, Outcome }
import ./rules { Rule }
import ./simulation { Scenario }
import ./totals { Occurrences, Totals }

pub fn describe(fleet: Fleet, scenario: Scenario, seed: Int, outcome: Outcome) -> Text {
  var totals = Totals(fleet)
  totals.add(seed, outcome)
  paragraphs([
    counts(scenario, totals) + deaths_untried(scenario.dead, outcome),
    services(fleet, totals),
    dips(fleet, outcome) + late_cancels(fleet, outcome) + left_over(fleet, outcome),
    verdict(scenario, outcome.ending),
  ])
}

// For several runs, in all of which the rules held.
pub fn describe_all(fleet: Fleet, scenario: Scenario, totals: Totals) -> Text {
  paragraphs([
    "{totals.runs.with_noun("run", "runs")}\n",
    counts(scenario, totals) + deaths_untried_in_any(scenario.dead, totals),
    services(fleet, totals),
    dips_in_any(fleet, totals)
      + late_cancels_in_any(fleet, totals)
      + left_over_in_any(fleet, totals),
    verdict(scenario, :finished),
  ])
}

fn paragraphs(texts: [Text]) -> Text { texts.filter(text => not text.is_empty()).join("\n") }

fn counts(scenario: Scenario, totals: Totals) -> Text {
  leaders = totals.leaders.with_noun("leader", "leaders")
  inherited = totals.inherited.with_noun("approval", "approvals")
  outages = if scenario.has_outages() {
    "{totals.outages.with_noun("outage", "outages")}\n"
  } else {
    ""
  }

  withdrawals = if scenario.cancels.is_empty() {
    ""
  } else {
    "{totals.withdrawals.with_noun("request", "requests")} withdrawn\n"
  }

  traffic = totals.traffic
  faults = [
    (traffic.lost, "lost"),
    (traffic.delayed, "delayed"),
    (traffic.repeated, "repeated"),
  ].map(((count, fate)) => "{count.with_commas()} {fate}")
  """
    {totals.reboots.with_noun("reboot", "reboots")} in {totals.ticks.with_noun("tick", "ticks")}
    {leaders} took office, and inherited {inherited} in flight
    {totals.crashes.with_noun("crash", "crashes")} and {totals.splits.with_noun("split", "splits")}
    {outages}{withdrawals}{traffic.sent.with_noun("message", "messages")}: {faults.join(", ")}

    """
}

fn deaths_untried(dead: u8, outcome: Outcome) -> Text {
  if dead == 0 or outcome.has_settled() or outcome.ending != :finished { return "" }
  "--dead had no effect: the run ended before the network settled\n"
}

fn deaths_untried_in_any(dead: u8, totals: Totals) -> Text {
  if dead == 0 or totals.unsettled == 0 { return "" }
  runs = totals.unsettled.with_noun("run", "runs")
  "--dead had no effect in {runs}, which ended before the network settled\n"
}

fn services(fleet: Fleet, totals: Totals) -> Text {
  if fleet.services.is_empty() { return "" }
  var rows: List<List<Text>> = [["service", "copies", "minimum", "fewest healthy"]]
  for id, service in fleet.services {
    rows.push([service.name, "{fleet.copies[id]}", "{service.minimum}", "{totals.lowest[id]}"])
  }

  unicode.format_table(rows, [:left, :right, :right, :right])
}

fn dips(fleet: Fleet, outcome: Outcome) -> Text {
  if outcome.ending != :finished { return "" }
  var text = ""
  for id, service in fleet.services {
    ticks = outcome.ticks_under.get(id) else continue
    still = if outcome.ended_under.has(id) { ", and still is" } else { "" }
    text += "{service.name} was under its minimum for {ticks.with_noun("tick", "ticks")}{still}\n"
  }

  text
}

fn dips_in_any(fleet: Fleet, totals: Totals) -> Text {
  var text = ""
  for id, service in fleet.services {
    if totals.dipped.get(id) is some(occurrences) {
      text += "{service.name} was under its minimum {in_runs(occurrences)}\n"
    }

    if totals.ended_under.get(id) is some(occurrences) {
      text += "{service.name} ended under its minimum {in_runs(occurrences)}\n"
    }
  }

  text
}

// The reboots that a cancel didn't stop.
fn late_cancels(fleet: Fleet, outcome: Outcome) -> Text {
  if outcome.ending != :finished { return "" }
  down = outcome.down_after_cancel()
  var text = ""
  for id, host in fleet.hosts {
    if down.has(id) {
      text += "{host.name} went down after it was told to cancel\n"
    }
  }

  text
}

fn late_cancels_in_any(fleet: Fleet, totals: Totals) -> Text {
  var text = ""
  for id, host in fleet.hosts {
    occurrences = totals.down_after_cancel.get(id) else continue
    text += "{host.name} went down after it was told to cancel {in_runs(occurrences)}\n"
  }

  text
}

// Why the machines that didn't finish couldn't.
fn left_over(fleet: Fleet, outcome: Outcome) -> Text {
  if outcome.ending != :finished { return "" }
  var text = ""
  for id, machine in outcome.machines {
    name = fleet.hosts[id].name
    holdup = machine.holdup() else continue
    text += match holdup {
      :waiting_for(service) =>
        "{name} is still waiting: {fleet.services[service].name} has no copy to spare\n"
      :never_back => "{name} never came back, and still counts as down\n"
    }
  }

  text
}

// The machines that didn't finish in one or more of the runs.
fn left_over_in_any(fleet: Fleet, totals: Totals) -> Text {
  var text = ""
  for id, host in fleet.hosts {
    if totals.left_waiting.get(id) is some(occurrences) {
      text += "{host.name} was left waiting {in_runs(occurrences)}\n"
    }

    if totals.never_back.get(id) is some(occurrences) {
      text += "{host.name} never came back {in_runs(occurrences)}\n"
    }
  }

  text
}

fn in_runs(occurrences: Occurrences) -> Text {
  "in {occurrences.runs.with_noun("run", "runs")}, first with seed {occurrences.first_seed}"
}

// A run stops at its first violation, so it says nothing then of the other rules.
fn verdict(scenario: Scenario, ending: Ending) -> Text {
  has_outages = scenario.has_outages()
  match ending {
    :finished => Rule.all.map(rule => "held: {rule.wording(has_outages)}\n").join("")
    :violated(violation) => "BROKEN: {violation.rule.wording(has_outages)}\n  {violation.detail}\n"
  }
}
