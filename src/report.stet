// Says in words how a run went.
import unicode
import ./fleet { Fleet }
import ./outcome { Ending, Finding, Outcome }
import ./rules { Rule }
import ./simulation { Scenario }
import ./totals { Occurrences, Totals }

pub fn describe(fleet: Fleet, scenario: Scenario, seed: Int, outcome: Outcome) -> Text {
  var totals = Totals(fleet)
  totals.add(seed, outcome)
  summary(fleet, scenario, totals, outcome.ending, (finding, _) => in_run(fleet, finding, outcome))
}

// For several runs, in all of which the rules held.
pub fn describe_all(fleet: Fleet, scenario: Scenario, totals: Totals) -> Text {
  paragraphs([
    "{totals.runs.with_noun("run", "runs")}\n",
    summary(fleet, scenario, totals, :finished, (finding, runs) => in_runs(fleet, finding, runs)),
  ])
}

fn summary(
  fleet: Fleet,
  scenario: Scenario,
  totals: Totals,
  ending: Ending,
  line_for: fn(Finding, Occurrences) -> Text,
) -> Text {
  // A run that broke a rule was cut short, so what it left undone means nothing.
  (warning, bad_news) = if ending == :finished {
    (deaths_untried(scenario.dead, totals), findings(totals, line_for))
  } else {
    ("", "")
  }

  paragraphs([
    counts(scenario, totals) + warning,
    services(fleet, totals),
    bad_news,
    verdict(scenario, ending),
  ])
}

fn paragraphs(texts: [Text]) -> Text { texts.filter(text => not text.is_empty()).join("\n") }

fn counts(scenario: Scenario, totals: Totals) -> Text {
  leaders = totals.leaders.with_noun("leader", "leaders")
  inherited = totals.inherited.with_noun("approval", "approvals")
  var text = """
    {totals.reboots.with_noun("reboot", "reboots")} in {totals.ticks.with_noun("tick", "ticks")}
    {leaders} took office, and inherited {inherited} in flight
    {totals.crashes.with_noun("crash", "crashes")} and {totals.splits.with_noun("split", "splits")}

    """

  if scenario.has_outages() { text += "{totals.outages.with_noun("outage", "outages")}\n" }
  if not scenario.cancels.is_empty() {
    text += "{totals.withdrawals.with_noun("request", "requests")} withdrawn\n"
  }

  traffic = totals.traffic
  faults = [
    (traffic.lost, "lost"),
    (traffic.delayed, "delayed"),
    (traffic.repeated, "repeated"),
  ].map(((count, fate)) => "{count.with_commas()} {fate}")
  text + "{traffic.sent.with_noun("message", "messages")}: {faults.join(", ")}\n"
}

fn deaths_untried(dead: u8, totals: Totals) -> Text {
  if dead == 0 or totals.unsettled == 0 { return "" }
  if totals.runs == 1 {
    return "--dead had no effect: the run ended before the network settled\n"
  }

  runs = totals.unsettled.with_noun("run", "runs")
  "--dead had no effect in {runs}, which ended before the network settled\n"
}

fn services(fleet: Fleet, totals: Totals) -> Text {
  if fleet.services.is_empty() { return "" }
  var rows: List<List<Text>> = [["service", "copies", "minimum", "fewest healthy"]]
  for id, service in fleet.services {
    rows.push([service.name, "{fleet.copies[id]}", "{service.minimum}", "{totals.lowest[id]}"])
  }

  unicode.format_table(rows, [:left, :right, :right, :right])
}

fn findings(totals: Totals, line_for: fn(Finding, Occurrences) -> Text) -> Text {
  entries = totals.findings.entry_list().sorted_by(entry => place_of(entry.key))
  entries.map(entry => line_for(entry.key, entry.value)).join("")
}

// Findings come in three groups, and each group is in the fleet file's order.
fn place_of(finding: Finding) -> (Int, Int, Int) {
  match finding {
    :was_under(id) => (0, id, 0)
    :ended_under(id) => (0, id, 1)
    :down_after_cancel(id) => (1, id, 0)
    :left_waiting(id) => (2, id, 0)
    :never_back(id) => (2, id, 1)
  }
}

fn wording(fleet: Fleet, finding: Finding) -> Text {
  match finding {
    :was_under(id) => "{fleet.services[id].name} was under its minimum"
    :ended_under(id) => "{fleet.services[id].name} ended under its minimum"
    :down_after_cancel(id) => "{fleet.hosts[id].name} went down after it was told to cancel"
    :left_waiting(id) => "{fleet.hosts[id].name} was left waiting"
    :never_back(id) => "{fleet.hosts[id].name} never came back"
  }
}

fn in_runs(fleet: Fleet, finding: Finding, occurrences: Occurrences) -> Text {
  runs = occurrences.runs.with_noun("run", "runs")
  "{wording(fleet, finding)} in {runs}, first with seed {occurrences.first_seed}\n"
}

// The line for a single run has details that several runs don't share.
fn in_run(fleet: Fleet, finding: Finding, outcome: Outcome) -> Text {
  what = wording(fleet, finding)
  match finding {
    :was_under(id) => {
      ticks = outcome.ticks_under.get(id) else panic("the finding is this outcome's")
      still = if outcome.ended_under.has(id) { ", and still is" } else { "" }
      "{what} for {ticks.with_noun("tick", "ticks")}{still}\n"
    }
    :ended_under(_) => ""  // The line above has said so.
    :down_after_cancel(_) => "{what}\n"
    :left_waiting(id) => {
      blocker = outcome.machines[id].blocker else panic("the finding is this outcome's")
      service = fleet.services[blocker].name
      "{fleet.hosts[id].name} is still waiting: {service} has no copy to spare\n"
    }
    :never_back(_) => "{what}, and still counts as down\n"
  }
}

// A run stops at its first violation, so it says nothing then of the other rules.
fn verdict(scenario: Scenario, ending: Ending) -> Text {
  has_outages = scenario.has_outages()
  match ending {
    :finished => Rule.all.map(rule => "held: {rule.wording(has_outages)}\n").join("")
    :violated(violation) => "BROKEN: {violation.rule.wording(has_outages)}\n  {violation.detail}\n"
  }
}
