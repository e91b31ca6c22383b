// Reads what the command prints, for the tests in this folder.

pub const all_held = """
  held: no service goes below its minimum
  held: a cleared machine counts as down until it reports healthy
  held: a decision needs a majority, and is never lost or changed
  held: a new leader accounts for approvals in flight
  held: once things settle, every safe reboot happens

  """

pub const all_held_with_outages = all_held.replace(
  "no service goes below its minimum",
  "no reboot is approved without a spare copy, counting logged outages",
)

// The parts of the output, in order. A part that's left out is empty.
pub data Printout {
  heading: Text,
  view: Text,          // the chart or the events
  counts: List<Text>,  // down to that of messages
  warning: Text,       // that --dead had no effect
  services: Text,
  findings: Text,  // the lines that name services and machines
  verdict: Text,
}

// The fleet has to have a service.
pub fn Printout.new(output: Str) -> Printout {
  paragraphs = output.trim_suffix("\n").split_text("\n\n").map(text => "{text}\n")
  at = paragraphs.find_where(text => text.contains(" repeated\n")) else panic("no counts")
  (counts, some(warning)) = paragraphs[at].cut_text(" repeated\n") else panic("no counts")
  (services, findings, verdict) = match paragraphs[at + 1..] {
    [first, last] => (first, "", last)
    [first, middle, last] => (first, middle, last)
    else => panic("the wrong number of paragraphs below the counts")
  }

  Printout {
    heading: paragraphs[0],
    view: paragraphs[1..at].join("\n"),
    counts: "{counts} repeated".lines().map(line => "{line}"),
    warning,
    services,
    findings,
    verdict,
  }
}

pub fn Printout.ticks(self) -> Int {
  @counts[0].words().get(3)?.replace(",", "").to_int() else panic("no count of ticks")
}

pub fn Printout.has_finding(self, start: Str) -> Bool {
  @findings.lines().any(line => line.starts_with(start))
}

// The findings that have any of these phrases.
pub fn Printout.findings_with(self, phrases: [Str]) -> Text {
  lines = @findings.lines().filter(line => phrases.any(phrase => line.contains(phrase)))
  lines.map(line => "{line}\n").join("")
}

// The methods below are for a run with `--show events`.

pub data ListedEvent { tick: Int, text: Text }

// A decision's text is like "approve oak", without the term that it was committed from.
pub fn Printout.events(self) -> List<ListedEvent> {
  @view.lines().map(line => {
    (digits, some(rest)) = line.trim().cut_text("  ") else panic("not an event")
    tick = digits.to_int() else panic("no tick")
    ListedEvent { tick, text: rest.cut_text(": ").1 else rest }
  })
}

pub fn Printout.times(self, text: Str) -> Int { @events().count(event => event.text == text) }

// Whether this is the last thing that the machine did.
pub fn Printout.did_last(self, name: Str, action: Str) -> Bool {
  @events().last_where(event => event.text.starts_with("{name} "))?.text == "{name} {action}"
}
