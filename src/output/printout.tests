// What the command prints, for the tests in this folder.

pub const all_held = """
  held: no service goes below its minimum
  held: a cleared machine counts as down until it reports healthy
  held: a decision needs a majority, and is never lost or changed
  held: a new leader accounts for approvals in flight
  held: once things settle, every safe reboot happens

  """

pub const all_held_with_outages = all_held.replace(
  "no service goes below its minimum",
  "no reboot is approved without a spare copy, counting logged outages",
)

// Whether this is the last thing that the machine did, in what `--show events` printed.
pub fn did_last(output: Str, name: Str, action: Str) -> Bool {
  output.lines().last_where(line => line.contains("  {name} ")) is some(last)
    and last.ends_with(action)
}

pub fn lines_with(output: Str, words: Str) -> Text {
  output.lines().filter(line => line.contains(words)).map(line => "{line}\n").join("")
}
