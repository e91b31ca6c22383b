// Draws runs of the command, for the tests in this folder.
import server/scenarios

// Some runs of a small fleet end before such a tick, and some after it.
pub type EarlyTick = Int where 0 <= it <= 600

pub type FewRuns = Int where 2 <= it <= 4

// What befalls one machine of a generated run.
pub data Fate { is_broken: Bool, fails_at: EarlyTick?, is_repaired: Bool, told_at: EarlyTick? }

// Neither its services nor its machines are in the alphabet's order.
pub const trio =
  "service web 1\nservice db 1\nmachine yew web\nmachine ash web db\nmachine oak db\n"

pub const trio_machines = ["yew", "ash", "oak"]
pub const trio_services = [("web", ["yew", "ash"]), ("db", ["ash", "oak"])]

// Writes the fleet, and returns the arguments that run it.
pub fn install_trio(fates: [Fate; 3]) -> Text {
  scenarios.write_file("trio", trio)
  var arguments = "trio --coordinators 3 --reboots 2 --settle 300"
  for at, fate in fates {
    name = trio_machines[at]
    if fate.is_broken { arguments += " --broken {name}" }
    if fate.told_at is some(tick) { arguments += " --cancel {name}@{tick}" }
    if fate.fails_at is some(tick) {
      arguments += " --fail {name}@{tick}"
      if fate.is_repaired { arguments += "-{tick + 200}" }
    }
  }

  arguments
}

// The line that a summary has for what happened with these seeds, if there are any.
pub fn line_for_seeds(what: Str, seeds: [Int]) -> Text {
  first = seeds.first() else return ""
  "{what} in {seeds.size.with_noun("run", "runs")}, first with seed {first}\n"
}
