// Draws runs of the command, for the tests in this folder.
import server/scenarios { run_command }
import ./printout { Printout }

// Some runs of a small fleet end before such a tick, and some after it.
pub type EarlyTick = Int where 0 <= it <= 600

// What befalls one machine of a generated run.
pub data Fate { is_broken: Bool, fails_at: EarlyTick?, is_repaired: Bool, told_at: EarlyTick? }

// Neither its services nor its machines are in the alphabet's order.
pub const trio =
  "service web 1\nservice db 1\nmachine yew web\nmachine ash web db\nmachine oak db\n"

pub const trio_machines = ["yew", "ash", "oak"]
pub const trio_services = [("web", ["yew", "ash"]), ("db", ["ash", "oak"])]

// Writes the fleet, and returns the arguments that run it.
pub fn install_trio(fates: [Fate; 3]) -> Text {
  scenarios.write_file("trio", trio)
  var arguments = "trio --coordinators 3 --reboots 2 --settle 300"
  for at, fate in fates {
    name = trio_machines[at]
    if fate.is_broken { arguments += " --broken {name}" }
    if fate.told_at is some(tick) { arguments += " --cancel {name}@{tick}" }
    if fate.fails_at is some(tick) {
      arguments += " --fail {name}@{tick}"
      if fate.is_repaired { arguments += "-{tick + 200}" }
    }
  }

  arguments
}

pub type FewRuns = Int where 2 <= it <= 4
pub data Seeds { first: Int, count: FewRuns }

// What a command prints for each of some seeds, and for all of them with --runs.
pub data Batch { seeds: List<Int>, alone: List<Printout>, together: Printout }

pub fn run_batch(arguments: Str, drawn: Seeds, view: Str = "events") -> Batch {
  seeds = List.filled_by(drawn.count, at => drawn.first +% at)
  command = "{arguments} --show {view}"
  Batch {
    seeds,
    alone: seeds.map(seed => printout_of("{command} --seed={seed}")),
    together: printout_of("{command} --seed={drawn.first} --runs {drawn.count}"),
  }
}

fn printout_of(arguments: Str) -> Printout {
  result = run_command(arguments)
  expect result.exit_code == 0
  Printout(result.stdout)
}

// The line that --runs has to print for what `happened` in some of the seeds, if it did in any.
pub fn Batch.line_for(self, what: Str, happened: fn(Printout) -> Bool) -> Text {
  first = @alone.find_where(run => happened(run)) else return ""
  runs = @alone.count(run => happened(run)).with_noun("run", "runs")
  "{what} in {runs}, first with seed {@seeds[first]}\n"
}
