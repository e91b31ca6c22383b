// Draws runs of the command, for the tests in this folder.
import server/scenarios { run_command }
import ./printout { Printout }

// Some runs of a small fleet end before such a tick, and some after it.
pub type EarlyTick = Int where 0 <= it <= 600

// A machine in a drawn fleet, and what befalls it.
pub data Member {
  runs: [Bool; 2],  // each of the services
  is_broken: Bool,
  fails_at: EarlyTick?,
  is_repaired: Bool,
  told_at: EarlyTick?,
}

pub type Members = List<Member> where 2 <= it.size <= 6

// Neither list is in the alphabet's order.
pub const service_names = ["web", "db"]
pub const machine_names = ["yew", "ash", "oak", "elm", "pine", "fir"]

// Each service needs one healthy copy, so the first two machines always run one each.
fn runs_service(members: Members, machine: Size, service: Size) -> Bool {
  machine == service or members[machine].runs[service]
}

pub fn hosts_of(members: Members, service: Size) -> List<Str> {
  var hosts = List<Str>()
  for machine in 0..members.size {
    if runs_service(members, machine, service) { hosts.push(machine_names[machine]) }
  }

  hosts
}

// Writes the fleet, and returns the arguments that run it.
pub fn install_fleet(members: Members) -> Text {
  var text = service_names.map(name => "service {name} 1\n").join("")
  var arguments = "drawn --coordinators 3 --reboots 2"
  for machine, member in members {
    name = machine_names[machine]
    services = [0, 1].filter(service => runs_service(members, machine, service))
    text += "machine {name} {services.map(service => service_names[service]).join(" ")}\n"
    if member.is_broken { arguments += " --broken {name}" }
    if member.told_at is some(tick) { arguments += " --cancel {name}@{tick}" }
    if member.fails_at is some(tick) {
      arguments += " --fail {name}@{tick}"
      if member.is_repaired { arguments += "-{tick + 200}" }
    }
  }

  scenarios.write_file("drawn", text)
  arguments
}

pub type FewRuns = Int where 2 <= it <= 4
pub data Seeds { first: Int, count: FewRuns }

// What a command prints for each of some seeds, and for all of them with --runs.
pub data Batch { seeds: List<Int>, alone: List<Printout>, together: Printout }

pub fn run_batch(arguments: Str, drawn: Seeds, view: Str = "events") -> Batch {
  seeds = List.filled_by(drawn.count, at => drawn.first +% at)
  command = "{arguments} --show {view}"
  Batch {
    seeds,
    alone: seeds.map(seed => printout_of("{command} --seed={seed}")),
    together: printout_of("{command} --seed={drawn.first} --runs {drawn.count}"),
  }
}

fn printout_of(arguments: Str) -> Printout {
  result = run_command(arguments)
  expect result.exit_code == 0
  Printout(result.stdout)
}

// The line that --runs has to print for what `happened` in some of the seeds, if it did in any.
pub fn Batch.line_for(self, what: Str, happened: fn(Printout) -> Bool) -> Text {
  first = @alone.find_where(run => happened(run)) else return ""
  runs = @alone.count(run => happened(run)).with_noun("run", "runs")
  "{what} in {runs}, first with seed {@seeds[first]}\n"
}
