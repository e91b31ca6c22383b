// The command line: reads a fleet, simulates its reboots, and says whether the rules held.
import cli
import io
import system
import ./chart
import ./fleet { Fleet, MachineId }
import ./journal
import ./network { Faults, Percent, Tick }
import ./outcome { Outcome }
import ./report
import ./simulation { Cancel, ClusterSize, Outage, PerThousand, Scenario }
import ./totals { Totals }

// Simulates coordinators that approve a fleet's reboots through a replicated log.
data Options {
  file: cli.File,                 // lines of `service NAME MINIMUM` and `machine NAME SERVICE...`
  seed: Int = 1,                  // the same seed gives the same run
  runs: Runs = 1,                 // try this many seeds in turn, and stop at one that breaks a rule
  show: View = :chart,            // what to print above the summary
  coordinators: ClusterSize = 5,  // the size of the cluster
  reboots: u32 = 3,               // how many times each machine asks to reboot
  broken: List<Text>,             // a machine that never comes back from its reboot
  planned_outages: List<Text>,    // a machine that fails at one tick, until another or for good
  cancels: List<Text>,            // a machine whose reboots are called off at this tick
  lose: Percent = 15,             // percent of messages to lose
  repeat: Percent = 10,           // percent of messages to deliver twice
  delay: Percent = 10,            // percent of messages to delay
  max_delay: u32 = 200,           // the longest delay, in ticks
  crashes: PerThousand = 10,      // coordinator crashes in 1,000 ticks
  splits: PerThousand = 3,        // network splits in 1,000 ticks
  outages: PerThousand = 0,       // random machine outages in 1,000 ticks
  settle: u32 = 1000,             // the tick at which those faults end
  dead: u8 = 0,                   // coordinators that are down for good from that tick
} where 2 * dead < coordinators, "--dead has to leave a majority of the coordinators running"

Options is cli.Cli {
  file as "FLEET",
  show as "--show",
  broken as "--broken MACHINE",
  planned_outages as "--fail MACHINE@START[-END]",
  cancels as "--cancel MACHINE@TICK"
}

// It isn't a u32, or cli would refuse a larger number with that type's range, which starts at 0.
type Runs = Int
  where it != 0, "must be at least 1", 1 <= it <= 4_294_967_295, "must be from 1 to 4294967295"

type View = chart | events | nothing

const last_tick = 1_000_000  // that --fail or --cancel may give

type CommandError = bad_input(Text) | lost_output(Text)

fn read_fleet(file: cli.File) -> Fleet {
  text = io.read_text(file.path()) catch e { fail CommandError.bad_input("{e}") }
  fleet.parse(text) catch e { fail CommandError.bad_input("{file.text()}: {e.message}") }
}

fn print(text: Str) {
  io.with_stdout(add => add(text)) catch e {
    fail CommandError.lost_output("the output is incomplete: {e.text()}")
  }
}

fn machine_named(ids: Map<Text, MachineId>, option: Str, name: Str) -> MachineId {
  ids.get(name) else fail CommandError.bad_input("{option}: no machine is named {name}")
}

fn parse_outage(ids: Map<Text, MachineId>, text: Str) -> Outage {
  form = "MACHINE@START or MACHINE@START-END, with ticks"
  (name, start, rest) = split_at_tick(text) else fail malformed("--fail", text, form)
  machine = machine_named(ids, "--fail", name)
  digits = rest else return Outage { machine, start, end: none }
  end = parse_tick(digits) else fail malformed("--fail", text, form)
  if end <= start {
    fail CommandError.bad_input("--fail: {text} has to end after it starts")
  }

  Outage { machine, start, end }
}

fn parse_cancel(ids: Map<Text, MachineId>, text: Str) -> Cancel {
  form = "MACHINE@TICK, with a tick"
  (name, tick, none) = split_at_tick(text) else fail malformed("--cancel", text, form)
  Cancel { machine: machine_named(ids, "--cancel", name), tick }
}

// Splits MACHINE@TICK or MACHINE@TICK-REST. The name may have an @ of its own.
fn split_at_tick(text: Str) -> (Str, Tick, Str?)? {
  (name, some(ticks)) = text.cut_last('@') else return none
  (digits, rest) = ticks.cut('-')
  (name, try parse_tick(digits), rest)
}

fn parse_tick(digits: Str) -> Tick? {
  tick = try digits.parse_digits(10)
  if tick <= last_tick { tick } else { none }
}

fn malformed(option: Str, text: Str, form: Str) -> CommandError {
  :bad_input("{option}: {text} isn't {form} from 0 to {last_tick.with_commas()}")
}

fn scenario_for(fleet: Fleet, options: Options) -> Scenario {
  ids = fleet.machines_by_name()
  Scenario {
    coordinators: options.coordinators,
    reboots: options.reboots,
    broken: options.broken.map(name => machine_named(ids, "--broken", name)),
    planned_outages: options.planned_outages.map(text => parse_outage(ids, text)),
    cancels: options.cancels.map(text => parse_cancel(ids, text)),
    faults: Faults {
      lost: options.lose,
      repeated: options.repeat,
      delayed: options.delay,
      max_delay: options.max_delay,
    },
    crashes: options.crashes,
    splits: options.splits,
    outages: options.outages,
    settles_at: options.settle,
    dead: options.dead,
  }
}

// Returns whether the rules held. Of several runs, it shows only one that breaks a rule.
fn run(options: Options, simulate: fn(Frozen<Fleet>, Scenario, Int) -> Outcome) -> Bool {
  described = Frozen.of(read_fleet(options.file))
  scenario = scenario_for(described, options)
  var totals = Totals(described)
  for offset in 0..options.runs {
    seed = options.seed +% offset  // The seed after the largest is the smallest.
    outcome = simulate(described, scenario, seed)
    if options.runs == 1 or outcome.ending != :finished {
      summary = report.describe(described, scenario, seed, outcome)
      print("seed {seed}\n\n{show(options.show, described, scenario, outcome)}{summary}")
      return outcome.ending == :finished
    }

    totals.add(seed, outcome)
  }

  print(report.describe_all(described, scenario, totals))
  true
}

fn show(view: View, fleet: Fleet, scenario: Scenario, outcome: Outcome) -> Text {
  match view {
    :chart => "{chart.draw(fleet, scenario, outcome)}\n"
    :events => "{journal.list(fleet, outcome.events)}\n"
    :nothing => ""
  }
}

fn report_error(exit_code: u8, message: Str) -> u8 {
  io.report(exit_code, "reboots: {system.unquoted_line(message)}")
}

// The real coordinators break no rule, so tests pass a `simulate` that does.
fn command(simulate: fn(Frozen<Fleet>, Scenario, Int) -> Outcome) -> u8 {
  options = cli.read<Options>("reboots") catch e { return cli.report(e) }
  rules_held = run(options, simulate) catch e {
    return match e {
      :bad_input(message) => report_error(2, message)
      :lost_output(message) => report_error(3, message)
    }
  }

  if rules_held { 0 } else { 1 }
}

fn main() -> u8 {
  // If any run breaks a rule, the command doesn't exit with 0, or sum up as if all of them held.
  claim every simulation.run returned outcome { outcome.ending == :finished or result != 0 }
  claim before report.describe_all(_, _, _) {
    every simulation.run returned outcome { outcome.ending == :finished }
  }

  command((described, scenario, seed) => simulation.run(described, scenario, seed))
}
