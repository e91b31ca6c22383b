// These tests run the real main on a simulated machine. They try its options, errors and exit
// codes, and those in output/ try what it prints.
import server/scenarios { CommandResult, run_command }
import ./rules { Violation }

pub const shop: [u8] = embed "../examples/shop.fleet"

pub fn with_tool(scene: fn()) { with_program(main, scene) }

// The real command, except that seeds 8 and 9 break a rule.
pub fn with_bad_seeds(scene: fn()) {
  with_program(
    () => command((described, scenario, seed) => {
      outcome = simulation.run(described, scenario, seed)
      violation = Violation { rule: :minimum, detail: "planted in {seed}" }
      if seed is 8 | 9 { Outcome { ..outcome, ending: :violated(violation) } } else { outcome }
    }),
    scene,
  )
}

fn with_program(program: concurrent fn() -> u8, scene: fn()) {
  files = [("pair", "service web 1\nmachine a web\nmachine b web\n"), ("typo", "machine a wbe\n")]
  scenarios.run(program, autostart: false, files: files.map(x => (x.0, x.1.bytes)), scene)
}

test "a run reboots each machine, and reports that the rules held" with scenarios {
  with_tool(() => {
    result = run_command("pair --reboots 2 --coordinators 3 --dead 1 --settle 200")
    expect result.exit_code == 0 and result.stderr == ""
    expect result.stdout.contains("4 reboots in") and result.stdout.count("held: ") == 5
  })
}

test "the first seed that breaks a rule is shown, and exits with 1" with scenarios {
  seeds = each("--seed 8", "--seed 8 --runs 5", "--seed 6 --runs 3", "--seed 6 --runs 9")
  view = each("chart", "events", "nothing")
  with_bad_seeds(() => {
    result = run_command("pair {seeds} --show {view}")
    expect result.exit_code == 1 and result.stderr == "" and not result.stdout.contains("held")
    expect result.stdout.starts_with("seed 8\n")
    expect result.stdout.ends_with("BROKEN: no service goes below its minimum\n  planted in 8\n")
  })
}

test "the seeds on either side of those that were asked for aren't run" with scenarios {
  with_bad_seeds(() => {
    expect run_command("pair --seed 5 --runs 3").exit_code == 0
    expect run_command("pair --seed 10 --runs 3").exit_code == 0
  })
}

test "each option reaches its own part of the scenario" with scenarios {
  expected = Scenario {
    coordinators: 7,
    reboots: 2,
    broken: [1],
    planned_outages: [
      Outage { machine: 1, start: 1_000_000, end: none },
      Outage { machine: 0, start: 0, end: 19 },
    ],
    cancels: [Cancel { machine: 1, tick: 1_000_000 }, Cancel { machine: 0, tick: 20 }],
    faults: Faults { lost: 11, repeated: 12, delayed: 13, max_delay: 14 },
    crashes: 15,
    splits: 16,
    outages: 18,
    settles_at: 17,
    dead: 3,
  }

  options = [
    "--seed 5 --coordinators 7 --reboots 2 --broken b --lose 11 --repeat 12 --delay 13",
    "--max-delay 14 --crashes 15 --splits 16 --settle 17 --dead 3",
    "--fail b@1000000 --fail a@0-19 --outages 18 --cancel b@1000000 --cancel a@20",
  ]

  with_program(
    () => command((described, scenario, seed) => {
      expect scenario == expected and seed == 5
      simulation.run(described, scenario, seed)
    }),
    () => {
      expect run_command("pair {options.join(" ")}").stdout.contains("b never came back")
    },
  )
}

test "with every fault turned off, there are none" with scenarios {
  with_tool(() => {
    output = run_command("pair --lose 0 --repeat 0 --delay 0 --crashes 0 --splits 0").stdout
    expect output.contains("0 crashes and 0 splits")
      and output.contains(": 0 lost, 0 delayed, 0 repeated")
  })
}

test "a fault that's turned on alone is the only one that happens" with scenarios {
  faults = [
    ("lose", " 0 lost"),
    ("repeat", " 0 repeated"),
    ("delay", " 0 delayed"),
    ("crashes", "\n0 crashes"),
  ]

  chosen = each(0..faults.size)
  options =
    List.filled_by(faults.size, at => "--{faults[at].0} {if at == chosen { 30 } else { 0 }}")
  with_tool(() => {
    output = run_command("pair --splits 0 {options.join(" ")}").stdout
    for at, (_, none_happened) in faults { expect output.contains(none_happened) == (at != chosen) }
  })
}

test "a machine's name ends at the last @, and its outages are joined" with scenarios {
  outages = "--fail db@1@0-20000 --fail db@1@20000-20100 --fail db@2@30-60"
  with_tool(() => {
    scenarios.write_file("dbs", "service db 1\nmachine db@1 db\nmachine db@2 db\n")
    result = run_command("dbs {outages} --coordinators 3 --runs 5")
    expect result.exit_code == 0 and result.stdout.starts_with("5 runs\n\n30 reboots in")
    expect result.stdout.contains("\n10 outages\n")
    expect result.stdout.contains(
      "\n\ndb was under its minimum in 5 runs, first with seed 1\n\nheld"
    )
  })
}

// The tests below are about input that's refused.

test "options that make no sense exit with 2" with scenarios {
  (arguments, message) = each(
    ("--broken c", "no machine is named c"),
    ("--coordinators 0", "--coordinators"),
    ("--coordinators 4 --dead 2", "has to leave a majority"),
    ("--runs 0", "--runs"),
    ("--lose 101", "--lose"),
    ("--outages 1001", "--outages"),
  )
  with_tool(() => {
    result = run_command("pair {arguments}")
    expect result.exit_code == 2 and result.stdout == "" and result.stderr.contains(message)
  })
}

test "a count that can't be 0 is refused with a range that starts at 1" with scenarios {
  (arguments, message) = each(
    ("--coordinators 256", "from 1 to 255"),
    ("--coordinators -1", "from 1 to 255"),
    ("--coordinators 0", "at least 1"),
    ("--runs 99999999999", "from 1 to 4294967295"),
    ("--runs 0", "at least 1"),
  )
  with_tool(() => {
    result = run_command("pair {arguments}")
    expect result.exit_code == 2 and result.stdout == "" and result.stderr.contains(message)
  })
}

// This leaves out --dead, whose limit depends on --coordinators, and --seed, which has no range.
test "an option takes just the range that its refusal gives" with scenarios {
  options = "runs coordinators reboots lose repeat delay max-delay crashes splits outages settle"
  option = each(options.words().list())
  with_tool(() => {
    refusal = run_command("missing --{option} 99999999999").stderr
    [low, high] = refusal.words().filter_map(word => word.to_int()) else panic("no range")
    for value in [low - 1, low, high, high + 1] {
      is_taken = run_command("missing --{option} {value}").stderr.contains("no such file")
      expect is_taken == (low <= value <= high)
    }
  })
}

test "an outage that makes no sense exits with 2, and names --fail" with scenarios {
  text = each(
    "oak@400-400",
    "oak@400-399",
    "pine@100",
    "oak@100-1000001",
    "oak@1000001",
    "oak@99999999999999999999",
    "oak",
    "oak@",
    "@100",
    "oak@100-",
    "oak@-100",
    "oak@+100",
    "oak@1-2-3",
    "oak@1,000",
    "oak@1@2",
  )
  with_tool(() => {
    scenarios.write_file("shop", shop)
    result = run_command("shop --fail ash@1 --fail {text}")
    expect result.exit_code == 2 and result.stdout == ""
    expect result.stderr.starts_with("reboots: --fail: ")
      and result.stderr.contains(text.cut('@').0)
  })
}

test "a cancel that makes no sense exits with 2, and names --cancel" with scenarios {
  text = each(
    "oak@100-400",
    "pine@100",
    "oak@1000001",
    "oak@99999999999999999999",
    "oak",
    "oak@",
    "@100",
    "oak@100-",
    "oak@-100",
    "oak@+100",
    "oak@1@2",
  )
  with_tool(() => {
    scenarios.write_file("shop", shop)
    result = run_command("shop --cancel ash@1 --cancel {text}")
    expect result.exit_code == 2 and result.stdout == ""
    expect result.stderr.starts_with("reboots: --cancel: ")
      and result.stderr.contains(text.cut('@').0)
  })
}

test "an outage or a cancel is refused for its first tick, then its name, and then its end"
    with scenarios {
  outage_form = "MACHINE@START or MACHINE@START-END, with ticks from 0 to 1,000,000"
  cancel_form = "MACHINE@TICK, with a tick from 0 to 1,000,000"
  (arguments, message) = each(
    ("--fail pine@soon", "--fail: pine@soon isn't {outage_form}"),
    ("--fail pine@100-soon", "--fail: no machine is named pine"),
    ("--fail a@100-soon", "--fail: a@100-soon isn't {outage_form}"),
    ("--fail a@100-100", "--fail: a@100-100 has to end after it starts"),
    ("--cancel pine@100-400", "--cancel: pine@100-400 isn't {cancel_form}"),
    ("--cancel pine@100", "--cancel: no machine is named pine"),
  )
  with_tool(() => {
    expect run_command("pair {arguments}")
      == CommandResult { exit_code: 2, stderr: "reboots: {message}\n" }
  })
}

test "a fleet that can't be read exits with 2" with scenarios {
  with_tool(() => {
    expect run_command("x")
      == CommandResult { exit_code: 2, stderr: "reboots: \"x\": no such file or folder\n" }
    expect run_command("typo") == CommandResult {
      exit_code: 2,
      stderr: "reboots: typo: line 1: service wbe isn't declared above\n",
    }
  })
}

test "a fleet that starts under a minimum exits with 2" with scenarios {
  with_tool(() => {
    scenarios.write_file("short", "service db 2\nmachine a db\nmachine b\n")
    expect run_command("short") == CommandResult {
      exit_code: 2,
      stderr: "reboots: short: service db needs 2 healthy, but has only 1\n",
    }
  })
}

test "a slip that would lose a machine's services exits with 2, and names its line" with scenarios {
  comments = "#ticket#12:\u{a0}any text may be in a comment\nservice db 1\t#one#copy\nmachine é db # a\u{a0}note\n"
  (text, line) = each(
    ("service db 1\nmachine a db\nmachine b db\nmachine c#1 db\n", 4),
    ("{comments}machine b db\nmachine c\u{a0}db\n", 5),
  )
  with_tool(() => {
    scenarios.write_file("slip", text)
    result = run_command("slip")
    expect result.exit_code == 2 and result.stdout == ""
    expect result.stderr.starts_with("reboots: slip: line {line}: ")
  })
}
