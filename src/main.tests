// These tests run the real main on a simulated machine.
import server/scenarios { CommandResult, run_command }
import ./rules { Violation }

fn with_tool(scene: fn()) { with_program(main, scene) }

fn with_program(program: concurrent fn() -> u8, scene: fn()) {
  files = [("pair", "service web 1\nmachine a web\nmachine b web\n"), ("typo", "machine a wbe\n")]
  scenarios.run(program, autostart: false, files: files.map(x => (x.0, x.1.bytes)), scene)
}

test "a run reboots each machine, and reports that the rules held" with scenarios {
  with_tool(() => {
    result = run_command("pair --reboots 2 --coordinators 3 --dead 1 --settle 200")
    expect result.exit_code == 0 and result.stderr == ""
    expect result.stdout.contains("4 reboots in") and result.stdout.count("held: ") == 5
  })
}

const shop: [u8] = embed "../examples/shop.fleet"

test "the example fleet is rebooted, and each service goes down to its minimum" with scenarios {
  with_tool(() => {
    scenarios.write_file("shop", shop)
    result = run_command("shop --dead 2")
    expect result.exit_code == 0 and result.stdout.contains("\n24 reboots in")
    expect result.stdout.contains("""
      service  copies  minimum  fewest healthy
      web           5        3               3
      api           3        2               2
      db            3        2               2
      cache         2        1               1
      """)
  })
}

test "with every fault turned off, there are none" with scenarios {
  with_tool(() => {
    output = run_command("pair --lose 0 --repeat 0 --delay 0 --crashes 0 --splits 0").stdout
    expect output.contains("0 crashes and 0 splits")
      and output.contains(": 0 lost, 0 delayed, 0 repeated")
  })
}

test "a broken machine keeps its twin waiting" with scenarios {
  with_tool(() => {
    result = run_command("pair --broken b")
    expect result.exit_code == 0 and result.stdout.contains("b never came back")
    expect result.stdout.contains("a is still waiting: web has no copy to spare")
  })
}

test "options that make no sense exit with 2" with scenarios {
  (arguments, message) = each(
    ("--broken c", "no machine is named c"),
    ("--coordinators 0", "--coordinators"),
    ("--coordinators 4 --dead 2", "has to leave a majority"),
    ("--runs 0", "--runs"),
    ("--lose 101", "--lose"),
    ("--outages 1001", "--outages"),
  )
  with_tool(() => {
    result = run_command("pair {arguments}")
    expect result.exit_code == 2 and result.stdout == "" and result.stderr.contains(message)
  })
}

test "a count that can't be 0 is refused with a range that starts at 1" with scenarios {
  (arguments, message) = each(
    ("--coordinators 256", "from 1 to 255"),
    ("--coordinators -1", "from 1 to 255"),
    ("--coordinators 0", "at least 1"),
    ("--runs 99999999999", "from 1 to 4294967295"),
    ("--runs 0", "at least 1"),
  )
  with_tool(() => {
    result = run_command("pair {arguments}")
    expect result.exit_code == 2 and result.stdout == "" and result.stderr.contains(message)
  })
}

// This leaves out --dead, whose limit depends on --coordinators, and --seed, which has no range.
test "an option takes just the range that its refusal gives" with scenarios {
  options = "runs coordinators reboots lose repeat delay max-delay crashes splits outages settle"
  option = each(options.words().list())
  with_tool(() => {
    refusal = run_command("missing --{option} 99999999999").stderr
    [low, high] = refusal.words().filter_map(word => word.to_int()) else panic("no range")
    for value in [low - 1, low, high, high + 1] {
      is_taken = run_command("missing --{option} {value}").stderr.contains("no such file")
      expect is_taken == (low <= value <= high)
    }
  })
}

test "a fleet that can't be read exits with 2" with scenarios {
  with_tool(() => {
    expect run_command("x")
      == CommandResult { exit_code: 2, stderr: "reboots: \"x\": no such file or folder\n" }
    expect run_command("typo") == CommandResult {
      exit_code: 2,
      stderr: "reboots: typo: line 1: service wbe isn't declared above\n",
    }
  })
}

test "--show chooses what comes before the summary" with scenarios {
  with_tool(() => {
    summary = run_command("pair --show nothing").stdout.trim_prefix("seed 1\n\n")
    drawn = run_command("pair").stdout
    listed = run_command("pair --show events").stdout
    expect summary.starts_with("6 reboots in")
    expect drawn.starts_with("seed 1\n\nnetwork   ~~~") and drawn.ends_with(summary)
    expect listed.count("goes down") == 6 and listed.ends_with(summary)
  })
}

test "several runs are added up, each with its own seed" with scenarios {
  with_tool(() => {
    var ticks = 0
    for seed in 7..10 {
      words = run_command("pair --show nothing --seed {seed}").stdout.lines()[2].words().list()
      ticks += words[3].replace(",", "").to_int() else panic("no count of ticks")
    }

    result = run_command("pair --seed 7 --runs 3")
    expect result.exit_code == 0 and result.stdout.count("held: ") == 5
    expect result.stdout.starts_with("3 runs\n\n18 reboots in {ticks.with_commas()} ticks\n")
  })
}

// The real command, except that seeds 8 and 9 break a rule.
fn with_bad_seeds(scene: fn()) {
  with_program(
    () => command((described, scenario, seed) => {
      outcome = simulation.run(described, scenario, seed)
      violation = Violation { rule: :minimum, detail: "planted in {seed}" }
      if seed is 8 | 9 { Outcome { ..outcome, ending: :violated(violation) } } else { outcome }
    }),
    scene,
  )
}

test "the first seed that breaks a rule is shown, and exits with 1" with scenarios {
  seeds = each("--seed 8", "--seed 8 --runs 5", "--seed 6 --runs 3", "--seed 6 --runs 9")
  view = each("chart", "events", "nothing")
  with_bad_seeds(() => {
    result = run_command("pair {seeds} --show {view}")
    expect result.exit_code == 1 and result.stderr == "" and not result.stdout.contains("held")
    expect result.stdout.starts_with("seed 8\n")
    expect result.stdout.ends_with("BROKEN: no service goes below its minimum\n  planted in 8\n")
  })
}

test "the seeds on either side of those that were asked for aren't run" with scenarios {
  with_bad_seeds(() => {
    expect run_command("pair --seed 5 --runs 3").exit_code == 0
    expect run_command("pair --seed 10 --runs 3").exit_code == 0
  })
}

test "each option reaches its own part of the scenario" with scenarios {
  expected = Scenario {
    coordinators: 7,
    reboots: 2,
    broken: [1],
    planned_outages: [
      Outage { machine: 1, start: 1_000_000, end: none },
      Outage { machine: 0, start: 0, end: 19 },
    ],
    cancels: [Cancel { machine: 1, tick: 1_000_000 }, Cancel { machine: 0, tick: 20 }],
    faults: Faults { lost: 11, repeated: 12, delayed: 13, max_delay: 14 },
    crashes: 15,
    splits: 16,
    outages: 18,
    settles_at: 17,
    dead: 3,
  }

  options = [
    "--seed 5 --coordinators 7 --reboots 2 --broken b --lose 11 --repeat 12 --delay 13",
    "--max-delay 14 --crashes 15 --splits 16 --settle 17 --dead 3",
    "--fail b@1000000 --fail a@0-19 --outages 18 --cancel b@1000000 --cancel a@20",
  ]

  with_program(
    () => command((described, scenario, seed) => {
      expect scenario == expected and seed == 5
      simulation.run(described, scenario, seed)
    }),
    () => {
      expect run_command("pair {options.join(" ")}").stdout.contains("b never came back")
    },
  )
}

test "a fault that's turned on alone is the only one that happens" with scenarios {
  faults = [
    ("lose", " 0 lost"),
    ("repeat", " 0 repeated"),
    ("delay", " 0 delayed"),
    ("crashes", "\n0 crashes"),
  ]

  chosen = each(0..faults.size)
  options =
    List.filled_by(faults.size, at => "--{faults[at].0} {if at == chosen { 30 } else { 0 }}")
  with_tool(() => {
    output = run_command("pair --splits 0 {options.join(" ")}").stdout
    for at, (_, none_happened) in faults { expect output.contains(none_happened) == (at != chosen) }
  })
}

const all_held = """
  held: no service goes below its minimum
  held: a cleared machine counts as down until it reports healthy
  held: a decision needs a majority, and is never lost or changed
  held: a new leader accounts for approvals in flight
  held: once things settle, every safe reboot happens

  """

const all_held_with_outages = all_held.replace(
  "no service goes below its minimum",
  "no reboot is approved without a spare copy, counting logged outages",
)

const stalled = """
  service db 2
  service queue 1
  machine pine db
  machine alder db
  machine yew db
  machine maple queue
  machine spare
  """

test "several runs name the machines that any of them left waiting or down" with scenarios {
  with_tool(() => {
    scenarios.write_file("stalled", stalled)
    options = "--broken pine --broken alder --reboots 1 --dead 1 --settle 150 --seed=-2 --runs 4"
    expect run_command("stalled {options}") == CommandResult {
      stdout: """
        4 runs

        8 reboots in 895 ticks
        8 leaders took office, and inherited 7 approvals in flight
        8 crashes and 1 split
        1,890 messages: 217 lost, 111 delayed, 91 repeated

        service  copies  minimum  fewest healthy
        db            3        2               2
        queue         1        1               1

        pine was left waiting in 1 run, first with seed 1
        pine never came back in 3 runs, first with seed -2
        alder was left waiting in 3 runs, first with seed -2
        alder never came back in 1 run, first with seed 1
        maple was left waiting in 4 runs, first with seed -2

        {all_held}
        """,
    }
  })
}

// A machine in a generated fleet, whose two services each need one healthy copy.
data Member { runs_web: Bool, runs_db: Bool, is_broken: Bool }
type Members = List<Member> where it.size <= 4
type FewRuns = Int where 2 <= it <= 4

// The fleet's order isn't the alphabet's. Its first two machines give each service a copy.
const names = ["web_host", "db_host", "yew", "ash", "oak", "elm"]

// Writes the fleet, and returns the arguments that run it.
fn install_fleet(members: Members) -> Text {
  var text = "service web 1\nservice db 1\nmachine web_host web\nmachine db_host db\n"
  var arguments = "drawn --coordinators 3 --reboots 2 --settle 150"
  for at, member in members {
    name = names[2 + at]
    text += "machine {name}"
    if member.runs_web { text += " web" }
    if member.runs_db { text += " db" }
    text += "\n"
    if member.is_broken { arguments += " --broken {name}" }
  }

  scenarios.write_file("drawn", text)
  arguments
}

// Whether this is the last thing that the machine did, in what `--show events` printed.
fn did_last(output: Str, name: Str, action: Str) -> Bool {
  output.lines().last_where(line => line.contains("  {name} ")) is some(last)
    and last.ends_with(action)
}

test "a summary names just the machines that its runs left waiting or down" (
  members: Members,
  first_seed: Int,
  runs: FewRuns,
) with scenarios {
  with_tool(() => {
    arguments = install_fleet(members)
    seeds = List.filled_by(runs, at => first_seed +% at)
    alone = seeds.map(seed => run_command("{arguments} --seed={seed} --show events").stdout)

    var expected = ""
    for name in names {
      for (action, of_one, of_several) in [
        ("asks to reboot", "is still waiting", "was left waiting"),
        ("goes down", "never came back", "never came back"),
      ] {
        var found = List<Int>()
        for at, output in alone {
          is_left = did_last(output, name, action)
          expect output.contains("\n{name} {of_one}") == is_left
          if is_left { found.push(seeds[at]) }
        }

        if found.first() is some(seed) {
          count = found.size.with_noun("run", "runs")
          expected += "{name} {of_several} in {count}, first with seed {seed}\n"
        }
      }
    }

    // What follows the number of runs, the counts and the services.
    summary = run_command("{arguments} --seed={first_seed} --runs {runs}").stdout
    rest = summary.split_text("\n\n").list()[3..].join("\n\n")
    expect rest == if expected.is_empty() { all_held } else { "{expected}\n{all_held}" }
  })
}

test "the first seed is the first one tried, even if a later one is smaller" with scenarios {
  with_tool(() => {
    output = run_command("pair --broken b --seed {Int.max_value()} --runs 2").stdout
    expect output.contains("\nb never came back in 2 runs, first with seed {Int.max_value()}\n")
  })
}

// The last reboot is over in tick 449, so the network has to settle by then for anybody to die.
test "a run says that --dead had no effect if it ends just before the network settles"
    with scenarios {
  no_effect = "--dead had no effect: the run ended before the network settled\n"
  (settle, crashes, warning) = each((450, "1 crash", no_effect), (449, "3 crashes", ""))
  with_tool(() => {
    scenarios.write_file("shop", shop)
    expect run_command("shop --dead 2 --reboots 1 --settle {settle} --show nothing")
      == CommandResult {
        stdout: """
          seed 1

          8 reboots in 450 ticks
          2 leaders took office, and inherited 2 approvals in flight
          {crashes} and 1 split
          1,166 messages: 211 lost, 102 delayed, 89 repeated
          {warning}
          service  copies  minimum  fewest healthy
          web           5        3               3
          api           3        2               2
          db            3        2               2
          cache         2        1               1

          {all_held}
          """,
      }
  })
}

// Some runs of the pair end before such a tick, and some after it.
type SettleTick = Int where 0 <= it <= 600
type Dead = Int where 0 <= it <= 2

// The lines between the count of messages and the next paragraph.
fn below_counts(output: Str) -> Text {
  (_, some(counts)) = output.cut_text(" repeated\n") else panic("no count of messages")
  (lines, _) = counts.cut_text("\nservice ")
  lines
}

fn events_of(arguments: Str) -> Text {
  output = run_command("{arguments} --show events").stdout
  output.split_text("\n\n").get(1) else panic("no list of events")
}

test "a summary says that --dead had no effect just when leaving it out changes nothing" (
  dead: Dead,
  settle: SettleTick,
  view: View,
  first_seed: Int,
  runs: FewRuns,
) with scenarios {
  arguments = "pair --reboots 1 --settle {settle}"
  options = "--dead {dead} --show {view.name}"
  with_tool(() => {
    var untried = 0
    for at in 0..runs {
      one = "{arguments} --seed={first_seed +% at}"
      warning = below_counts(run_command("{one} {options}").stdout)
      if dead > 0 and events_of("{one} --dead {dead}") == events_of(one) {
        untried += 1
        expect warning == "--dead had no effect: the run ended before the network settled\n"
      } else {
        expect warning == ""
      }
    }

    all = "{arguments} --seed={first_seed} --runs {runs}"
    warning = below_counts(run_command("{all} {options}").stdout)
    if untried > 0 {
      count = untried.with_noun("run", "runs")
      expect warning == "--dead had no effect in {count}, which ended before the network settled\n"
    } else {
      expect warning == ""
    }
  })
}

test "a run that breaks a rule says nothing of --dead, or of who was left" with scenarios {
  seeds = each("--seed 8", "--seed 6 --runs 3")
  with_bad_seeds(() => {
    output = run_command("pair {seeds} --dead 1 --settle 100000 --broken b --show nothing").stdout
    expect below_counts(output) == ""
    expect output.ends_with(" 1\n\nBROKEN: no service goes below its minimum\n  planted in 8\n")
  })
}

test "an outage that makes no sense exits with 2, and names --fail" with scenarios {
  text = each(
    "oak@400-400",
    "oak@400-399",
    "pine@100",
    "oak@100-1000001",
    "oak@1000001",
    "oak@99999999999999999999",
    "oak",
    "oak@",
    "@100",
    "oak@100-",
    "oak@-100",
    "oak@+100",
    "oak@1-2-3",
    "oak@1,000",
    "oak@1@2",
  )
  with_tool(() => {
    scenarios.write_file("shop", shop)
    result = run_command("shop --fail ash@1 --fail {text}")
    expect result.exit_code == 2 and result.stdout == ""
    expect result.stderr.starts_with("reboots: --fail: ")
      and result.stderr.contains(text.cut('@').0)
  })
}

test "a machine's name ends at the last @, and its outages are joined" with scenarios {
  outages = "--fail db@1@0-20000 --fail db@1@20000-20100 --fail db@2@30-60"
  with_tool(() => {
    scenarios.write_file("dbs", "service db 1\nmachine db@1 db\nmachine db@2 db\n")
    result = run_command("dbs {outages} --coordinators 3 --runs 5")
    expect result.exit_code == 0 and result.stdout.starts_with("5 runs\n\n30 reboots in")
    expect result.stdout.contains("\n10 outages\n")
    expect result.stdout.contains(
      "\n\ndb was under its minimum in 5 runs, first with seed 1\n\nheld"
    )
  })
}

// What the output becomes when outages are asked for, and none begins.
fn with_no_outage_begun(output: Str) -> Text {
  output
    .replace("split\n", "split\n0 outages\n")
    .replace("splits\n", "splits\n0 outages\n")
    .replace("healthy again\n", "healthy again   x failed\n")
    .replace(
      "no service goes below its minimum",
      "no reboot is approved without a spare copy, counting logged outages",
    )
}

test "outages that never begin change just the wording" with scenarios {
  (arguments, outages) = each(
    ("--reboots 1 --show events", "--fail oak@5000-6000 --fail ash@1000000"),
    ("--reboots 1", "--fail oak@450"),
    ("--broken oak --settle 0 --runs 20", "--outages 1000"),
  )
  with_tool(() => {
    scenarios.write_file("shop", shop)
    plain = run_command("shop {arguments}")
    expect run_command("shop {arguments} --outages 0") == plain
    expect run_command("shop {arguments} {outages}")
      == CommandResult { stdout: with_no_outage_begun(plain.stdout) }
  })
}

// How many ticks ended with both of the pair down, by what `--show events` printed.
fn ticks_with_both_down(output: Str) -> Int {
  var cleared = Set<Text>(), failed = Set<Text>(), previous = 0, total = 0
  for line in (output.split_text("\n\n").get(1) else panic("no list of events")).lines() {
    words = line.words().list()
    tick = words[0].to_int() else panic("no tick")
    if cleared.union(failed).size == 2 { total += tick - previous }
    previous = tick
    match words[1..] {
      [_, _, _, _, "approve", name] => _ = cleared.add(name)
      [name, "reports", "healthy"] => _ = cleared.swap_remove(name)
      [name, "fails"] => _ = failed.add(name)
      [name, "is", "repaired"] => _ = failed.swap_remove(name)
      else => {}
    }
  }

  ticks = output.split_text("\n\n").get(2)?.words().get(3)?.replace(",", "").to_int()
    else panic("no ticks")
  if cleared.union(failed).size == 2 { total + ticks - previous } else { total }
}

type OutageRate = Int where 0 <= it <= 10

test "a summary's outages, dips and lost machines are those of its runs' events" (
  outages: OutageRate,
  lost_at: SettleTick,
  first_seed: Int,
  runs: FewRuns,
) with scenarios {
  arguments =
    "pair --coordinators 3 --reboots 2 --settle 400 --outages {outages} --fail b@{lost_at}"
  with_tool(() => {
    var begun = 0, dipped = List<Int>(), lost = List<Int>()
    for at in 0..runs {
      seed = first_seed +% at
      output = run_command("{arguments} --seed={seed} --show events").stdout
      expect output.contains("\n{output.count(" fails\n").with_noun("outage", "outages")}\n")
      begun += output.count(" fails\n")

      ticks = ticks_with_both_down(output)
      if ticks > 0 {
        dipped.push(seed)
        line = "web was under its minimum for {ticks.with_noun("tick", "ticks")}"
        expect output.contains(" 0\n\n{line}\n")
      } else {
        expect not output.contains("was under")
      }

      is_lost = did_last(output, "b", "fails")
      if is_lost { lost.push(seed) }
      expect output.contains("\nb never came back") == is_lost
        and not output.contains("\nb is still")
    }

    summary = run_command("{arguments} --seed={first_seed} --runs {runs}").stdout
    expect summary.contains("\n{begun.with_noun("outage", "outages")}\n")
    expect not summary.contains("b was left waiting")
    for (seeds, what) in [(dipped, "web was under its minimum"), (lost, "b never came back")] {
      if seeds.first() is some(seed) {
        count = seeds.size.with_noun("run", "runs")
        expect summary.contains("\n{what} in {count}, first with seed {seed}\n")
      } else {
        expect not summary.contains(what)
      }
    }
  })
}

test "a cancel that makes no sense exits with 2, and names --cancel" with scenarios {
  text = each(
    "oak@100-400",
    "pine@100",
    "oak@1000001",
    "oak@99999999999999999999",
    "oak",
    "oak@",
    "@100",
    "oak@100-",
    "oak@-100",
    "oak@+100",
    "oak@1@2",
  )
  with_tool(() => {
    scenarios.write_file("shop", shop)
    result = run_command("shop --cancel ash@1 --cancel {text}")
    expect result.exit_code == 2 and result.stdout == ""
    expect result.stderr.starts_with("reboots: --cancel: ")
      and result.stderr.contains(text.cut('@').0)
  })
}

test "a machine that is told as it reboots finishes, and asks no more" with scenarios {
  arguments = "solo --show events --cancel solo@250 --cancel solo@150"
  with_tool(() => {
    scenarios.write_file("solo", "service web 0\nmachine solo web\n")
    expect run_command(arguments) == CommandResult {
      stdout: """
        seed 1

            30  c1 leads term 1, with 0 approvals in flight
            36  committed from term 1: take office
           105  solo asks to reboot
           113  committed from term 1: enqueue solo
           113  committed from term 1: approve solo
           114  solo goes down
           150  solo is told to cancel
           206  c1 crashes
           225  solo reports healthy
           279  c2 leads term 4, with 1 approval in flight
           282  committed from term 4: take office
           290  committed from term 4: recover solo

        1 reboot in 293 ticks
        2 leaders took office, and inherited 1 approval in flight
        1 crash and 0 splits
        0 requests withdrawn
        448 messages: 69 lost, 43 delayed, 33 repeated

        service  copies  minimum  fewest healthy
        web           1        0               0

        {all_held}
        """,
    }
  })
}

test "a machine that is told at tick 0 never asks" with scenarios {
  arguments = "solo --show events --crashes 0 --splits 0 --cancel solo@0"
  with_tool(() => {
    scenarios.write_file("solo", "service web 0\nmachine solo web\n")
    expect run_command(arguments) == CommandResult {
      stdout: """
        seed 1

             0  solo is told to cancel

        0 reboots in 1 tick
        0 leaders took office, and inherited 0 approvals in flight
        0 crashes and 0 splits
        0 requests withdrawn
        0 messages: 0 lost, 0 delayed, 0 repeated

        service  copies  minimum  fewest healthy
        web           1        0               1

        {all_held}
        """,
    }
  })
}

test "a machine whose cancel never comes is still named as left waiting" with scenarios {
  arguments = "shop --broken oak --fail fir@100-300 --runs 20 --cancel hazel@1000000"
  with_tool(() => {
    scenarios.write_file("shop", shop)
    expect run_command(arguments) == CommandResult {
      stdout: """
        20 runs

        318 reboots in 24,879 ticks
        130 leaders took office, and inherited 291 approvals in flight
        164 crashes and 38 splits
        20 outages
        0 requests withdrawn
        70,548 messages: 10,297 lost, 4,964 delayed, 4,521 repeated

        service  copies  minimum  fewest healthy
        web           5        3               2
        api           3        2               2
        db            3        2               2
        cache         2        1               1

        web was under its minimum in 7 runs, first with seed 1
        hazel was left waiting in 20 runs, first with seed 1
        larch was left waiting in 20 runs, first with seed 1
        oak never came back in 20 runs, first with seed 1

        held: no reboot is approved without a spare copy, counting logged outages
        held: a cleared machine counts as down until it reports healthy
        held: a decision needs a majority, and is never lost or changed
        held: a new leader accounts for approvals in flight
        held: once things settle, every safe reboot happens

        """,
    }
  })
}

test "cancels that change nothing add just their events and the count" with scenarios {
  arguments = "shop --reboots 1 --show events"
  told = "   300  ash is told to cancel\n   300  larch is told to cancel\n"
  with_tool(() => {
    scenarios.write_file("shop", shop)
    stdout = run_command(arguments).stdout
      .replace("   311  c1 restarts\n", "{told}   311  c1 restarts\n")
      .replace("\n1,166 messages", "\n0 requests withdrawn\n1,166 messages")
    expect stdout.contains(told) and stdout.contains("\n8 reboots in 450 ticks\n")
    expect run_command("{arguments} --cancel larch@300 --cancel ash@300 --cancel oak@5000")
      == CommandResult { stdout }
  })
}

test "a summary counts its runs' withdrawals, and names a told machine only if it's down" (
  told_at: SettleTick,
  first_seed: Int,
  runs: FewRuns,
) with scenarios {
  arguments = "dbs --coordinators 3 --broken db@1 --cancel db@1@{told_at} --cancel db@2@{told_at}"
  with_tool(() => {
    scenarios.write_file("dbs", "service db 1\nmachine db@1 db\nmachine db@2 db\nmachine other\n")
    var withdrawn = 0
    for at in 0..runs {
      output = run_command("{arguments} --seed={first_seed +% at} --show events").stdout
      count = output.count(": withdraw db@")
      withdrawn += count
      expect output.contains("\n{count.with_noun("request", "requests")} withdrawn\n")
      expect output.contains("\ndb@1 never came back") == output.contains("db@1 goes down")
      expect output.contains("\ndb@2 is still waiting")
        == did_last(output, "db@2", "asks to reboot")
    }

    summary = run_command("{arguments} --seed={first_seed} --runs {runs}").stdout
    expect summary.contains("\n{withdrawn.with_noun("request", "requests")} withdrawn\n")
  })
}

test "without --cancel, a seed's output is what it was before there were cancels" with scenarios {
  arguments = "shop --fail oak@100-400 --fail larch@150-300 --fail hazel@200-350"
  with_tool(() => {
    scenarios.write_file("shop", shop)
    expect run_command(arguments) == CommandResult {
      stdout: """
        seed 1

        network     ~~~~~~~~~~~~~~~~~~~~~~~~~~~~~~~~~~~~~~~~~~............................
        c0          ..........LLLLLxxxxxxxx...x...../////...xx............................
        c1          ..LLLLLLLxxxx.......LLLx..............................................
        c2          ......................................................................
        c3          .............xxxx........LLLLLLxxxx//.....LLLLLLLLLLLLLLLLLLLLLLLLLLLL
        c4          ......................................xxxx............................
        ash         .....------#####........-----#####.............--####.................
        birch       ....####...---------###.........-------------####.....................
        cedar       ....---##........---------##.....---------#####.......................
        elm         ...-###..-----------###...----###.....................................
        fir         .....----###.....--------####.....--------###.........................
        hazel       .--------xxxxxx----------------------------------####...--####....###.
        larch       .-###..xxxxxx.....-------######.............#####.....................
        oak         ...--xxxxxxxxxxxx---####.....---------##.....---------####............
        web >= 3    5555333344434444555533355433443334555555553333344444455555555555555555
        api >= 2    3333222222222223333322233322332223333333332222233222233333222233332223
        db >= 2     3322222!!!!!!!!2233322223222222333333322333322222222232222222233332223
        cache >= 1  2222111122211111222211122222211111222222222221111111122222222222222222

        columns are 24 ticks apart
        network       ~ faulty   . settled
        coordinators  L leader   x crashed   / cut off   l leader, but cut off
        machines      - waiting  # cleared, and not yet healthy again   x failed
        services      healthy copies (+ is over 9, ! is under the minimum)

        24 reboots in 1,650 ticks
        8 leaders took office, and inherited 19 approvals in flight
        9 crashes and 1 split
        3 outages
        4,488 messages: 460 lost, 257 delayed, 224 repeated

        service  copies  minimum  fewest healthy
        web           5        3               3
        api           3        2               1
        db            3        2               0
        cache         2        1               1

        api was under its minimum for 13 ticks
        db was under its minimum for 210 ticks

        held: no reboot is approved without a spare copy, counting logged outages
        held: a cleared machine counts as down until it reports healthy
        held: a decision needs a majority, and is never lost or changed
        held: a new leader accounts for approvals in flight
        held: once things settle, every safe reboot happens

        """,
    }
  })
}

test "a slip that would lose a machine's services exits with 2, and names its line" with scenarios {
  comments = "#ticket#12:\u{a0}any text may be in a comment\nservice db 1\t#one#copy\nmachine é db # a\u{a0}note\n"
  (text, line) = each(
    ("service db 1\nmachine a db\nmachine b db\nmachine c#1 db\n", 4),
    ("{comments}machine b db\nmachine c\u{a0}db\n", 5),
  )
  with_tool(() => {
    scenarios.write_file("slip", text)
    result = run_command("slip")
    expect result.exit_code == 2 and result.stdout == ""
    expect result.stderr.starts_with("reboots: slip: line {line}: ")
  })
}

test "a service that ends under its minimum is told from those that recovered" with scenarios {
  outages = "--fail oak@100 --fail larch@100 --fail ash@200-300 --fail birch@200-300"
  with_tool(() => {
    scenarios.write_file("shop", shop)
    expect run_command("shop {outages} --show nothing") == CommandResult {
      stdout: """
        seed 1

        15 reboots in 1,036 ticks
        3 leaders took office, and inherited 5 approvals in flight
        4 crashes and 3 splits
        4 outages
        2,960 messages: 595 lost, 246 delayed, 209 repeated

        service  copies  minimum  fewest healthy
        web           5        3               2
        api           3        2               2
        db            3        2               1
        cache         2        1               0

        web was under its minimum for 7 ticks
        db was under its minimum for 936 ticks, and still is
        cache was under its minimum for 100 ticks
        hazel is still waiting: db has no copy to spare
        larch never came back, and still counts as down
        oak never came back, and still counts as down

        {all_held_with_outages}
        """,
    }
  })
}

// What befalls one machine of a generated run.
data Fate { is_broken: Bool, fails_at: SettleTick?, is_repaired: Bool, told_at: SettleTick? }

// Neither its services nor its machines are in the alphabet's order.
const trio = "service web 1\nservice db 1\nmachine yew web\nmachine ash web db\nmachine oak db\n"
const trio_machines = ["yew", "ash", "oak"]
const trio_services = [("web", ["yew", "ash"]), ("db", ["ash", "oak"])]

// Writes the fleet, and returns the arguments that run it.
fn install_trio(fates: [Fate; 3]) -> Text {
  scenarios.write_file("trio", trio)
  var arguments = "trio --coordinators 3 --reboots 2 --settle 300"
  for at, fate in fates {
    name = trio_machines[at]
    if fate.is_broken { arguments += " --broken {name}" }
    if fate.told_at is some(tick) { arguments += " --cancel {name}@{tick}" }
    if fate.fails_at is some(tick) {
      arguments += " --fail {name}@{tick}"
      if fate.is_repaired { arguments += "-{tick + 200}" }
    }
  }

  arguments
}

// The line that a summary has for what happened with these seeds, if there are any.
fn line_for_seeds(what: Str, seeds: [Int]) -> Text {
  first = seeds.first() else return ""
  "{what} in {seeds.size.with_noun("run", "runs")}, first with seed {first}\n"
}

fn lines_with(output: Str, words: Str) -> Text {
  output.lines().filter(line => line.contains(words)).map(line => "{line}\n").join("")
}

// Whether the machine was left failed or cleared, by what `--show events` printed.
fn ended_down(output: Str, name: Str) -> Bool {
  output.count(" {name} fails\n") > output.count(" {name} is repaired\n")
    or output.count(" approve {name}\n") > output.count(" {name} reports healthy\n")
}

test "a summary says just which services its runs' events left under their minimum" (
  fates: [Fate; 3],
  first_seed: Int,
  runs: FewRuns,
) with scenarios {
  with_tool(() => {
    arguments = install_trio(fates)
    seeds = List.filled_by(runs, at => first_seed +% at)
    alone = seeds.map(seed => run_command("{arguments} --seed={seed} --show events").stdout)

    var expected = ""
    for (service, hosts) in trio_services {
      var dipped = List<Int>(), ended = List<Int>()
      for at, output in alone {
        line = lines_with(output, "{service} was under its minimum for ")
        is_under = hosts.all(name => ended_down(output, name))
        expect line.ends_with(", and still is\n") == is_under
        if not line.is_empty() { dipped.push(seeds[at]) }
        if is_under { ended.push(seeds[at]) }
      }

      expected += line_for_seeds("{service} was under its minimum", dipped)
      expected += line_for_seeds("{service} ended under its minimum", ended)
    }

    summary = run_command("{arguments} --seed={first_seed} --runs {runs}")
    expect summary.exit_code == 0 and lines_with(summary.stdout, "under its minimum") == expected
  })
}

test "a reboot that a cancel didn't stop is named" with scenarios {
  arguments = "shop --fail oak@150-2000 --cancel oak@500 --settle 0 --seed 7 --show nothing"
  with_tool(() => {
    scenarios.write_file("shop", shop)
    expect run_command(arguments) == CommandResult {
      stdout: """
        seed 7

        22 reboots in 2,680 ticks
        1 leader took office, and inherited 0 approvals in flight
        0 crashes and 0 splits
        1 outage
        0 requests withdrawn
        7,048 messages: 0 lost, 0 delayed, 0 repeated

        service  copies  minimum  fewest healthy
        web           5        3               3
        api           3        2               2
        db            3        2               1
        cache         2        1               1

        db was under its minimum for 19 ticks
        oak went down after it was told to cancel

        {all_held_with_outages}
        """,
    }
  })
}

fn went_down_once_told(output: Str, name: Str) -> Bool {
  (_, some(later)) = output.cut_text(" {name} is told to cancel\n") else return false
  later.contains(" {name} goes down\n")
}

// The lines that come between those about services being under and those about machines left over.
fn between_dips_and_left_over(output: Str) -> Text {
  (_, some(rest)) = output.cut_text("fewest healthy\n") else panic("no table of services")
  [_, news, _] = rest.split_text("\n\n").list() else return ""
  left_over = news.lines().filter(line => line.contains("waiting") or line.contains("never came"))
  "{news}\n".trim_prefix(lines_with(news, "under its minimum"))
    .trim_suffix(left_over.map(line => "{line}\n").join(""))
}

test "a summary says just which machines its runs' events took down after their cancels" (
  fates: [Fate; 3],
  first_seed: Int,
  runs: FewRuns,
) with scenarios {
  with_tool(() => {
    // A machine is often waiting at this tick.
    arguments = "{install_trio(fates)} --cancel yew@100 --cancel oak@100"
    seeds = List.filled_by(runs, at => first_seed +% at)
    alone = seeds.map(seed => run_command("{arguments} --seed={seed} --show events").stdout)
    for output in alone {
      late = trio_machines.filter(name => went_down_once_told(output, name))
      expect between_dips_and_left_over(output)
        == late.map(name => "{name} went down after it was told to cancel\n").join("")
    }

    var expected = ""
    for name in trio_machines {
      var found = List<Int>()
      for at, output in alone {
        if went_down_once_told(output, name) { found.push(seeds[at]) }
      }

      expected += line_for_seeds("{name} went down after it was told to cancel", found)
    }

    summary = run_command("{arguments} --seed={first_seed} --runs {runs}")
    expect summary.exit_code == 0 and between_dips_and_left_over(summary.stdout) == expected
  })
}

// Without a cancel, it goes down at tick 114.
test "a machine that goes down in the tick of its cancel is named, but not one that was down"
    with scenarios {
  (tick, line) = each((114, "solo went down after it was told to cancel\n"), (115, ""))
  with_tool(() => {
    scenarios.write_file("solo", "service web 0\nmachine solo web\n")
    output = run_command("solo --show events --cancel solo@{tick}").stdout
    expect output.contains(" 114  solo goes down\n") and between_dips_and_left_over(output) == line
  })
}

test "a run that breaks a rule says nothing of a reboot after a cancel" with scenarios {
  with_bad_seeds(() => {
    output = run_command("pair --seed 8 --cancel a@97 --cancel b@97 --show events").stdout
    expect ["a", "b"].any(name => went_down_once_told(output, name))
    expect output.ends_with(" 1\n\nBROKEN: no service goes below its minimum\n  planted in 8\n")
  })
}
