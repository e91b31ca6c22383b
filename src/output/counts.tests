// The summary's counts, and the line about --dead below them.
import server/scenarios { CommandResult, run_command }
import /src/main { shop, with_bad_seeds, with_tool }
import ./drawn { EarlyTick, FewRuns }
import ./printout { all_held, did_last }

test "several runs are added up, each with its own seed" with scenarios {
  with_tool(() => {
    var ticks = 0
    for seed in 7..10 {
      words = run_command("pair --show nothing --seed {seed}").stdout.lines()[2].words().list()
      ticks += words[3].replace(",", "").to_int() else panic("no count of ticks")
    }

    result = run_command("pair --seed 7 --runs 3")
    expect result.exit_code == 0 and result.stdout.count("held: ") == 5
    expect result.stdout.starts_with("3 runs\n\n18 reboots in {ticks.with_commas()} ticks\n")
  })
}

test "a summary counts its runs' withdrawals, and names a told machine only if it's down" (
  told_at: EarlyTick,
  first_seed: Int,
  runs: FewRuns,
) with scenarios {
  arguments = "dbs --coordinators 3 --broken db@1 --cancel db@1@{told_at} --cancel db@2@{told_at}"
  with_tool(() => {
    scenarios.write_file("dbs", "service db 1\nmachine db@1 db\nmachine db@2 db\nmachine other\n")
    var withdrawn = 0
    for at in 0..runs {
      output = run_command("{arguments} --seed={first_seed +% at} --show events").stdout
      count = output.count(": withdraw db@")
      withdrawn += count
      expect output.contains("\n{count.with_noun("request", "requests")} withdrawn\n")
      expect output.contains("\ndb@1 never came back") == output.contains("db@1 goes down")
      expect output.contains("\ndb@2 is still waiting")
        == did_last(output, "db@2", "asks to reboot")
    }

    summary = run_command("{arguments} --seed={first_seed} --runs {runs}").stdout
    expect summary.contains("\n{withdrawn.with_noun("request", "requests")} withdrawn\n")
  })
}

// The last reboot is over in tick 449, so the network has to settle by then for anybody to die.
test "a run says that --dead had no effect if it ends just before the network settles"
    with scenarios {
  no_effect = "--dead had no effect: the run ended before the network settled\n"
  (settle, crashes, warning) = each((450, "1 crash", no_effect), (449, "3 crashes", ""))
  with_tool(() => {
    scenarios.write_file("shop", shop)
    expect run_command("shop --dead 2 --reboots 1 --settle {settle} --show nothing")
      == CommandResult {
        stdout: """
          seed 1

          8 reboots in 450 ticks
          2 leaders took office, and inherited 2 approvals in flight
          {crashes} and 1 split
          1,166 messages: 211 lost, 102 delayed, 89 repeated
          {warning}
          service  copies  minimum  fewest healthy
          web           5        3               3
          api           3        2               2
          db            3        2               2
          cache         2        1               1

          {all_held}
          """,
      }
  })
}

type Dead = Int where 0 <= it <= 2

// The lines between the count of messages and the next paragraph.
fn below_counts(output: Str) -> Text {
  (_, some(counts)) = output.cut_text(" repeated\n") else panic("no count of messages")
  (lines, _) = counts.cut_text("\nservice ")
  lines
}

fn events_of(arguments: Str) -> Text {
  output = run_command("{arguments} --show events").stdout
  output.split_text("\n\n").get(1) else panic("no list of events")
}

test "a summary says that --dead had no effect just when leaving it out changes nothing" (
  dead: Dead,
  settle: EarlyTick,
  first_seed: Int,
  runs: FewRuns,
) with scenarios {
  arguments = "pair --reboots 1 --settle {settle}"
  options = "--dead {dead} --show {each("chart", "events", "nothing")}"
  with_tool(() => {
    var untried = 0
    for at in 0..runs {
      one = "{arguments} --seed={first_seed +% at}"
      warning = below_counts(run_command("{one} {options}").stdout)
      if dead > 0 and events_of("{one} --dead {dead}") == events_of(one) {
        untried += 1
        expect warning == "--dead had no effect: the run ended before the network settled\n"
      } else {
        expect warning == ""
      }
    }

    all = "{arguments} --seed={first_seed} --runs {runs}"
    warning = below_counts(run_command("{all} {options}").stdout)
    if untried > 0 {
      count = untried.with_noun("run", "runs")
      expect warning == "--dead had no effect in {count}, which ended before the network settled\n"
    } else {
      expect warning == ""
    }
  })
}

test "a run that breaks a rule says nothing of --dead, or of who was left" with scenarios {
  seeds = each("--seed 8", "--seed 6 --runs 3")
  with_bad_seeds(() => {
    output = run_command("pair {seeds} --dead 1 --settle 100000 --broken b --show nothing").stdout
    expect below_counts(output) == ""
    expect output.ends_with(" 1\n\nBROKEN: no service goes below its minimum\n  planted in 8\n")
  })
}
