// The summary's counts, and the line about --dead below them.
import server/scenarios { CommandResult, run_command }
import /src/main { shop, with_bad_seeds, with_tool }
import ./drawn { EarlyTick, Seeds, run_batch }
import ./printout { Printout, all_held, all_held_with_outages }

test "several runs are added up, each with its own seed" with scenarios {
  with_tool(() => {
    batch = run_batch("pair", Seeds { first: 7, count: 3 }, view: "nothing")
    ticks = batch.alone.sum(run => run.ticks())
    expect batch.together.heading == "3 runs\n" and batch.together.verdict == all_held
    expect batch.together.counts[0] == "18 reboots in {ticks.with_commas()} ticks"
  })
}

test "a summary counts its runs' withdrawals, and names a told machine only if it's down" (
  told_at: EarlyTick,
  seeds: Seeds,
) with scenarios {
  arguments = "dbs --coordinators 3 --broken db@1 --cancel db@1@{told_at} --cancel db@2@{told_at}"
  with_tool(() => {
    scenarios.write_file("dbs", "service db 1\nmachine db@1 db\nmachine db@2 db\nmachine other\n")
    batch = run_batch(arguments, seeds)
    var withdrawn = 0
    for run in batch.alone {
      count = run.times("withdraw db@1") + run.times("withdraw db@2")
      withdrawn += count
      expect run.counts.has("{count.with_noun("request", "requests")} withdrawn")
      expect run.has_finding("db@1 never came back") == (run.times("db@1 goes down") > 0)
      expect run.has_finding("db@2 is still waiting") == run.did_last("db@2", "asks to reboot")
    }

    expect batch.together.counts.has("{withdrawn.with_noun("request", "requests")} withdrawn")
  })
}

// The last reboot is over in tick 449, so the network has to settle by then for anybody to die.
test "a run says that --dead had no effect if it ends just before the network settles"
    with scenarios {
  no_effect = "--dead had no effect: the run ended before the network settled\n"
  (settle, crashes, warning) = each((450, "1 crash", no_effect), (449, "3 crashes", ""))
  with_tool(() => {
    scenarios.write_file("shop", shop)
    expect run_command("shop --dead 2 --reboots 1 --settle {settle} --show nothing")
      == CommandResult {
        stdout: """
          seed 1

          8 reboots in 450 ticks
          2 leaders took office, and inherited 2 approvals in flight
          {crashes} and 1 split
          1,166 messages: 211 lost, 102 delayed, 89 repeated
          {warning}
          service  copies  minimum  fewest healthy
          web           5        3               3
          api           3        2               2
          db            3        2               2
          cache         2        1               1

          {all_held}
          """,
      }
  })
}

test "a run with no reboots ends before any death, outage or cancel" with scenarios {
  options = "--reboots 0 --dead 1 --fail oak@0 --cancel ash@0 --show nothing"
  with_tool(() => {
    scenarios.write_file("shop", shop)
    expect run_command("shop {options}") == CommandResult {
      stdout: """
        seed 1

        0 reboots in 0 ticks
        0 leaders took office, and inherited 0 approvals in flight
        0 crashes and 0 splits
        0 outages
        0 requests withdrawn
        0 messages: 0 lost, 0 delayed, 0 repeated
        --dead had no effect: the run ended before the network settled

        service  copies  minimum  fewest healthy
        web           5        3               5
        api           3        2               3
        db            3        2               3
        cache         2        1               2

        {all_held_with_outages}
        """,
    }
  })
}

type Dead = Int where 0 <= it <= 2

test "a summary says that --dead had no effect just when leaving it out changes nothing" (
  dead: Dead,
  settle: EarlyTick,
  seeds: Seeds,
) with scenarios {
  arguments = "pair --reboots 1 --settle {settle}"
  with_tool(() => {
    plain = run_batch(arguments, seeds).alone
    deadly = run_batch("{arguments} --dead {dead}", seeds).alone
    had_no_effect =
      List.filled_by(seeds.count, at => dead > 0 and deadly[at].view == plain[at].view)
    runs = had_no_effect.count(it => it).with_noun("run", "runs")
    of_one = "--dead had no effect: the run ended before the network settled\n"
    of_several = "--dead had no effect in {runs}, which ended before the network settled\n"

    for view in ["chart", "events", "nothing"] {
      batch = run_batch("{arguments} --dead {dead}", seeds, view)
      for at, run in batch.alone {
        expect run.warning == if had_no_effect[at] { of_one } else { "" }
      }

      expect batch.together.warning == if had_no_effect.has(true) { of_several } else { "" }
    }
  })
}

test "a run that breaks a rule says nothing of --dead, or of who was left" with scenarios {
  seeds = each("--seed 8", "--seed 6 --runs 3")
  with_bad_seeds(() => {
    output = run_command("pair {seeds} --dead 1 --settle 100000 --broken b --show nothing").stdout
    expect Printout(output).warning == ""
    expect output.ends_with(" 1\n\nBROKEN: no service goes below its minimum\n  planted in 8\n")
  })
}
