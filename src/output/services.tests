// What the summary says of services.
import server/scenarios { CommandResult, run_command }
import /src/main { shop, with_tool }
import ./drawn { EarlyTick, Fate, Seeds, install_trio, run_batch, trio_services }
import ./printout { all_held_with_outages, did_last, lines_with }

test "the example fleet is rebooted, and each service goes down to its minimum" with scenarios {
  with_tool(() => {
    scenarios.write_file("shop", shop)
    result = run_command("shop --dead 2")
    expect result.exit_code == 0 and result.stdout.contains("\n24 reboots in")
    expect result.stdout.contains("""
      service  copies  minimum  fewest healthy
      web           5        3               3
      api           3        2               2
      db            3        2               2
      cache         2        1               1
      """)
  })
}

test "a service that ends under its minimum is told from those that recovered" with scenarios {
  outages = "--fail oak@100 --fail larch@100 --fail ash@200-300 --fail birch@200-300"
  with_tool(() => {
    scenarios.write_file("shop", shop)
    expect run_command("shop {outages} --show nothing") == CommandResult {
      stdout: """
        seed 1

        15 reboots in 1,036 ticks
        3 leaders took office, and inherited 5 approvals in flight
        4 crashes and 3 splits
        4 outages
        2,960 messages: 595 lost, 246 delayed, 209 repeated

        service  copies  minimum  fewest healthy
        web           5        3               2
        api           3        2               2
        db            3        2               1
        cache         2        1               0

        web was under its minimum for 7 ticks
        db was under its minimum for 936 ticks, and still is
        cache was under its minimum for 100 ticks
        hazel is still waiting: db has no copy to spare
        larch never came back, and still counts as down
        oak never came back, and still counts as down

        {all_held_with_outages}
        """,
    }
  })
}

// How many ticks ended with both of the pair down, by what `--show events` printed.
fn ticks_with_both_down(output: Str) -> Int {
  var cleared = Set<Text>(), failed = Set<Text>(), previous = 0, total = 0
  for line in (output.split_text("\n\n").get(1) else panic("no list of events")).lines() {
    words = line.words().list()
    tick = words[0].to_int() else panic("no tick")
    if cleared.union(failed).size == 2 { total += tick - previous }
    previous = tick
    match words[1..] {
      [_, _, _, _, "approve", name] => _ = cleared.add(name)
      [name, "reports", "healthy"] => _ = cleared.swap_remove(name)
      [name, "fails"] => _ = failed.add(name)
      [name, "is", "repaired"] => _ = failed.swap_remove(name)
      else => {}
    }
  }

  ticks = output.split_text("\n\n").get(2)?.words().get(3)?.replace(",", "").to_int()
    else panic("no ticks")
  if cleared.union(failed).size == 2 { total + ticks - previous } else { total }
}

type OutageRate = Int where 0 <= it <= 10

test "a summary's outages, ticks under and lost machines are those of its runs' events" (
  outages: OutageRate,
  lost_at: EarlyTick,
  seeds: Seeds,
) with scenarios {
  arguments =
    "pair --coordinators 3 --reboots 2 --settle 400 --outages {outages} --fail b@{lost_at}"
  with_tool(() => {
    batch = run_batch(arguments, seeds)
    var begun = 0
    for run in batch.alone {
      count = run.count(" fails\n")
      begun += count
      expect run.contains("\n{count.with_noun("outage", "outages")}\n")

      ticks = ticks_with_both_down(run)
      if ticks > 0 {
        line = "web was under its minimum for {ticks.with_noun("tick", "ticks")}"
        expect run.contains(" 0\n\n{line}\n")
      } else {
        expect not run.contains("was under")
      }

      expect run.contains("\nb never came back") == did_last(run, "b", "fails")
      expect not run.contains("\nb is still")
    }

    summary = batch.together
    expect summary.contains("\n{begun.with_noun("outage", "outages")}\n")
    expect not summary.contains("b was left waiting")
    expect lines_with(summary, "was under")
      == batch.line_for("web was under its minimum", run => ticks_with_both_down(run) > 0)
    expect lines_with(summary, "never came back")
      == batch.line_for("b never came back", run => did_last(run, "b", "fails"))
  })
}

// Whether the run's events left each of these machines failed or cleared.
fn all_ended_down(run: Str, names: [Str]) -> Bool {
  names.all(name => {
    run.count(" {name} fails\n") > run.count(" {name} is repaired\n")
      or run.count(" approve {name}\n") > run.count(" {name} reports healthy\n")
  })
}

test "a summary says just which services its runs' events left under their minimum" (
  fates: [Fate; 3],
  seeds: Seeds,
) with scenarios {
  with_tool(() => {
    batch = run_batch(install_trio(fates), seeds)
    var expected = ""
    for (service, hosts) in trio_services {
      was_under = "{service} was under its minimum"
      for run in batch.alone {
        line = lines_with(run, "{was_under} for ")
        expect line.ends_with(", and still is\n") == all_ended_down(run, hosts)
      }

      expected += batch.line_for(was_under, run => run.contains("{was_under} for "))
      expected += batch.line_for(
        "{service} ended under its minimum",
        run => all_ended_down(run, hosts),
      )
    }

    expect lines_with(batch.together, "under its minimum") == expected
  })
}
