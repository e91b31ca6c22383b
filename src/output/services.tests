// What the summary says of services.
import server/scenarios { CommandResult, run_command }
import /src/main { shop, with_tool }
import ./drawn { EarlyTick, Fate, FewRuns, install_trio, line_for_seeds, trio_services }
import ./printout { all_held_with_outages, did_last, lines_with }

test "the example fleet is rebooted, and each service goes down to its minimum" with scenarios {
  with_tool(() => {
    scenarios.write_file("shop", shop)
    result = run_command("shop --dead 2")
    expect result.exit_code == 0 and result.stdout.contains("\n24 reboots in")
    expect result.stdout.contains("""
      service  copies  minimum  fewest healthy
      web           5        3               3
      api           3        2               2
      db            3        2               2
      cache         2        1               1
      """)
  })
}

test "a service that ends under its minimum is told from those that recovered" with scenarios {
  outages = "--fail oak@100 --fail larch@100 --fail ash@200-300 --fail birch@200-300"
  with_tool(() => {
    scenarios.write_file("shop", shop)
    expect run_command("shop {outages} --show nothing") == CommandResult {
      stdout: """
        seed 1

        15 reboots in 1,036 ticks
        3 leaders took office, and inherited 5 approvals in flight
        4 crashes and 3 splits
        4 outages
        2,960 messages: 595 lost, 246 delayed, 209 repeated

        service  copies  minimum  fewest healthy
        web           5        3               2
        api           3        2               2
        db            3        2               1
        cache         2        1               0

        web was under its minimum for 7 ticks
        db was under its minimum for 936 ticks, and still is
        cache was under its minimum for 100 ticks
        hazel is still waiting: db has no copy to spare
        larch never came back, and still counts as down
        oak never came back, and still counts as down

        {all_held_with_outages}
        """,
    }
  })
}

// How many ticks ended with both of the pair down, by what `--show events` printed.
fn ticks_with_both_down(output: Str) -> Int {
  var cleared = Set<Text>(), failed = Set<Text>(), previous = 0, total = 0
  for line in (output.split_text("\n\n").get(1) else panic("no list of events")).lines() {
    words = line.words().list()
    tick = words[0].to_int() else panic("no tick")
    if cleared.union(failed).size == 2 { total += tick - previous }
    previous = tick
    match words[1..] {
      [_, _, _, _, "approve", name] => _ = cleared.add(name)
      [name, "reports", "healthy"] => _ = cleared.swap_remove(name)
      [name, "fails"] => _ = failed.add(name)
      [name, "is", "repaired"] => _ = failed.swap_remove(name)
      else => {}
    }
  }

  ticks = output.split_text("\n\n").get(2)?.words().get(3)?.replace(",", "").to_int()
    else panic("no ticks")
  if cleared.union(failed).size == 2 { total + ticks - previous } else { total }
}

type OutageRate = Int where 0 <= it <= 10

test "a summary's outages, dips and lost machines are those of its runs' events" (
  outages: OutageRate,
  lost_at: EarlyTick,
  first_seed: Int,
  runs: FewRuns,
) with scenarios {
  arguments =
    "pair --coordinators 3 --reboots 2 --settle 400 --outages {outages} --fail b@{lost_at}"
  with_tool(() => {
    var begun = 0, dipped = List<Int>(), lost = List<Int>()
    for at in 0..runs {
      seed = first_seed +% at
      output = run_command("{arguments} --seed={seed} --show events").stdout
      expect output.contains("\n{output.count(" fails\n").with_noun("outage", "outages")}\n")
      begun += output.count(" fails\n")

      ticks = ticks_with_both_down(output)
      if ticks > 0 {
        dipped.push(seed)
        line = "web was under its minimum for {ticks.with_noun("tick", "ticks")}"
        expect output.contains(" 0\n\n{line}\n")
      } else {
        expect not output.contains("was under")
      }

      is_lost = did_last(output, "b", "fails")
      if is_lost { lost.push(seed) }
      expect output.contains("\nb never came back") == is_lost
        and not output.contains("\nb is still")
    }

    summary = run_command("{arguments} --seed={first_seed} --runs {runs}").stdout
    expect summary.contains("\n{begun.with_noun("outage", "outages")}\n")
    expect not summary.contains("b was left waiting")
    for (seeds, what) in [(dipped, "web was under its minimum"), (lost, "b never came back")] {
      if seeds.first() is some(seed) {
        count = seeds.size.with_noun("run", "runs")
        expect summary.contains("\n{what} in {count}, first with seed {seed}\n")
      } else {
        expect not summary.contains(what)
      }
    }
  })
}

// Whether the machine was left failed or cleared, by what `--show events` printed.
fn ended_down(output: Str, name: Str) -> Bool {
  output.count(" {name} fails\n") > output.count(" {name} is repaired\n")
    or output.count(" approve {name}\n") > output.count(" {name} reports healthy\n")
}

test "a summary says just which services its runs' events left under their minimum" (
  fates: [Fate; 3],
  first_seed: Int,
  runs: FewRuns,
) with scenarios {
  with_tool(() => {
    arguments = install_trio(fates)
    seeds = List.filled_by(runs, at => first_seed +% at)
    alone = seeds.map(seed => run_command("{arguments} --seed={seed} --show events").stdout)

    var expected = ""
    for (service, hosts) in trio_services {
      var dipped = List<Int>(), ended = List<Int>()
      for at, output in alone {
        line = lines_with(output, "{service} was under its minimum for ")
        is_under = hosts.all(name => ended_down(output, name))
        expect line.ends_with(", and still is\n") == is_under
        if not line.is_empty() { dipped.push(seeds[at]) }
        if is_under { ended.push(seeds[at]) }
      }

      expected += line_for_seeds("{service} was under its minimum", dipped)
      expected += line_for_seeds("{service} ended under its minimum", ended)
    }

    summary = run_command("{arguments} --seed={first_seed} --runs {runs}")
    expect summary.exit_code == 0 and lines_with(summary.stdout, "under its minimum") == expected
  })
}
