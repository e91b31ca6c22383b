// What the summary says of services.
import server/scenarios { CommandResult, run_command }
import /src/main { shop, with_tool }
import ./drawn { EarlyTick, Members, Seeds, hosts_of, install_fleet, run_batch, service_names }
import ./printout { Printout, all_held_with_outages }

test "the example fleet is rebooted, and each service goes down to its minimum" with scenarios {
  with_tool(() => {
    scenarios.write_file("shop", shop)
    result = run_command("shop --dead 2")
    expect result.exit_code == 0 and result.stdout.contains("\n24 reboots in")
    expect result.stdout.contains("""
      service  copies  minimum  fewest healthy
      web           5        3               3
      api           3        2               2
      db            3        2               2
      cache         2        1               1
      """)
  })
}

test "a service that ends under its minimum is told from those that recovered" with scenarios {
  outages = "--fail oak@100 --fail larch@100 --fail ash@200-300 --fail birch@200-300"
  with_tool(() => {
    scenarios.write_file("shop", shop)
    expect run_command("shop {outages} --show nothing") == CommandResult {
      stdout: """
        seed 1

        15 reboots in 1,036 ticks
        3 leaders took office, and inherited 5 approvals in flight
        4 crashes and 3 splits
        4 outages
        2,960 messages: 595 lost, 246 delayed, 209 repeated

        service  copies  minimum  fewest healthy
        web           5        3               2
        api           3        2               2
        db            3        2               1
        cache         2        1               0

        web was under its minimum for 7 ticks
        db was under its minimum for 936 ticks, and still is
        cache was under its minimum for 100 ticks
        hazel is still waiting: db has no copy to spare
        larch never came back, and still counts as down
        oak never came back, and still counts as down

        {all_held_with_outages}
        """,
    }
  })
}

test "a service that ends two copies short is still under its minimum" with scenarios {
  options = "--fail oak@100 --fail larch@100 --fail hazel@100 --show nothing"
  with_tool(() => {
    scenarios.write_file("shop", shop)
    expect run_command("shop {options}") == CommandResult {
      stdout: """
        seed 1

        10 reboots in 723 ticks
        2 leaders took office, and inherited 3 approvals in flight
        2 crashes and 1 split
        3 outages
        2,040 messages: 306 lost, 180 delayed, 166 repeated

        service  copies  minimum  fewest healthy
        web           5        3               3
        api           3        2               1
        db            3        2               0
        cache         2        1               1

        api was under its minimum for 49 ticks
        db was under its minimum for 623 ticks, and still is
        cedar is still waiting: api has no copy to spare
        elm is still waiting: api has no copy to spare
        hazel never came back, and still counts as down
        larch never came back, and still counts as down
        oak never came back, and still counts as down

        {all_held_with_outages}
        """,
    }
  })
}

// How many ticks ended with both of the pair down, by the run's events.
fn ticks_with_both_down(run: Printout) -> Int {
  var cleared = Set<Text>(), failed = Set<Text>(), previous = 0, total = 0
  for event in run.events() {
    if cleared.union(failed).size == 2 { total += event.tick - previous }
    previous = event.tick
    match event.text.words().list() {
      ["approve", name] => _ = cleared.add(name)
      [name, "reports", "healthy"] => _ = cleared.swap_remove(name)
      [name, "fails"] => _ = failed.add(name)
      [name, "is", "repaired"] => _ = failed.swap_remove(name)
      else => {}
    }
  }

  if cleared.union(failed).size == 2 { total + run.ticks() - previous } else { total }
}

type OutageRate = Int where 0 <= it <= 10

test "a summary's outages, ticks under and lost machines are those of its runs' events" (
  outages: OutageRate,
  lost_at: EarlyTick,
  seeds: Seeds,
) with scenarios {
  arguments =
    "pair --coordinators 3 --reboots 2 --settle 400 --outages {outages} --fail b@{lost_at}"
  with_tool(() => {
    batch = run_batch(arguments, seeds)
    var begun = 0
    for run in batch.alone {
      count = run.times("a fails") + run.times("b fails")
      begun += count
      expect run.counts.has(count.with_noun("outage", "outages"))

      ticks = ticks_with_both_down(run)
      if ticks > 0 {
        line = "web was under its minimum for {ticks.with_noun("tick", "ticks")}"
        expect run.services.ends_with(" 0\n") and run.findings.starts_with("{line}\n")
      } else {
        expect not run.findings.contains("was under")
      }

      expect run.has_finding("b never came back") == run.did_last("b", "fails")
      expect not run.has_finding("b is still")
    }

    summary = batch.together
    expect summary.counts.has(begun.with_noun("outage", "outages"))
    expect not summary.has_finding("b was left waiting")
    expect summary.findings_with(["was under"])
      == batch.line_for("web was under its minimum", run => ticks_with_both_down(run) > 0)
    expect summary.findings_with(["never came back"])
      == batch.line_for("b never came back", run => run.did_last("b", "fails"))
  })
}

// Whether the run's events left each of these machines failed or cleared.
fn all_ended_down(run: Printout, names: [Str]) -> Bool {
  names.all(name => {
    run.times("{name} fails") > run.times("{name} is repaired")
      or run.times("approve {name}") > run.times("{name} reports healthy")
  })
}

test "a summary says just which services its runs' events left under their minimum" (
  members: Members,
  seeds: Seeds,
) with scenarios {
  with_tool(() => {
    batch = run_batch("{install_fleet(members)} --settle 300", seeds)
    var expected = ""
    for id, service in service_names {
      hosts = hosts_of(members, id)
      was_under = "{service} was under its minimum"
      for run in batch.alone {
        line = run.findings_with(["{was_under} for "])
        expect line.ends_with(", and still is\n") == all_ended_down(run, hosts)
      }

      expected += batch.line_for(was_under, run => run.has_finding("{was_under} for "))
      expected += batch.line_for(
        "{service} ended under its minimum",
        run => all_ended_down(run, hosts),
      )
    }

    expect batch.together.findings_with(["under its minimum"]) == expected
  })
}
