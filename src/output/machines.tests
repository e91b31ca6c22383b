// What the summary says of machines.
import server/scenarios { CommandResult, run_command }
import /src/main { shop, with_bad_seeds, with_tool }
import ./drawn { Member, Members, Seeds, install_fleet, machine_names, run_batch }
import ./printout { Printout, all_held, all_held_with_outages }

// The tests below are about machines that are left waiting or down.

test "a broken machine keeps its twin waiting" with scenarios {
  with_tool(() => {
    result = run_command("pair --broken b")
    expect result.exit_code == 0 and result.stdout.contains("b never came back")
    expect result.stdout.contains("a is still waiting: web has no copy to spare")
  })
}

const stalled = """
  service db 2
  service queue 1
  machine pine db
  machine alder db
  machine yew db
  machine maple queue
  machine spare
  """

test "several runs name the machines that any of them left waiting or down" with scenarios {
  with_tool(() => {
    scenarios.write_file("stalled", stalled)
    options = "--broken pine --broken alder --reboots 1 --dead 1 --settle 150 --seed=-2 --runs 4"
    expect run_command("stalled {options}") == CommandResult {
      stdout: """
        4 runs

        8 reboots in 895 ticks
        8 leaders took office, and inherited 7 approvals in flight
        8 crashes and 1 split
        1,890 messages: 217 lost, 111 delayed, 91 repeated

        service  copies  minimum  fewest healthy
        db            3        2               2
        queue         1        1               1

        pine was left waiting in 1 run, first with seed 1
        pine never came back in 3 runs, first with seed -2
        alder was left waiting in 3 runs, first with seed -2
        alder never came back in 1 run, first with seed 1
        maple was left waiting in 4 runs, first with seed -2

        {all_held}
        """,
    }
  })
}

test "the first seed is the first one tried, even if a later one is smaller" with scenarios {
  with_tool(() => {
    output = run_command("pair --broken b --seed {Int.max_value()} --runs 2").stdout
    expect output.contains("\nb never came back in 2 runs, first with seed {Int.max_value()}\n")
  })
}

test "a machine whose cancel never comes is still named as left waiting" with scenarios {
  arguments = "shop --broken oak --fail fir@100-300 --runs 20 --cancel hazel@1000000"
  with_tool(() => {
    scenarios.write_file("shop", shop)
    expect run_command(arguments) == CommandResult {
      stdout: """
        20 runs

        318 reboots in 24,879 ticks
        130 leaders took office, and inherited 291 approvals in flight
        164 crashes and 38 splits
        20 outages
        0 requests withdrawn
        70,548 messages: 10,297 lost, 4,964 delayed, 4,521 repeated

        service  copies  minimum  fewest healthy
        web           5        3               2
        api           3        2               2
        db            3        2               2
        cache         2        1               1

        web was under its minimum in 7 runs, first with seed 1
        hazel was left waiting in 20 runs, first with seed 1
        larch was left waiting in 20 runs, first with seed 1
        oak never came back in 20 runs, first with seed 1

        held: no reboot is approved without a spare copy, counting logged outages
        held: a cleared machine counts as down until it reports healthy
        held: a decision needs a majority, and is never lost or changed
        held: a new leader accounts for approvals in flight
        held: once things settle, every safe reboot happens

        """,
    }
  })
}

test "a summary names just the machines that its runs left waiting or down" (
  members: Members,
  seeds: Seeds,
) with scenarios {
  // With no outage or cancel, a machine's last event says where it was left.
  undisturbed = members.map(member => Member { ..member, fails_at: none, told_at: none })
  with_tool(() => {
    batch = run_batch("{install_fleet(undisturbed)} --settle 150", seeds)
    var expected = ""
    for name in machine_names {
      for (action, of_one, of_several) in [
        ("asks to reboot", "is still waiting", "was left waiting"),
        ("goes down", "never came back", "never came back"),
      ] {
        for run in batch.alone {
          expect run.has_finding("{name} {of_one}") == run.did_last(name, action)
        }

        expected += batch.line_for("{name} {of_several}", run => run.did_last(name, action))
      }
    }

    expect batch.together.findings == expected and batch.together.verdict == all_held
  })
}

// The tests below are about machines that go down after their cancels.

test "a reboot that a cancel didn't stop is named" with scenarios {
  arguments = "shop --fail oak@150-2000 --cancel oak@500 --settle 0 --seed 7 --show nothing"
  with_tool(() => {
    scenarios.write_file("shop", shop)
    expect run_command(arguments) == CommandResult {
      stdout: """
        seed 7

        22 reboots in 2,680 ticks
        1 leader took office, and inherited 0 approvals in flight
        0 crashes and 0 splits
        1 outage
        0 requests withdrawn
        7,048 messages: 0 lost, 0 delayed, 0 repeated

        service  copies  minimum  fewest healthy
        web           5        3               3
        api           3        2               2
        db            3        2               1
        cache         2        1               1

        db was under its minimum for 19 ticks
        oak went down after it was told to cancel

        {all_held_with_outages}
        """,
    }
  })
}

test "a machine can go down after its cancel and never come back, with no services" with scenarios {
  options = "--coordinators 3 --dead 1 --settle 400 --reboots 2 --broken b --cancel b@100"
  with_tool(() => {
    scenarios.write_file("bare", "machine b\nmachine a\n")
    expect run_command("bare {options} --seed 5 --runs 12") == CommandResult {
      stdout: """
        12 runs

        24 reboots in 5,901 ticks
        33 leaders took office, and inherited 21 approvals in flight
        32 crashes and 10 splits
        1 request withdrawn
        4,233 messages: 656 lost, 271 delayed, 275 repeated
        --dead had no effect in 4 runs, which ended before the network settled

        b went down after it was told to cancel in 2 runs, first with seed 11
        b never came back in 4 runs, first with seed 5

        {all_held}
        """,
    }
  })
}

fn went_down_after_cancel(run: Printout, name: Str) -> Bool {
  events = run.events()
  told = events.find_where(event => event.text == "{name} is told to cancel") else return false
  events[told..].any(event => event.text == "{name} goes down")
}

// These lines come between those about services and those about machines that are left over.
fn expect_down_after_cancel(printout: Printout, lines: Str) {
  services = printout.findings_with(["under its minimum"])
  left_over = printout.findings_with(["waiting", "never came back"])
  expect printout.findings == services + lines + left_over
}

// Without a cancel, it goes down at tick 114.
test "a machine that goes down in the tick of its cancel is named, but not one that was down"
    with scenarios {
  (tick, line) = each((114, "solo went down after it was told to cancel\n"), (115, ""))
  with_tool(() => {
    scenarios.write_file("solo", "service web 0\nmachine solo web\n")
    output = run_command("solo --show events --cancel solo@{tick}").stdout
    expect output.contains(" 114  solo goes down\n")
    expect_down_after_cancel(Printout(output), line)
  })
}

test "a run that breaks a rule says nothing of a reboot after a cancel" with scenarios {
  with_bad_seeds(() => {
    output = run_command("pair --seed 8 --cancel a@97 --cancel b@97 --show events").stdout
    expect ["a", "b"].any(name => went_down_after_cancel(Printout(output), name))
    expect output.ends_with(" 1\n\nBROKEN: no service goes below its minimum\n  planted in 8\n")
  })
}

test "a summary says just which machines its runs' events took down after their cancels" (
  members: Members,
  seeds: Seeds,
) with scenarios {
  with_tool(() => {
    // A machine is often waiting at this tick.
    cancels = "--cancel yew@100 --cancel {machine_names[members.size - 1]}@100"
    batch = run_batch("{install_fleet(members)} --settle 300 {cancels}", seeds)
    what = "went down after it was told to cancel"
    for run in batch.alone {
      down = machine_names.filter(name => went_down_after_cancel(run, name))
      expect_down_after_cancel(run, down.map(name => "{name} {what}\n").join(""))
    }

    expected = machine_names.map(
      name => batch.line_for("{name} {what}", run => went_down_after_cancel(run, name))
    )
    expect_down_after_cancel(batch.together, expected.join(""))
  })
}
