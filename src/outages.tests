import ./log
import ./outcome { Holdup }
import ./samples { failure, fleet_of, overlapping, repair }

// A run with no other faults.
fn run_with(planned_outages: [Outage], reboots: u32, seed: Int) -> Outcome {
  run(fleet_of(overlapping), Scenario { coordinators: 3, reboots, planned_outages }, seed)
}

test "a machine that fails for good is left over, with those that need its copies" (seed: u32) {
  outcome = run_with([outage(0, 0, none)], 2, seed)
  expect outcome.ending == :finished and ticks_of(outcome, :asked(0)) == []
  expect outcome.machines.map(machine => machine.holdup())
    == [Holdup.never_back, :waiting_for(0), :waiting_for(0), none]
}

test "a run waits for a repair however long that takes, and then finishes the job" (seed: u32) {
  outcome = run_with([outage(1, 100, 20_000)], 2, seed)
  expect outcome.ending == :finished and outcome.reboots() == 8
  expect ticks_of(outcome, :failed(1)) == [100] and ticks_of(outcome, :repaired(1)) == [20_000]
}

test "with no reboots left, a run goes on just until its marks are right" (seed: u32) {
  end = each(none, Tick(3000))
  plain = run_with([], 1, seed)

  // This one is long done. The last to reboot would miss its answer, and have to ask for it again.
  id = [0, 1, 2].min_by(id => ticks_of(plain, :came_back(id))) else panic("there are three")
  expect run_with([outage(id, plain.ticks, end)], 1, seed) == plain

  outcome = run_with([outage(id, plain.ticks - 1, end)], 1, seed)
  expect outcome.ending == :finished
  expect outcome.machines[id].holdup() == if end is none { Holdup.never_back } else { none }
  expect outcome.events.last() is some(last)
    and last.what is :committed(log.Entry { decision: :mark(change), .. })
    and change.is_failure() == (end is none)
    and outcome.ticks == last.tick + 1
}

test "a reboot stands still during an outage" (seed: u32) {
  plain = run_with([], 1, seed)
  (down, back) = (ticks_of(plain, :went_down(3))[0], ticks_of(plain, :came_back(3))[0])
  start = each(down + 1, back)
  expect ticks_of(run_with([outage(3, start, start + 77)], 1, seed), :came_back(3)) == [back + 77]
}

test "a repair doesn't cure a broken machine" (seed: u32) {
  scenario = Scenario { ..stormy(3), broken: [0], planned_outages: [outage(0, 100, 5000)] }
  outcome = run(fleet_of(overlapping), scenario, seed)
  expect outcome.ending == :finished and outcome.machines[0].finished == 0
  expect outcome.machines[0].holdup() == :never_back and not outcome.machines[0].is_failed
}

type EarlyTick = Int where 0 <= it <= 12
type ShortTime = Int where 1 <= it <= 4
data ShortOutage { is_first_machine: Bool, start: EarlyTick, length: ShortTime? }

test "a machine is failed just while an outage covers it, and those that touch count as one" (
  drawn: List<ShortOutage>,
) {
  planned = drawn.map(
    it => outage(Int(it.is_first_machine), it.start, it.length.map(length => it.start + length))
  )
  outcome = run_with(planned, 1, 1)
  expect outcome.ending == :finished
  for id in [0, 1] {
    var starts = List<Int>(), ends = List<Int>(), was_failed = false
    for now in 0..20 {
      is_failed = planned.any(it => it.machine == id and it.start <= now < (it.end else 20))
      if is_failed and not was_failed { starts.push(now) }
      if was_failed and not is_failed { ends.push(now) }
      was_failed = is_failed
    }

    expect ticks_of(outcome, :failed(id)) == starts and ticks_of(outcome, :repaired(id)) == ends
  }
}

test "no repair is due if the outage runs into one that's for good" {
  expect run_with([outage(0, 10, 9000), outage(0, 9000, none)], 1, 1)
    == run_with([outage(0, 10, none)], 1, 1)
}

test "an outage that begins as another machine's ends doesn't overlap it" {
  expect run_with([outage(2, 400, 500), outage(0, 0, 400)], 1, 1).lowest[0] == 2
}

// A run's outages that have ended, from its events.
fn outages_in(outcome: Outcome, machine: MachineId) -> List<(Int, Int)> {
  starts = ticks_of(outcome, :failed(machine))
  ends = ticks_of(outcome, :repaired(machine))
  expect starts.size == ends.size
  List.filled_by(starts.size, at => (starts[at], ends[at]))
}

test "random outages come at their rate until things settle, and last 50 to 400 ticks" {
  fleet = fleet_of(List.filled_by(50, id => "machine m{id}\n").join(""))
  scenario = Scenario { coordinators: 1, reboots: 1, outages: 100, settles_at: 50_000 }
  outcome = run(fleet, scenario, 1)
  all = List.filled_by(50, id => outages_in(outcome, id)).flat_map(spans => spans)
  lengths = all.map(((start, end)) => end - start)
  expect outcome.ending == :finished and lengths.min() == 50 and lengths.max() == 400
  expect all.all(((start, _)) => start < 50_000) and all.any(((_, end)) => end > 50_000)

  // That's three standard deviations on either side of 5,000, and of 100 for each machine.
  expect 4800 <= all.size <= 5200
  for id in 0..50 { expect 70 <= outages_in(outcome, id).size <= 130 }
}

test "random outages never overlap or touch, and join the planned ones that they meet" (seed: u32) {
  planned_outages = [outage(0, 30, 600)]
  scenario = Scenario {
    coordinators: 1,
    reboots: 1,
    planned_outages,
    outages: 1000,
    settles_at: 900,
  }

  outcome = run(fleet_of(overlapping), scenario, seed)
  expect outcome.ending == :finished and outcome.reboots() == 4
  expect outages_in(outcome, 0)[0] is (0..=3, 600)
  for id in 0..4 {
    spans = outages_in(outcome, id)
    for at in 1..spans.size { expect spans[at - 1].1 < spans[at].0 < 900 }
  }
}

test "a run goes just as it would without outages until the first one begins" (seed: u32) {
  plain = run(fleet_of(overlapping), stormy(3), seed)
  planned_outages = [outage(1, each(1200, 1_000_000), none)]
  scenario = Scenario { ..stormy(3), outages: 1, planned_outages }
  outcome = run(fleet_of(overlapping), scenario, seed)
  if outcome.events.find_where(event => event.what is :failed(_)) is some(first) {
    start = outcome.events[first].tick
    expect outcome.events.filter(it => it.tick < start)
      == plain.events.filter(it => it.tick < start)
    expect outcome.events[..first] == plain.events[..first]
  } else {
    expect outcome == plain
  }
}

type Losses = List<Target> where it.size <= 2

test "with outages in any fleet and any weather, just the reboots that are safe happen" (
  setup: Setup,
  outages: OutageRate,
  losses: Losses,
  seed: u32,
) {
  fleet = setup.fleet()
  planned_outages = losses.map(loss => outage(loss.machine_in(fleet), loss.tick, none))
  scenario = Scenario { ..setup.scenario(), outages, planned_outages }
  outcome = run(fleet, scenario, seed)
  expect outcome.ending == :finished
  expect_no_harm(fleet, outcome.events)

  ids: List<MachineId> = List.filled_by(setup.layout.size, id => id)
  lost = ids.filter(id => outcome.machines[id].is_failed)
  for id in 0..setup.layout.size {
    expect lost.has(id) or setup.is_needed(id, lost) or outcome.machines[id].finished == 2

    // A loss begins early if a random outage runs into it, and the run may end before its own
    // start.
    start = planned_outages.filter(it => it.machine == id).map(it => it.start).min()
    if lost.has(id) {
      expect start is some(own)
        and ticks_of(outcome, :failed(id)).last() is some(began)
        and began <= own <= began + 400
    } else {
      expect start is none or (start is some(own) and own >= outcome.ticks)
    }
  }
}

test "an approval that ignores a logged outage is caught" {
  var world = silent_world()
  world.break_down(0, none)
  world.dictate([0, 1], [:mark(failure(0)), :approve(2)], 2)
  world.expect_caught(:minimum, "clearing m2 left web with 1 healthy")
}

test "a repair that's logged before it happens is caught" {
  var world = silent_world()
  world.break_down(0, none)
  world.dictate([0, 1], [:mark(failure(0)), :mark(repair(0))], 2)
  world.expect_caught(:downtime, "m0 was marked for a failure or a repair that hadn't happened")
}

test "a new leader that doesn't count a marked machine as failed is caught" {
  var world = silent_world()
  world.break_down(0, none)
  world.dictate([0, 1], [:mark(failure(0)), :mark(repair(0))], 1)
  world.rig_election(1, 101)
  world.expect_caught(:handover, "a new leader doesn't count m0 as failed")
}

test "a marked machine isn't an approval in flight" {
  var world = silent_world()
  world.break_down(0, none)
  world.dictate([0, 1], [:mark(failure(0))], 1)
  world.rig_election(1, 101)
  world.wait(1)
  expect world.outcome(:finished).elections() == [Election { leader: 1, term: 101, in_flight: 0 }]
}

test "a monitor that stops reporting before its mark is committed is caught" {
  var world = silent_world()
  world.break_down(0, none)
  expect world.deliver(:answer(:marked(failure(0)))) fails Violation { rule: :agreement, .. }
}

test "coordinators know of an outage only once the monitor's report gets through" {
  var world = silent_world()
  world.break_down(0, none)
  world.rig_election(1, 101)
  world.wait(100)
  expect world.nodes[1].is_leader() and world.nodes[1].coordinator.replica.disk.log.size == 1
  outcome = world.play_out()
  expect outcome.ending == :finished
  expect world.log_audit.chosen.count(entry => entry.decision == :mark(failure(0))) == 1
}
