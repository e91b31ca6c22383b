import ./log
import ./outcome { Holdup }
import ./samples { fleet_of, overlapping }

fn cancel(machine: MachineId, tick: Tick) -> Cancel { Cancel { machine, tick } }

fn commits_of(outcome: Outcome, decision: log.Decision) -> List<Int> {
  outcome.events
    .filter(event => event.what is :committed(entry) and entry.decision == decision)
    .map(event => Int(event.tick))
}

// Machines 1 and 2 can never be spared.
const tight = "service dns 2\nmachine m0\nmachine m1 dns\nmachine m2 dns\nmachine m3"

// Machine 0 is failed until tick 20,000, which keeps the run going.
fn held_up(cancels: [Cancel], more_outages: [Outage] = []) -> Scenario {
  planned_outages = [outage(0, 0, 20_000)] + more_outages
  Scenario { coordinators: 3, reboots: 1, planned_outages, cancels }
}

test "a machine that has waited long is withdrawn at once, and the others go on" (seed: u32) {
  outcome = run(fleet_of(tight), held_up([cancel(1, 10_000)]), seed)
  expect outcome.ending == :finished
  expect commits_of(outcome, :withdraw(1)) is [10_001..=10_015]
  expect outcome.machines.map(machine => machine.finished) == [1, 0, 0, 1]
  expect outcome.machines.map(machine => machine.holdup())
    == [none, none, Holdup.waiting_for(0), none]
}

test "a failed machine takes its request back once it's repaired, and not before" (seed: u32) {
  end = each(none, Tick(5000))
  outcome = run(fleet_of(tight), held_up([cancel(1, 1000)], [outage(1, 1000, end)]), seed)
  expect outcome.ending == :finished
  expect outcome.events.filter(event => event.tick == 1000).map(event => event.what)
    == [Happening.failed(1), :told_to_cancel(1)]
  if end is none {
    expect commits_of(outcome, :withdraw(1)) == [] and outcome.machines[1].holdup() == :never_back
  } else {
    expect commits_of(outcome, :withdraw(1)) is [5001..=5015]
    expect outcome.machines[1].holdup() is none
  }
}

test "a machine that is told while it reboots finishes that reboot, and has no other" (seed: u32) {
  scenario = Scenario { coordinators: 3, reboots: 3 }
  plain = run(fleet_of(overlapping), scenario, seed)
  (down, back) = (ticks_of(plain, :went_down(3))[0], ticks_of(plain, :came_back(3))[0])
  cancels = [cancel(3, each(down + 1, back, back + 1))]
  outcome = run(fleet_of(overlapping), Scenario { ..scenario, cancels }, seed)
  expect outcome.ending == :finished and outcome.reboots() == 10
  expect ticks_of(outcome, :came_back(3)) == [back] and commits_of(outcome, :recover(3)).size == 1
  expect commits_of(outcome, :withdraw(3)) == []
}

test "only a machine's earliest cancel counts, and those at one tick go in the fleet's order" {
  cancels = [cancel(3, 9), cancel(2, 7), cancel(3, 7), cancel(0, 7), cancel(2, 7), cancel(0, 5)]
  outcome = run(fleet_of(overlapping), Scenario { coordinators: 3, reboots: 1, cancels }, 1)
  expect outcome.events.filter(event => event.what is :told_to_cancel(_)) == [
    Event { tick: 5, what: :told_to_cancel(0) },
    Event { tick: 7, what: :told_to_cancel(2) },
    Event { tick: 7, what: :told_to_cancel(3) },
  ]
}

test "a run doesn't wait for a cancel, but goes on while a request is taken back" (seed: u32) {
  scenario = Scenario { coordinators: 3, reboots: 5 }
  plain = run(fleet_of(tight), scenario, seed)
  too_late = Scenario { ..scenario, cancels: [cancel(1, plain.ticks)] }
  expect run(fleet_of(tight), too_late, seed) == plain

  in_time = Scenario { ..scenario, cancels: [cancel(1, plain.ticks - 1)] }
  outcome = run(fleet_of(tight), in_time, seed)
  expect outcome.ending == :finished and commits_of(outcome, :withdraw(1)).size == 1
  expect plain.machines[1].holdup() == :waiting_for(0) and outcome.machines[1].holdup() is none
}

fn untold(events: [Event]) -> List<Event> {
  events.filter(event => event.what is not :told_to_cancel(_))
}

test "a run goes just as it would without a cancel, until that changes what a machine does" (
  tick: Start,
  seed: u32,
) {
  scenario = Scenario { ..stormy(3), reboots: 2, outages: 3 }
  plain = run(fleet_of(overlapping), scenario, seed)
  outcome = run(fleet_of(overlapping), Scenario { ..scenario, cancels: [cancel(3, tick)] }, seed)
  asked = ticks_of(plain, :asked(3))
  is_waiting = asked.count(at => at < tick) > ticks_of(plain, :went_down(3)).count(at => at < tick)
  if is_waiting {
    expect outcome.events.filter(it => it.tick < tick) == plain.events.filter(it => it.tick < tick)
  } else if asked.first_where(at => at >= tick) is some(next) {
    end = min(next, outcome.ticks)
    expect untold(outcome.events).filter(it => it.tick < end)
      == plain.events.filter(it => it.tick < end)
  } else {
    expect untold(outcome.events) == plain.events and outcome.traffic == plain.traffic
  }
}

// Checks from the events alone that no machine asks once it's told, or is queued, cleared or
// rebooted once it's withdrawn. Returns the machines that were told.
fn expect_cancels_obeyed(events: [Event]) -> Set<MachineId> {
  var told = Set<MachineId>(), withdrawn = Set<MachineId>()
  for event in events {
    match event.what {
      :told_to_cancel(id) => expect told.add(id)
      :asked(id) => expect not told.has(id)
      :went_down(id) => expect not withdrawn.has(id)
      :committed(entry) => match entry.decision {
        :withdraw(id) => expect told.has(id) and withdrawn.add(id)
        :enqueue(id) | :approve(id) => expect not withdrawn.has(id)
        else => {}
      }
      else => {}
    }
  }

  told
}

type Cancels = List<Target> where it.size <= 6

test "with cancels in any fleet and any weather, the other machines have all their safe reboots" (
  setup: Setup,
  outages: OutageRate,
  drawn: Cancels,
  seed: u32,
) {
  fleet = setup.fleet()
  cancels = drawn.map(it => cancel(it.machine_in(fleet), it.tick))
  scenario = Scenario { ..setup.scenario(), outages, cancels }
  outcome = run(fleet, scenario, seed)
  expect outcome.ending == :finished
  expect_no_harm(fleet, outcome.events)

  told = expect_cancels_obeyed(outcome.events)
  for id in 0..setup.layout.size {
    expect told.has(id) == cancels.any(it => it.machine == id and it.tick < outcome.ticks)
    if told.has(id) {
      // Each of its requests ended in a reboot or a withdrawal.
      expect outcome.machines[id].holdup() is none
      expect ticks_of(outcome, :asked(id)).size
        == outcome.machines[id].finished + commits_of(outcome, :withdraw(id)).size
    } else {
      expect outcome.machines[id].finished == if setup.is_needed(id) { 0 } else { 2 }
    }
  }
}

test "coordinators know of a cancel only once the machine's report gets through" {
  var world = silent_world()
  world.tell_to_cancel(0)
  world.rig_election(1, 101)
  world.wait(100)
  expect world.nodes[1].is_leader() and world.nodes[1].coordinator.replica.disk.log.size == 1
  outcome = world.play_out()
  expect outcome.ending == :finished and commits_of(outcome, :withdraw(0)).size == 1
}

test "an approval after a withdrawal is caught" {
  var world = silent_world()
  world.tell_to_cancel(0)
  world.dictate([0, 1], [:withdraw(0), :approve(0)], 2)
  world.expect_caught(:agreement, "m0 was cleared after its withdrawal was committed")
}

test "a machine that stops waiting before its withdrawal is committed is caught" {
  var world = silent_world()
  world.tell_to_cancel(0)
  expect world.deliver(:answer(:withdrawn(0))) fails Violation { rule: :agreement, .. }
}
