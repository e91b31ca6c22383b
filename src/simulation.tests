import ./samples { fleet_of, overlapping }

const rough = Faults { lost: 25, repeated: 25, delayed: 10, max_delay: 300 }

test "every machine has all its reboots on a rough network" (seed: u32) {
  scenario = Scenario { coordinators: 3, reboots: 2, faults: rough, settles_at: 1000 }
  outcome = run(fleet_of(overlapping), scenario, seed)
  expect outcome.ending == :finished and outcome.reboots() == 8 and outcome.lowest == [2, 1]
}

test "nothing happens until a network that loses everything settles" (seed: u32) {
  scenario = Scenario { coordinators: 3, reboots: 1, faults: Faults { lost: 100 }, settles_at: 500 }
  outcome = run(fleet_of(overlapping), scenario, seed)
  expect outcome.ending == :finished and outcome.reboots() == 4
  expect outcome.events.all(event => event.tick >= 500 or event.what is :asked(_))
}

test "a machine that can never be spared waits, and holds up no other" (seed: u32) {
  fleet = fleet_of("service dns 1\nservice web 1\nmachine a dns web\nmachine b web\nmachine c web")
  outcome = run(fleet, Scenario { coordinators: 3, reboots: 2 }, seed)
  expect outcome.ending == :finished
  expect outcome.machines.map(each => each.finished) == [0, 2, 2]
  expect outcome.machines[0] == Standing { finished: 0, phase: :asking, blocker: 0 }
}

test "a seed repeats its run" {
  scenario = Scenario { coordinators: 3, reboots: 1, faults: rough, settles_at: 1000 }
  expect run(fleet_of(overlapping), scenario, 1) == run(fleet_of(overlapping), scenario, 1)
  expect run(fleet_of(overlapping), scenario, 1) != run(fleet_of(overlapping), scenario, 2)
}

test "a cluster that makes no progress is caught" {
  var world = World(fleet_of(overlapping), Scenario { coordinators: 3, reboots: 1 }, 1)
  for edit node in world.nodes { node.crash() }
  expect world.run_to_end() fails Violation { rule: :progress, .. }
}
