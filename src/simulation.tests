import ./samples { fleet_of, overlapping }

const rough = Faults { lost: 25, repeated: 25, delayed: 10, max_delay: 300 }

test "every machine has all its reboots on a rough network" (seed: u32) {
  scenario = Scenario { coordinators: 3, reboots: 2, faults: rough, settles_at: 1000 }
  outcome = run(fleet_of(overlapping), scenario, seed)
  expect outcome.ending == :finished and outcome.reboots() == 8 and outcome.lowest == [2, 1]
}

test "nothing happens until a network that loses everything settles" (seed: u32) {
  scenario = Scenario { coordinators: 3, reboots: 1, faults: Faults { lost: 100 }, settles_at: 500 }
  outcome = run(fleet_of(overlapping), scenario, seed)
  expect outcome.ending == :finished and outcome.reboots() == 4
  expect outcome.events.all(event => event.tick >= 500 or event.what is :asked(_))
}

test "a machine that can never be spared waits, and holds up no other" (seed: u32) {
  fleet = fleet_of("service dns 1\nservice web 1\nmachine a dns web\nmachine b web\nmachine c web")
  outcome = run(fleet, Scenario { coordinators: 3, reboots: 2 }, seed)
  expect outcome.ending == :finished
  expect outcome.machines.map(each => each.finished) == [0, 2, 2]
  expect outcome.machines[0] == Standing { finished: 0, phase: :asking, blocker: 0 }
}

test "a seed repeats its run" {
  scenario = Scenario { coordinators: 3, reboots: 1, faults: rough, settles_at: 1000 }
  expect run(fleet_of(overlapping), scenario, 1) == run(fleet_of(overlapping), scenario, 1)
  expect run(fleet_of(overlapping), scenario, 1) != run(fleet_of(overlapping), scenario, 2)
}

test "a cluster that makes no progress is caught" {
  var world = World(fleet_of(overlapping), Scenario { coordinators: 3, reboots: 1 }, 1)
  world.step()
  for edit node in world.nodes { node.crash() }
  expect world.play_out().ending is :violated(Violation { rule: :progress, .. })
}

fn stormy(coordinators: ClusterSize) -> Scenario {
  Scenario {
    coordinators,
    reboots: 3,
    faults: rough,
    crashes: 20,
    splits: 10,
    settles_at: 1500,
    dead: (coordinators - 1) / 2,
  }
}

test "a bare majority finishes the job after crashes and splits" (seed: u32) {
  outcome = run(fleet_of(overlapping), stormy(each(1, 2, 3, 4, 5)), seed)
  expect outcome.ending == :finished and outcome.reboots() == 12
}

test "the trouble reaches leaders that have approvals in flight" {
  var handovers = 0, splits = 0
  for seed in 0..10 {
    outcome = run(fleet_of(overlapping), stormy(5), seed)
    handovers += outcome.elections().count(election => election.in_flight > 0)
    splits += outcome.events.count(event => event.what is :split(_))
  }

  expect handovers >= 20 and splits >= 20
}

test "a machine that never comes back blocks just those that need its copies" (seed: u32) {
  outcome = run(fleet_of(overlapping), Scenario { ..stormy(3), broken: [0] }, seed)
  expect outcome.ending == :finished and outcome.lowest[0] == 2
  expect outcome.machines[0].phase == :rebooting and outcome.machines[3].finished == 3
  expect outcome.machines[1].finished == 3 or outcome.machines[1].blocker == 0
}

// Each machine says which of three services it runs, and each service how many it can spare.
type Layout = List<[Bool; 3]> where 1 <= it.size <= 6
type Spare = Int where 0 <= it <= 2
type SmallCluster = u8 where 1 <= it <= 5

fn fleet_from(layout: Layout, spares: [Spare; 3]) -> Frozen<Fleet> {
  var text = ""
  for id, spare in spares {
    text += "service s{id} {max(layout.count(runs => runs[id]) - spare, 0)}\n"
  }

  for id, runs in layout {
    text += "machine m{id} {[0, 1, 2].filter(s => runs[s]).map(s => "s{s}").join(" ")}\n"
  }

  fleet_of(text)
}

test "in any fleet and any weather, just the machines that can be spared reboot" (
  layout: Layout,
  spares: [Spare; 3],
  coordinators: SmallCluster,
  faults: Faults,
  crashes: PerThousand,
  splits: PerThousand,
  seed: u32,
) {
  scenario = Scenario {
    ..stormy(coordinators),
    reboots: 2,
    faults,
    crashes,
    splits,
    settles_at: 600,
  }

  outcome = run(fleet_from(layout, spares), scenario, seed)
  expect outcome.ending == :finished
  for id, runs in layout {
    is_needed = [0, 1, 2].any(service => runs[service] and spares[service] == 0)
    expect outcome.machines[id].finished == if is_needed { 0 } else { 2 }
  }
}
