import ./samples { fleet_of, overlapping }

test "a bare majority finishes the job after crashes and splits" (seed: u32) {
  outcome = run(fleet_of(overlapping), stormy(each(1, 2, 3, 4, 5)), seed)
  expect outcome.ending == :finished and outcome.reboots() == 12
}

test "the trouble reaches leaders that have approvals in flight" {
  var handovers = 0, splits = 0
  for seed in 0..10 {
    outcome = run(fleet_of(overlapping), stormy(5), seed)
    handovers += outcome.elections().count(election => election.in_flight > 0)
    splits += outcome.events.count(event => event.what is :split(_))
  }

  expect handovers >= 20 and splits >= 20
}

// The tests below look at the coordinators and the network, and not just at what the run reports.

test "the dead include the leader, and stay down while the rest finish" (seed: u32) {
  scenario = Scenario { coordinators: 5, reboots: 3, settles_at: 200, dead: each(1, 2) }
  var world = World(fleet_of(overlapping), scenario, seed)
  world.wait(200)
  leaders = world.ids_where(node => node.is_leader())
  world.wait(1)
  dead = world.crashed()
  expect dead.size == scenario.dead and (leaders.is_empty() or dead.any(id => leaders.has(id)))

  remains = dead.map(id => world.nodes[id].coordinator)
  outcome = world.play_out()
  expect outcome.ending == :finished and outcome.reboots() == 12
  expect world.crashed() == dead
  expect dead.map(id => world.nodes[id].coordinator) == remains
}

test "the leaders, crashes and splits that a run reports are just those that happen" (seed: u32) {
  scenario = stormy(5)
  var world = World(fleet_of(overlapping), scenario, seed)
  var leaders = List<NodeId>(), crashed = List<NodeId>(), cut_off = List<NodeId>(), seen = 0
  for _ in 0..=scenario.settles_at {
    world.wait(1)
    for event in world.events[seen..] {
      match event.what {
        :elected(election) => leaders.push(election.leader)
        :deposed(id) => {
          expect leaders.has(id)
          leaders.retain(other => other != id)
        }
        :crashed(id) => {
          leaders.retain(other => other != id)
          crashed.push(id)
        }
        :restarted(id) => crashed.retain(other => other != id)
        :split(ids) => {
          expect 1 <= ids.size <= 2
          cut_off = ids
        }
        :healed => cut_off = []
        else => {}
      }
    }

    seen = world.events.size
    expect world.crashed() == crashed.sorted()
    expect world.ids_where(node => node.is_leader()) == leaders.sorted()
    expect world.network.cut_off == cut_off
  }

  expect crashed.size == scenario.dead and cut_off == []
}

test "crashes and splits come at their own rates, and end by themselves" {
  (crashes, splits) = each((4, 0), (0, 4))
  scenario = Scenario { coordinators: 5, reboots: 1000, crashes, splits, settles_at: 20_000 }
  var world = World(fleet_of(overlapping), scenario, 1)
  world.wait(20_000)

  // Of about 80, some find their coordinator already down or the network already split.
  crashed = world.events.count(event => event.what is :crashed(_))
  split = world.events.count(event => event.what is :split(_))
  expect 10 * crashes <= crashed <= 25 * crashes and 10 * splits <= split <= 25 * splits
  expect world.events.count(event => event.what is :restarted(_)) >= crashed - 5
  expect world.events.count(event => event.what == :healed) >= split - 1
}

test "a crash that waits strikes a leader whose approval isn't committed yet" (seed: u32) {
  scenario = Scenario { coordinators: 3, reboots: 1000, settles_at: 100_000 }
  var world = World(fleet_of(overlapping), scenario, seed)
  world.trouble.is_ambush_set = true
  while world.nodes.all(node => node.is_running) and world.now < 10_000 { world.wait(1) }

  [victim] = world.crashed() else panic("one crash was due")
  in_flight = world.nodes[victim].coordinator.replica.disk.log[world.log_audit.chosen.size..]
  expect in_flight.any(entry => entry.decision is :approve(_))
  expect not world.trouble.is_ambush_set
}

// The leaders that have an approval beyond what the audit has seen committed.
fn World.approvers(self) -> List<NodeId> {
  @ids_where(node => {
    entries = node.coordinator.replica.disk.log
    node.is_leader() and entries[@log_audit.chosen.size..].any(it => it.decision is :approve(_))
  })
}

// In each seed just one crash comes due, at a moment when it can't find such a leader at once.
test "half of the crashes wait for a leader with an uncommitted approval" {
  scenario = Scenario { coordinators: 3, reboots: 1000, settles_at: 100_000 }
  var waited = 0
  for seed in 0..1000 {
    var world = World(fleet_of(overlapping), scenario, seed)
    world.wait(seed % 200)
    while not world.approvers().is_empty() { world.wait(1) }
    world.scenario.crashes = 1000
    world.wait(1)
    world.scenario.crashes = 0
    if not world.crashed().is_empty() { continue }

    waited += 1
    var targets = List<NodeId>()
    while world.crashed().is_empty() and world.now < 10_000 {
      targets = world.approvers()
      world.wait(1)
    }

    expect world.crashed() is [victim] and targets.has(victim)
  }

  // That's three standard deviations on either side of 500.
  expect 452 <= waited <= 548
}

test "crashes strike every coordinator, even when nobody is approving" {
  scenario = Scenario { coordinators: 5, reboots: 0, crashes: 100, settles_at: 2000 }
  var world = World(fleet_of(overlapping), scenario, 1)
  world.wait(2000)
  for id in 0..5 { expect world.events.any(event => event.what == :crashed(id)) }
}
