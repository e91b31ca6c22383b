import ./samples { fleet_of, overlapping }

test "a cluster that makes no progress is caught" {
  var world = World(fleet_of(overlapping), Scenario { coordinators: 3, reboots: 1 }, 1)
  world.step()
  for edit node in world.nodes { node.crash() }
  expect world.play_out().ending is :violated(Violation { rule: :progress, .. })
}

test "a machine that is stuck at any stage of its reboot is caught" {
  phase = each(machine.Phase.idle, :asking, :rebooting, :reporting)
  var world = World(fleet_of("machine only"), Scenario { coordinators: 1, reboots: 1 }, 1)
  world.wait(1)
  while world.machines[0].machine.phase != phase { world.wait(1) }
  world.crash(0)
  world.network = Network(random.new(1), Faults { lost: 100 })
  world.machines[0].due = 1_000_000

  outcome = world.play_out()
  expect outcome.ending is :violated(Violation { rule: :progress, .. })

  // NOTES.md gives this limit.
  earlier = outcome.events.filter(event => event.tick <= world.stall.last_progress)
  entries = earlier.count(event => event.what is :committed(_))
  leaders = earlier.count(event => event.what is :elected(_))
  limit = 1000 + 200 + 2 + entries + 7 * leaders
  expect outcome.ticks == world.stall.last_progress + limit + 1
}

test "a cluster that can't log an outage is caught, even while a repair is due" {
  end = each(none, Tick(1_000_000))
  scenario = Scenario { coordinators: 1, reboots: 0, planned_outages: [outage(0, 5000, end)] }
  var world = World(fleet_of("machine only"), scenario, 1)
  world.wait(5001)
  world.crash(0)
  outcome = world.play_out()
  detail = "only could have its mark changed, but nothing has since tick 5000"
  expect outcome.ending == :violated(Violation { rule: :progress, detail })

  // NOTES.md gives this limit, with one outage, one entry and one leader.
  expect outcome.ticks == 5000 + (1000 + 200 + 2 + 2 + 1 + 7) + 1
}

test "a request that can't be taken back is caught, even if it could never be approved" {
  scenario = Scenario { coordinators: 1, reboots: 1 }
  var world = World(fleet_of("service dns 1\nmachine only dns"), scenario, 1)
  world.wait(500)
  world.crash(0)
  world.tell_to_cancel(0)
  expect world.play_out().ending is :violated(Violation { rule: :progress, .. })
}

test "elections that get nothing else done aren't progress" {
  var world = silent_world()
  world.dictate([0, 1], [:take_office], 1)
  world.wait(1)
  expect world.log_audit.chosen.size == 1 and world.stall.last_progress == 0
  world.dictate([0, 1], [:take_office, :enqueue(0)], 2)
  world.wait(1)
  expect world.stall.last_progress == world.now - 1
}

type ElectionInterval = Int where 1 <= it <= 40

test "a stuck cluster is caught just as soon, however often it elects a leader" (
  interval: ElectionInterval,
  seed: u32,
) {
  // A lone coordinator commits each new leader's entry, and a larger cluster commits none.
  var world = diverged_world(List.filled(each(1, 3), Terms(10)), 0, seed)
  world.wait(1)
  world.network = Network(random.new(1), Faults { lost: 100 })
  var quiet = copy world
  expected = quiet.play_out()
  :violated(Violation { rule: :progress, detail }) = expected.ending else panic("it isn't stuck")

  while world.now < expected.ticks {
    if world.now % interval == 0 { world.rig_election(0, world.latest_term() + 2) }
    world.wait(1)
  }

  expect world.log_audit.leaders.size > 1000 / interval
  world.expect_caught(:progress, detail)
}

test "a cluster whose votes get through, and whose appends never do, is caught" (seed: u32) {
  var world = World(fleet_of(overlapping), Scenario { coordinators: 3, reboots: 1 }, seed)

  // NOTES.md gives this limit, with three coordinators and four machines.
  for _ in 0..=1000 + 200 * 3 + 2 * 4 {
    for mail in world.network.deliver(world.now) {
      if mail is not :peer(Packet { message: :append(_), .. }) { world.deliver(mail) }
    }

    world.wait(1)
  }

  expect world.log_audit.leaders.size > 20
  world.expect_caught(:progress, "m0 could go on, but nothing has since tick 0")
}

test "mail starts the count again only if it brings a later term from the dead to the living" {
  (is_sender_dead, is_receiver_dead, term) = (each(false, true), each(false, true), each(0, 1))
  var world = World(fleet_of(overlapping), Scenario { coordinators: 5, reboots: 1 }, 1)
  world.wait(10)  // Nobody has stood for election yet.
  if is_sender_dead { world.crash(0) }
  if is_receiver_dead { world.crash(1) }

  before = world.stall.deadline
  world.deliver(:peer(Packet { from: 0, to: 1, term, message: :vote }))
  starts_again = is_sender_dead and not is_receiver_dead and term == 1
  expect world.stall.deadline == if starts_again { before + 10 } else { before }
}

// The tests below are about clusters that are only slow.

type FleetSize = Int where 1 <= it <= 40
type FaultyTicks = u32 where it <= 600

// However few of its entries are committed, a log may have to be copied before any more can be.
test "a cluster isn't called stuck until it has had time to elect a leader and copy any log" (
  machines: FleetSize,
  lost: network.Percent,
  settles_at: FaultyTicks,
  seed: u32,
) {
  coordinators: ClusterSize = each(2, 3)
  fleet = fleet_of(List.filled_by(machines, id => "machine m{id}\n").join(""))
  faults = Faults { lost }
  scenario = Scenario { ..stormy(coordinators), reboots: 100, faults, settles_at, dead: 0 }
  var world = World(fleet, scenario, seed)
  world.wait(settles_at + 1)
  for id in 0..world.nodes.size { world.crash(id) }

  outcome = world.play_out()
  expect outcome.ending is :violated(Violation { rule: :progress, .. })
  waited = outcome.ticks - max(world.stall.last_progress, settles_at)
  for node in world.nodes {
    expect waited > 1000 + 200 * world.nodes.size + node.coordinator.replica.disk.log.size
  }
}

type Terms = Int where 0 <= it <= 2000

// What a long spell of faults can leave, just as it ends: each coordinator has led this many terms,
// and has an entry from each that no other has.
fn diverged_world(terms: [Terms], dead: u8, seed: Int) -> World {
  scenario = Scenario {
    coordinators: terms.size,
    reboots: 1,
    faults: Faults { lost: 100 },
    settles_at: u32(terms.sum(count => Int(count))),
    dead,
  }

  var world = World(fleet_of(overlapping), scenario, seed)
  for id, count in terms {
    for _ in 0..count {
      world.rig_election(id, world.latest_term() + 2)
      world.wait(1)
    }
  }

  // Real voters would know the term, and wouldn't vote in an earlier one again.
  for id in 0..terms.size { world.forge(id, world.latest_term(), :vote) }
  world
}

fn World.latest_term(self) -> Size {
  @nodes.map(node => node.coordinator.replica.disk.term).max() else panic("there are no nodes")
}

test "a cluster that's catching up isn't called stuck, however far apart its logs are" (
  terms: [Terms; 3],
  seed: u32,
) {
  (size, dead) = each((2, 0), (3, 0), (3, 1))
  var world = diverged_world(terms[..size], u8(dead), seed)
  outcome = world.play_out()
  expect outcome.ending == :finished and outcome.reboots() == 4
}

type Interruptions = Int where 0 <= it <= 12

test "nor is it if late mail from a dead coordinator keeps making it start again" (
  interruptions: Interruptions,
  seed: u32,
) {
  var world = diverged_world([500, 500, 500], 1, seed)
  for _ in 0..interruptions {
    world.wait(1500)  // Catching up takes about 2,000 ticks.
    [from] = world.crashed() else panic("one coordinator is dead")
    term = world.latest_term() + 1
    message = replica.Message.ask_for_vote(replica.LogEnd { term: 0, size: 0 })
    world.network.send(world.now, :peer(replica.Packet { from, to: (from + 1) % 3, term, message }))
  }

  outcome = world.play_out()
  expect outcome.ending == :finished and outcome.reboots() == 4
}
