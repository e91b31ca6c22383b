// These helpers serve the tests of this module's parts too.
import ./log
import ./rules
import ./samples { blank_standing, fleet_of, overlapping }

const rough = Faults { lost: 25, repeated: 25, delayed: 10, max_delay: 300 }

fn stormy(coordinators: ClusterSize) -> Scenario {
  Scenario {
    coordinators,
    reboots: 3,
    faults: rough,
    crashes: 20,
    splits: 10,
    settles_at: 1500,
    dead: u8((coordinators - 1) / 2),
  }
}

fn outage(machine: MachineId, start: Tick, end: Tick?) -> Outage { Outage { machine, start, end } }

fn ticks_of(outcome: Outcome, what: Happening) -> List<Int> {
  outcome.events.filter(event => event.what == what).map(event => Int(event.tick))
}

fn World.wait(edit self, ticks: Size) {
  for _ in 0..ticks {
    @step() catch e { panic("{e.detail}") }
  }
}

fn World.ids_where(self, is_wanted: fn(Node) -> Bool) -> List<NodeId> {
  ids: List<NodeId> = List.filled_by(@nodes.size, id => id)
  ids.filter(id => is_wanted(@nodes[id]))
}

fn World.crashed(self) -> List<NodeId> { @ids_where(node => not node.is_running) }

// Each machine says which of three services it runs, and each service how many it can spare.
type Layout = List<[Bool; 3]> where 1 <= it.size <= 6
type Spare = Int where 0 <= it <= 2
type SmallCluster = u8 where 1 <= it <= 5

// Any fleet and any weather.
data Setup { layout: Layout, spares: [Spare; 3], coordinators: SmallCluster, faults: Faults }

fn Setup.fleet(self) -> Frozen<Fleet> {
  var text = ""
  for id, spare in @spares {
    text += "service s{id} {max(@layout.count(runs => runs[id]) - spare, 0)}\n"
  }

  for id, runs in @layout {
    text += "machine m{id} {[0, 1, 2].filter(s => runs[s]).map(s => "s{s}").join(" ")}\n"
  }

  fleet_of(text)
}

fn Setup.scenario(self) -> Scenario {
  Scenario { ..stormy(@coordinators), reboots: 2, faults: @faults, settles_at: 600 }
}

// Whether one of the machine's services has no copy to spare, once the `lost` machines are gone.
fn Setup.is_needed(self, id: MachineId, lost: [MachineId] = []) -> Bool {
  [0, 1, 2].any(
    service => @layout[id][service] and lost.count(it => @layout[it][service]) >= @spares[service]
  )
}

type OutageRate = Int where 0 <= it <= 50
type Start = Int where 0 <= it <= 800

// Whom a drawn outage or cancel strikes, and when.
data Target { index: u8, tick: Start }

fn Target.machine_in(self, fleet: Fleet) -> MachineId { Int(@index) % fleet.hosts.size }

// Checks from the events alone that failed machines do nothing, and that each approval left the
// minimum on machines that were neither cleared nor in an outage that the log had.
fn expect_no_harm(fleet: Fleet, events: [Event]) {
  ids: List<MachineId> = List.filled_by(fleet.hosts.size, id => id)
  var changes = List.filled(ids.size, 0), cleared = Set<MachineId>(), logged = Set<MachineId>()
  for event in events {
    match event.what {
      :asked(id) | :went_down(id) => expect changes[id] % 2 == 0
      :came_back(id) => expect changes[id] % 2 == 0 and cleared.swap_remove(id)
      :failed(id) | :repaired(id) => {
        changes[id] += 1
        logged.swap_remove(id)
      }
      :committed(log.Entry { decision: :mark(change), .. }) => if change.number
            == changes[change.machine]
          and change.number % 2 == 1 {
        logged.add(change.machine)
      }
      :committed(log.Entry { decision: :approve(id), .. }) => {
        expect not logged.has(id)
        cleared.add(id)
        up = ids.filter(other => not cleared.has(other) and not logged.has(other))
        for service in fleet.hosts[id].services {
          copies = up.count(other => fleet.hosts[other].services.has(service))
          expect copies >= fleet.services[service].minimum
        }
      }
      else => {}
    }
  }
}

// The real coordinators break no rule, so the helpers below forge messages that make them.

// Every machine has asked, and the network has lost all that was ever sent, and will for a while.
fn silent_world() -> World {
  scenario = Scenario { coordinators: 3, reboots: 1, faults: Faults { lost: 100 }, settles_at: 500 }
  var world = World(fleet_of(overlapping), scenario, 1)
  world.wait(max_idle_time)
  world
}

fn World.forge(edit self, to: NodeId, term: Size, message: replica.Message) {
  _ = @nodes[to].receive(@now, replica.Packet { from: (to + 1) % @nodes.size, to, term, message })
}

// Gives these coordinators a log from term 100, and says that its first entries are committed.
fn World.dictate(edit self, ids: [NodeId], decisions: [log.Decision], committed: Size) {
  entries = decisions.map(decision => log.Entry { term: 100, decision })
  previous = replica.LogEnd { term: 0, size: 0 }
  for id in ids {
    @forge(id, 100, :append(replica.Append { previous, entries, committed }))
  }
}

// The coordinator will take office in this term at the next tick, with a vote that nobody gave.
fn World.rig_election(edit self, id: NodeId, term: Size) {
  @forge(id, term - 1, :vote)
  @leading[id] = false
  _ = @nodes[id].tick(@now + 1000)
  @forge(id, term, :vote)
}

// The run ends with this violation, without finishing another tick.
fn World.expect_caught(edit self, rule: rules.Rule, detail: Str) {
  now = @now
  outcome = @play_out()
  expect outcome.ending == :violated(Violation { rule, detail }) and outcome.ticks == now
}

test "every machine has all its reboots on a rough network" (seed: u32) {
  scenario = Scenario { coordinators: 3, reboots: 2, faults: rough, settles_at: 1000 }
  outcome = run(fleet_of(overlapping), scenario, seed)
  expect outcome.ending == :finished and outcome.reboots() == 8 and outcome.lowest == [2, 1]
}

test "nothing happens until a network that loses everything settles" (seed: u32) {
  scenario = Scenario { coordinators: 3, reboots: 1, faults: Faults { lost: 100 }, settles_at: 500 }
  outcome = run(fleet_of(overlapping), scenario, seed)
  expect outcome.ending == :finished and outcome.reboots() == 4
  expect outcome.events.all(event => event.tick >= 500 or event.what is :asked(_))
}

test "a machine that can never be spared waits, and holds up no other" (seed: u32) {
  fleet = fleet_of("service dns 1\nservice web 1\nmachine a dns web\nmachine b web\nmachine c web")
  outcome = run(fleet, Scenario { coordinators: 3, reboots: 2 }, seed)
  expect outcome.ending == :finished
  expect outcome.machines.map(each => each.finished) == [0, 2, 2]
  expect outcome.machines[0]
    == Standing { ..blank_standing, finished: 0, phase: :asking, blocker: 0 }
}

test "a seed repeats its run" {
  scenario = Scenario { coordinators: 3, reboots: 1, faults: rough, settles_at: 1000 }
  expect run(fleet_of(overlapping), scenario, 1) == run(fleet_of(overlapping), scenario, 1)
  expect run(fleet_of(overlapping), scenario, 1) != run(fleet_of(overlapping), scenario, 2)
}

// When mail arrives, when a lone node stands for election, and when each machine first asks.
fn timings(seed: Int) -> [List<Int>; 3] {
  var world = World(fleet_of(overlapping), stormy(3), seed)
  var arrivals = List<Int>(), elections = List<Int>()
  for now in 0..500 {
    world.network.send(now, :report(0, :wants(machine.Reboot { machine: 0, number: 1 })))
    if not world.network.deliver(now).is_empty() { arrivals.push(now) }
    if not world.nodes[0].tick(now).is_empty() { elections.push(now) }
  }

  [arrivals, elections, world.machines.map(timed => Int(timed.due))]
}

test "the network, the coordinators and the machines each follow the seed" {
  part = each(0..3)
  expect timings(1)[part] != timings(2)[part]
}

test "a machine that never comes back blocks just those that need its copies" (seed: u32) {
  outcome = run(fleet_of(overlapping), Scenario { ..stormy(3), broken: [0] }, seed)
  expect outcome.ending == :finished and outcome.lowest[0] == 2
  expect outcome.machines[0].phase == :rebooting and outcome.machines[3].finished == 3
  expect outcome.machines[1].finished == 3 or outcome.machines[1].blocker == 0
}

test "in any fleet and any weather, just the machines that can be spared reboot" (
  setup: Setup,
  crashes: PerThousand,
  splits: PerThousand,
  seed: u32,
) {
  scenario = Scenario { ..setup.scenario(), crashes, splits }
  outcome = run(setup.fleet(), scenario, seed)
  expect outcome.ending == :finished
  for id in 0..setup.layout.size {
    expect outcome.machines[id].finished == if setup.is_needed(id) { 0 } else { 2 }
  }
}

test "a cluster with no faults keeps its leader" (seed: u32) {
  var world = World(fleet_of(overlapping), Scenario { coordinators: 5, reboots: 0 }, seed)
  world.wait(500)
  elections = world.outcome(:finished).elections()
  world.wait(1000)
  expect elections.size > 0 and world.outcome(:finished).elections() == elections
}
