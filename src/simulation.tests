import ./log
import ./outcome { Holdup }
import ./rules
import ./samples { failure, fleet_of, overlapping, repair }

const rough = Faults { lost: 25, repeated: 25, delayed: 10, max_delay: 300 }

test "every machine has all its reboots on a rough network" (seed: u32) {
  scenario = Scenario { coordinators: 3, reboots: 2, faults: rough, settles_at: 1000 }
  outcome = run(fleet_of(overlapping), scenario, seed)
  expect outcome.ending == :finished and outcome.reboots() == 8 and outcome.lowest == [2, 1]
}

test "nothing happens until a network that loses everything settles" (seed: u32) {
  scenario = Scenario { coordinators: 3, reboots: 1, faults: Faults { lost: 100 }, settles_at: 500 }
  outcome = run(fleet_of(overlapping), scenario, seed)
  expect outcome.ending == :finished and outcome.reboots() == 4
  expect outcome.events.all(event => event.tick >= 500 or event.what is :asked(_))
}

test "a machine that can never be spared waits, and holds up no other" (seed: u32) {
  fleet = fleet_of("service dns 1\nservice web 1\nmachine a dns web\nmachine b web\nmachine c web")
  outcome = run(fleet, Scenario { coordinators: 3, reboots: 2 }, seed)
  expect outcome.ending == :finished
  expect outcome.machines.map(each => each.finished) == [0, 2, 2]
  expect outcome.machines[0] == Standing { finished: 0, phase: :asking, blocker: 0 }
}

test "a seed repeats its run" {
  scenario = Scenario { coordinators: 3, reboots: 1, faults: rough, settles_at: 1000 }
  expect run(fleet_of(overlapping), scenario, 1) == run(fleet_of(overlapping), scenario, 1)
  expect run(fleet_of(overlapping), scenario, 1) != run(fleet_of(overlapping), scenario, 2)
}

// When mail arrives, when a lone node stands for election, and when each machine first asks.
fn timings(seed: Int) -> [List<Int>; 3] {
  var world = World(fleet_of(overlapping), stormy(3), seed)
  var arrivals = List<Int>(), elections = List<Int>()
  for now in 0..500 {
    world.network.send(now, :report(0, :wants(machine.Reboot { machine: 0, number: 1 })))
    if not world.network.deliver(now).is_empty() { arrivals.push(now) }
    if not world.nodes[0].tick(now).is_empty() { elections.push(now) }
  }

  [arrivals, elections, world.machines.map(timed => Int(timed.due))]
}

test "the network, the coordinators and the machines each follow the seed" {
  part = each(0..3)
  expect timings(1)[part] != timings(2)[part]
}

fn stormy(coordinators: ClusterSize) -> Scenario {
  Scenario {
    coordinators,
    reboots: 3,
    faults: rough,
    crashes: 20,
    splits: 10,
    settles_at: 1500,
    dead: u8((coordinators - 1) / 2),
  }
}

test "a bare majority finishes the job after crashes and splits" (seed: u32) {
  outcome = run(fleet_of(overlapping), stormy(each(1, 2, 3, 4, 5)), seed)
  expect outcome.ending == :finished and outcome.reboots() == 12
}

test "the trouble reaches leaders that have approvals in flight" {
  var handovers = 0, splits = 0
  for seed in 0..10 {
    outcome = run(fleet_of(overlapping), stormy(5), seed)
    handovers += outcome.elections().count(election => election.in_flight > 0)
    splits += outcome.events.count(event => event.what is :split(_))
  }

  expect handovers >= 20 and splits >= 20
}

test "a machine that never comes back blocks just those that need its copies" (seed: u32) {
  outcome = run(fleet_of(overlapping), Scenario { ..stormy(3), broken: [0] }, seed)
  expect outcome.ending == :finished and outcome.lowest[0] == 2
  expect outcome.machines[0].phase == :rebooting and outcome.machines[3].finished == 3
  expect outcome.machines[1].finished == 3 or outcome.machines[1].blocker == 0
}

// Each machine says which of three services it runs, and each service how many it can spare.
type Layout = List<[Bool; 3]> where 1 <= it.size <= 6
type Spare = Int where 0 <= it <= 2
type SmallCluster = u8 where 1 <= it <= 5

// Any fleet and any weather.
data Setup { layout: Layout, spares: [Spare; 3], coordinators: SmallCluster, faults: Faults }

fn Setup.fleet(self) -> Frozen<Fleet> {
  var text = ""
  for id, spare in @spares {
    text += "service s{id} {max(@layout.count(runs => runs[id]) - spare, 0)}\n"
  }

  for id, runs in @layout {
    text += "machine m{id} {[0, 1, 2].filter(s => runs[s]).map(s => "s{s}").join(" ")}\n"
  }

  fleet_of(text)
}

fn Setup.scenario(self) -> Scenario {
  Scenario { ..stormy(@coordinators), reboots: 2, faults: @faults, settles_at: 600 }
}

// Whether one of the machine's services has no copy to spare, once the `lost` machines are gone.
fn Setup.is_needed(self, id: MachineId, lost: [MachineId] = []) -> Bool {
  [0, 1, 2].any(
    service => @layout[id][service] and lost.count(it => @layout[it][service]) >= @spares[service]
  )
}

test "in any fleet and any weather, just the machines that can be spared reboot" (
  setup: Setup,
  crashes: PerThousand,
  splits: PerThousand,
  seed: u32,
) {
  scenario = Scenario { ..setup.scenario(), crashes, splits }
  outcome = run(setup.fleet(), scenario, seed)
  expect outcome.ending == :finished
  for id in 0..setup.layout.size {
    expect outcome.machines[id].finished == if setup.is_needed(id) { 0 } else { 2 }
  }
}

// The real coordinators break no rule, so the tests below forge messages that make them. Each shows
// that the simulation takes what happened to an audit, and that the run's outcome tells of it.

// Every machine has asked, and the network has lost all that was ever sent, and will for a while.
fn silent_world() -> World {
  scenario = Scenario { coordinators: 3, reboots: 1, faults: Faults { lost: 100 }, settles_at: 500 }
  var world = World(fleet_of(overlapping), scenario, 1)
  world.wait(max_idle_time)
  world
}

fn World.wait(edit self, ticks: Size) {
  for _ in 0..ticks {
    @step() catch e { panic("{e.detail}") }
  }
}

fn World.forge(edit self, to: NodeId, term: Size, message: replica.Message) {
  _ = @nodes[to].receive(@now, replica.Packet { from: (to + 1) % @nodes.size, to, term, message })
}

// Gives these coordinators a log from term 100, and says that its first entries are committed.
fn World.dictate(edit self, ids: [NodeId], decisions: [log.Decision], committed: Size) {
  entries = decisions.map(decision => log.Entry { term: 100, decision })
  previous = replica.LogEnd { term: 0, size: 0 }
  for id in ids {
    @forge(id, 100, :append(replica.Append { previous, entries, committed }))
  }
}

// The coordinator will take office in this term at the next tick, with a vote that nobody gave.
fn World.rig_election(edit self, id: NodeId, term: Size) {
  @forge(id, term - 1, :vote)
  @leading[id] = false
  _ = @nodes[id].tick(@now + 1000)
  @forge(id, term, :vote)
}

// The run ends with this violation, without finishing another tick.
fn World.expect_caught(edit self, rule: rules.Rule, detail: Str) {
  now = @now
  outcome = @play_out()
  expect outcome.ending == :violated(Violation { rule, detail }) and outcome.ticks == now
}

test "an approval that takes a service below its minimum is caught" {
  var world = silent_world()
  world.dictate([0, 1], [:approve(0), :approve(2)], 2)
  world.expect_caught(:minimum, "clearing m2 left web with 1 healthy")
}

test "a machine that goes down without a committed approval is caught" {
  var world = silent_world()
  world.dictate([0, 1, 2], [:approve(0)], 0)
  expect world.deliver(:answer(:go_ahead(machine.Reboot {
    machine: 0,
    number: 1,
  }))) fails Violation { rule: :downtime, detail: "m0 rebooted without a committed approval" }
}

test "a machine that stops reporting before its recovery is committed is caught" {
  var world = silent_world()
  reboot = machine.Reboot { machine: 0, number: 1 }
  world.dictate([0, 1], [:approve(0)], 1)
  world.wait(1)
  world.deliver(:answer(:go_ahead(reboot)))
  world.wait(max_reboot_time + 1)
  expect world.deliver(:answer(:noted(reboot))) fails Violation {
    rule: :agreement,
    detail: "m0 stopped reporting before its recovery was committed",
  }
}

test "at any point in a run, an answer is caught unless its decision is committed" (seed: u32) {
  var world = World(fleet_of(overlapping), stormy(3), seed)
  for _ in 0..100 {
    world.wait(10)
    for report in world.machines.filter_map(timed => timed.machine.report()) {
      (reboot, decision, answer) = match report {
        :wants(it) => (it, log.Decision.approve(it.machine), machine.Answer.go_ahead(it))
        :healthy_after(it) => (it, log.Decision.recover(it.machine), machine.Answer.noted(it))
        :takes_back(_) => panic("nobody is told to cancel")
        :observed(_) => panic("only the monitor reports outages")
      }

      var forged = copy world
      if world.log_audit.chosen.count(entry => entry.decision == decision) >= reboot.number {
        expect forged.deliver(:answer(answer)) succeeds
      } else {
        expect forged.deliver(:answer(answer)) fails Violation { .. }
      }
    }
  }
}

test "a recovery that comes before the machine is back is caught" {
  var world = silent_world()
  world.dictate([0, 1], [:approve(0), :recover(0)], 2)
  world.expect_caught(:downtime, "m0 was logged as healthy before it said so")
}

test "an entry that's committed on a minority of disks is caught" {
  var world = silent_world()
  world.dictate([0, 1, 2], [:take_office], 1)
  world.wait(1)
  world.dictate([each(0, 1, 2)], [:take_office, :enqueue(0)], 2)
  world.expect_caught(:agreement, "entry 2 is committed, but only 1 of 3 have it")
}

test "two different decisions at one place in the log are caught" {
  var world = silent_world()
  world.dictate([0, 1], [:enqueue(0)], 1)
  world.dictate([2], [:enqueue(1)], 1)
  world.expect_caught(:agreement, "two different decisions were committed as entry 1")
}

test "disks that lose a committed entry are caught by the end of the run" {
  var world = silent_world()
  expect world.play_out().ending == :finished
  for id in [0, 1] {
    world.nodes[id] = Node(fleet_of(overlapping), id, 3, random.new(id))
  }

  world.expect_caught(:agreement, "entry 1 is committed, but only 1 of 3 have it")
}

test "two leaders in one term are caught" {
  var world = silent_world()
  world.rig_election(0, 101)
  world.rig_election(2, 101)
  world.expect_caught(:agreement, "term 101 had two leaders")
}

test "a new leader that lacks a committed entry is caught" {
  var world = silent_world()
  world.dictate([0, 1], [:enqueue(0)], 1)
  world.rig_election(2, 101)
  world.expect_caught(:agreement, "the leader of term 101 lacks a committed entry")
}

test "a new leader that doesn't count a cleared machine as down is caught" {
  var world = silent_world()
  world.dictate([0, 1], [:approve(0), :recover(0)], 1)
  world.rig_election(1, 101)
  world.expect_caught(:handover, "a new leader doesn't count m0 as down")
}

test "an approval that a leader makes as it takes office isn't one that it inherited" {
  var world = silent_world()
  world.dictate([0, 1], [:enqueue(0), :approve(0), :enqueue(3)], 2)
  world.rig_election(1, 101)
  world.wait(1)
  expect world.nodes[1].coordinator.replica.disk.log.last()?.decision == :approve(3)
  expect world.outcome(:finished).elections() == [Election { leader: 1, term: 101, in_flight: 1 }]
}

// How many of each machine's three entries, from its request to its recovery, a log has.
type Logged = Int where 0 <= it <= 3

test "a leader inherits just the approvals that its log had open before it took office" (
  logged: [Logged; 4],
) {
  var decisions = List<log.Decision>()
  for id, count in logged {
    decisions.extend([log.Decision.enqueue(id), :approve(id), :recover(id)][..count])
  }

  var world = silent_world()
  world.dictate([1], decisions, 0)
  world.rig_election(1, 101)
  world.wait(1)
  in_flight = logged.count(count => count == 2)
  expect world.outcome(:finished).elections() == [Election { leader: 1, term: 101, in_flight }]
}

test "approving a machine again doesn't hide that a new leader had lost count of it" {
  var world = silent_world()
  world.dictate([0, 1], [:approve(0), :recover(0), :enqueue(0)], 1)
  world.rig_election(1, 101)
  world.expect_caught(:handover, "a new leader doesn't count m0 as down")
}

test "a leader that late votes elect in an outdated term needn't know what came after" {
  var world = silent_world()
  world.dictate([0, 1], [:approve(0)], 1)
  world.rig_election(2, 99)
  expect world.step() succeeds
  expect world.nodes[2].is_leader()
}

// The tests below look at the coordinators and the network, and not just at what the run reports.

fn World.ids_where(self, is_wanted: fn(Node) -> Bool) -> List<NodeId> {
  ids: List<NodeId> = List.filled_by(@nodes.size, id => id)
  ids.filter(id => is_wanted(@nodes[id]))
}

test "the dead include the leader, and stay down while the rest finish" (seed: u32) {
  scenario = Scenario { coordinators: 5, reboots: 3, settles_at: 200, dead: each(1, 2) }
  var world = World(fleet_of(overlapping), scenario, seed)
  world.wait(200)
  leaders = world.ids_where(node => node.is_leader())
  world.wait(1)
  dead = world.crashed()
  expect dead.size == scenario.dead and (leaders.is_empty() or dead.any(id => leaders.has(id)))

  remains = dead.map(id => world.nodes[id].coordinator)
  outcome = world.play_out()
  expect outcome.ending == :finished and outcome.reboots() == 12
  expect world.crashed() == dead
  expect dead.map(id => world.nodes[id].coordinator) == remains
}

test "the leaders, crashes and splits that a run reports are just those that happen" (seed: u32) {
  scenario = stormy(5)
  var world = World(fleet_of(overlapping), scenario, seed)
  var leaders = List<NodeId>(), crashed = List<NodeId>(), cut_off = List<NodeId>(), seen = 0
  for _ in 0..=scenario.settles_at {
    world.wait(1)
    for event in world.events[seen..] {
      match event.what {
        :elected(election) => leaders.push(election.leader)
        :deposed(id) => {
          expect leaders.has(id)
          leaders.retain(other => other != id)
        }
        :crashed(id) => {
          leaders.retain(other => other != id)
          crashed.push(id)
        }
        :restarted(id) => crashed.retain(other => other != id)
        :split(ids) => {
          expect 1 <= ids.size <= 2
          cut_off = ids
        }
        :healed => cut_off = []
        else => {}
      }
    }

    seen = world.events.size
    expect world.crashed() == crashed.sorted()
    expect world.ids_where(node => node.is_leader()) == leaders.sorted()
    expect world.network.cut_off == cut_off
  }

  expect crashed.size == scenario.dead and cut_off == []
}

test "crashes and splits come at their own rates, and end by themselves" {
  (crashes, splits) = each((4, 0), (0, 4))
  scenario = Scenario { coordinators: 5, reboots: 1000, crashes, splits, settles_at: 20_000 }
  var world = World(fleet_of(overlapping), scenario, 1)
  world.wait(20_000)

  // Of about 80, some find their coordinator already down or the network already split.
  crashed = world.events.count(event => event.what is :crashed(_))
  split = world.events.count(event => event.what is :split(_))
  expect 10 * crashes <= crashed <= 25 * crashes and 10 * splits <= split <= 25 * splits
  expect world.events.count(event => event.what is :restarted(_)) >= crashed - 5
  expect world.events.count(event => event.what == :healed) >= split - 1
}

test "a crash that waits strikes a leader whose approval isn't committed yet" (seed: u32) {
  scenario = Scenario { coordinators: 3, reboots: 1000, settles_at: 100_000 }
  var world = World(fleet_of(overlapping), scenario, seed)
  world.trouble.is_ambush_set = true
  while world.nodes.all(node => node.is_running) and world.now < 10_000 { world.wait(1) }

  [victim] = world.crashed() else panic("one crash was due")
  in_flight = world.nodes[victim].coordinator.replica.disk.log[world.log_audit.chosen.size..]
  expect in_flight.any(entry => entry.decision is :approve(_))
  expect not world.trouble.is_ambush_set
}

// The leaders that have an approval beyond what the audit has seen committed.
fn World.approvers(self) -> List<NodeId> {
  @ids_where(node => {
    entries = node.coordinator.replica.disk.log
    node.is_leader() and entries[@log_audit.chosen.size..].any(it => it.decision is :approve(_))
  })
}

fn World.crashed(self) -> List<NodeId> { @ids_where(node => not node.is_running) }

// In each seed just one crash comes due, at a moment when it can't find such a leader at once.
test "half of the crashes wait for a leader with an uncommitted approval" {
  scenario = Scenario { coordinators: 3, reboots: 1000, settles_at: 100_000 }
  var waited = 0
  for seed in 0..1000 {
    var world = World(fleet_of(overlapping), scenario, seed)
    world.wait(seed % 200)
    while not world.approvers().is_empty() { world.wait(1) }
    world.scenario.crashes = 1000
    world.wait(1)
    world.scenario.crashes = 0
    if not world.crashed().is_empty() { continue }

    waited += 1
    var targets = List<NodeId>()
    while world.crashed().is_empty() and world.now < 10_000 {
      targets = world.approvers()
      world.wait(1)
    }

    expect world.crashed() is [victim] and targets.has(victim)
  }

  // That's three standard deviations on either side of 500.
  expect 452 <= waited <= 548
}

test "crashes strike every coordinator, even when nobody is approving" {
  scenario = Scenario { coordinators: 5, reboots: 0, crashes: 100, settles_at: 2000 }
  var world = World(fleet_of(overlapping), scenario, 1)
  world.wait(2000)
  for id in 0..5 { expect world.events.any(event => event.what == :crashed(id)) }
}

test "a cluster with no faults keeps its leader" (seed: u32) {
  var world = World(fleet_of(overlapping), Scenario { coordinators: 5, reboots: 0 }, seed)
  world.wait(500)
  elections = world.outcome(:finished).elections()
  world.wait(1000)
  expect elections.size > 0 and world.outcome(:finished).elections() == elections
}

// The tests below are about machines that fail by themselves.

fn outage(machine: MachineId, start: Tick, end: Tick?) -> Outage { Outage { machine, start, end } }

// A run with no other faults.
fn run_with(planned_outages: [Outage], reboots: u32, seed: Int) -> Outcome {
  run(fleet_of(overlapping), Scenario { coordinators: 3, reboots, planned_outages }, seed)
}

fn ticks_of(outcome: Outcome, what: Happening) -> List<Int> {
  outcome.events.filter(event => event.what == what).map(event => Int(event.tick))
}

test "a machine that fails for good is left over, with those that need its copies" (seed: u32) {
  outcome = run_with([outage(0, 0, none)], 2, seed)
  expect outcome.ending == :finished and ticks_of(outcome, :asked(0)) == []
  expect outcome.machines.map(machine => machine.holdup())
    == [Holdup.never_back, :waiting_for(0), :waiting_for(0), none]
}

test "a run waits for a repair however long that takes, and then finishes the job" (seed: u32) {
  outcome = run_with([outage(1, 100, 20_000)], 2, seed)
  expect outcome.ending == :finished and outcome.reboots() == 8
  expect ticks_of(outcome, :failed(1)) == [100] and ticks_of(outcome, :repaired(1)) == [20_000]
}

test "with no reboots left, a run goes on just until its marks are right" (seed: u32) {
  end = each(none, Tick(3000))
  plain = run_with([], 1, seed)

  // This one is long done. The last to reboot would miss its answer, and have to ask for it again.
  id = [0, 1, 2].min_by(id => ticks_of(plain, :came_back(id))) else panic("there are three")
  expect run_with([outage(id, plain.ticks, end)], 1, seed) == plain

  outcome = run_with([outage(id, plain.ticks - 1, end)], 1, seed)
  expect outcome.ending == :finished
  expect outcome.machines[id].holdup() == if end is none { Holdup.never_back } else { none }
  expect outcome.events.last() is some(last)
    and last.what is :committed(log.Entry { decision: :mark(change), .. })
    and change.is_failure() == (end is none)
    and outcome.ticks == last.tick + 1
}

test "a reboot stands still during an outage" (seed: u32) {
  plain = run_with([], 1, seed)
  (down, back) = (ticks_of(plain, :went_down(3))[0], ticks_of(plain, :came_back(3))[0])
  start = each(down + 1, back)
  expect ticks_of(run_with([outage(3, start, start + 77)], 1, seed), :came_back(3)) == [back + 77]
}

test "a repair doesn't cure a broken machine" (seed: u32) {
  scenario = Scenario { ..stormy(3), broken: [0], planned_outages: [outage(0, 100, 5000)] }
  outcome = run(fleet_of(overlapping), scenario, seed)
  expect outcome.ending == :finished and outcome.machines[0].finished == 0
  expect outcome.machines[0].holdup() == :never_back and not outcome.machines[0].is_failed
}

type EarlyTick = Int where 0 <= it <= 12
type ShortTime = Int where 1 <= it <= 4
data ShortOutage { is_first_machine: Bool, start: EarlyTick, length: ShortTime? }

test "a machine is failed just while an outage covers it, and those that touch count as one" (
  drawn: List<ShortOutage>,
) {
  planned = drawn.map(
    it => outage(Int(it.is_first_machine), it.start, it.length.map(length => it.start + length))
  )
  outcome = run_with(planned, 1, 1)
  expect outcome.ending == :finished
  for id in [0, 1] {
    var starts = List<Int>(), ends = List<Int>(), was_failed = false
    for now in 0..20 {
      is_failed = planned.any(it => it.machine == id and it.start <= now < (it.end else 20))
      if is_failed and not was_failed { starts.push(now) }
      if was_failed and not is_failed { ends.push(now) }
      was_failed = is_failed
    }

    expect ticks_of(outcome, :failed(id)) == starts and ticks_of(outcome, :repaired(id)) == ends
  }
}

test "no repair is due if the outage runs into one that's for good" {
  expect run_with([outage(0, 10, 9000), outage(0, 9000, none)], 1, 1)
    == run_with([outage(0, 10, none)], 1, 1)
}

test "an outage that begins as another machine's ends doesn't overlap it" {
  expect run_with([outage(2, 400, 500), outage(0, 0, 400)], 1, 1).lowest[0] == 2
}

// A run's outages that have ended, from its events.
fn outages_in(outcome: Outcome, machine: MachineId) -> List<(Int, Int)> {
  starts = ticks_of(outcome, :failed(machine))
  ends = ticks_of(outcome, :repaired(machine))
  expect starts.size == ends.size
  List.filled_by(starts.size, at => (starts[at], ends[at]))
}

test "random outages come at their rate until things settle, and last 50 to 400 ticks" {
  fleet = fleet_of(List.filled_by(50, id => "machine m{id}\n").join(""))
  scenario = Scenario { coordinators: 1, reboots: 1, outages: 100, settles_at: 50_000 }
  outcome = run(fleet, scenario, 1)
  all = List.filled_by(50, id => outages_in(outcome, id)).flat_map(spans => spans)
  lengths = all.map(((start, end)) => end - start)
  expect outcome.ending == :finished and lengths.min() == 50 and lengths.max() == 400
  expect all.all(((start, _)) => start < 50_000) and all.any(((_, end)) => end > 50_000)

  // That's three standard deviations on either side of 5,000, and of 100 for each machine.
  expect 4800 <= all.size <= 5200
  for id in 0..50 { expect 70 <= outages_in(outcome, id).size <= 130 }
}

test "random outages never overlap or touch, and join the planned ones that they meet" (seed: u32) {
  planned_outages = [outage(0, 30, 600)]
  scenario = Scenario {
    coordinators: 1,
    reboots: 1,
    planned_outages,
    outages: 1000,
    settles_at: 900,
  }

  outcome = run(fleet_of(overlapping), scenario, seed)
  expect outcome.ending == :finished and outcome.reboots() == 4
  expect outages_in(outcome, 0)[0] is (0..=3, 600)
  for id in 0..4 {
    spans = outages_in(outcome, id)
    for at in 1..spans.size { expect spans[at - 1].1 < spans[at].0 < 900 }
  }
}

test "a run goes just as it would without outages until the first one begins" (seed: u32) {
  plain = run(fleet_of(overlapping), stormy(3), seed)
  planned_outages = [outage(1, each(1200, 1_000_000), none)]
  scenario = Scenario { ..stormy(3), outages: 1, planned_outages }
  outcome = run(fleet_of(overlapping), scenario, seed)
  if outcome.events.find_where(event => event.what is :failed(_)) is some(first) {
    start = outcome.events[first].tick
    expect outcome.events.filter(it => it.tick < start)
      == plain.events.filter(it => it.tick < start)
    expect outcome.events[..first] == plain.events[..first]
  } else {
    expect outcome == plain
  }
}

type OutageRate = Int where 0 <= it <= 50
type Start = Int where 0 <= it <= 800

// Whom a drawn outage or cancel strikes, and when.
data Target { index: u8, tick: Start }

fn Target.machine_in(self, fleet: Fleet) -> MachineId { Int(@index) % fleet.hosts.size }

// Checks from the events alone that failed machines do nothing, and that each approval left the
// minimum on machines that were neither cleared nor in an outage that the log had.
fn expect_no_harm(fleet: Fleet, events: [Event]) {
  ids: List<MachineId> = List.filled_by(fleet.hosts.size, id => id)
  var changes = List.filled(ids.size, 0), cleared = Set<MachineId>(), logged = Set<MachineId>()
  for event in events {
    match event.what {
      :asked(id) | :went_down(id) => expect changes[id] % 2 == 0
      :came_back(id) => expect changes[id] % 2 == 0 and cleared.swap_remove(id)
      :failed(id) | :repaired(id) => {
        changes[id] += 1
        logged.swap_remove(id)
      }
      :committed(log.Entry { decision: :mark(change), .. }) => if change.number
            == changes[change.machine]
          and change.number % 2 == 1 {
        logged.add(change.machine)
      }
      :committed(log.Entry { decision: :approve(id), .. }) => {
        expect not logged.has(id)
        cleared.add(id)
        up = ids.filter(other => not cleared.has(other) and not logged.has(other))
        for service in fleet.hosts[id].services {
          copies = up.count(other => fleet.hosts[other].services.has(service))
          expect copies >= fleet.services[service].minimum
        }
      }
      else => {}
    }
  }
}

type Losses = List<Target> where it.size <= 2

test "with outages in any fleet and any weather, just the reboots that are safe happen" (
  setup: Setup,
  outages: OutageRate,
  losses: Losses,
  seed: u32,
) {
  fleet = setup.fleet()
  planned_outages = losses.map(loss => outage(loss.machine_in(fleet), loss.tick, none))
  scenario = Scenario { ..setup.scenario(), outages, planned_outages }
  outcome = run(fleet, scenario, seed)
  expect outcome.ending == :finished
  expect_no_harm(fleet, outcome.events)

  ids: List<MachineId> = List.filled_by(setup.layout.size, id => id)
  lost = ids.filter(id => outcome.machines[id].is_failed)
  for id in 0..setup.layout.size {
    expect lost.has(id) or setup.is_needed(id, lost) or outcome.machines[id].finished == 2

    // A loss begins early if a random outage runs into it, and the run may end before its own
    // start.
    start = planned_outages.filter(it => it.machine == id).map(it => it.start).min()
    if lost.has(id) {
      expect start is some(own)
        and ticks_of(outcome, :failed(id)).last() is some(began)
        and began <= own <= began + 400
    } else {
      expect start is none or (start is some(own) and own >= outcome.ticks)
    }
  }
}

test "an approval that ignores a logged outage is caught" {
  var world = silent_world()
  world.break_down(0, none)
  world.dictate([0, 1], [:mark(failure(0)), :approve(2)], 2)
  world.expect_caught(:minimum, "clearing m2 left web with 1 healthy")
}

test "a repair that's logged before it happens is caught" {
  var world = silent_world()
  world.break_down(0, none)
  world.dictate([0, 1], [:mark(failure(0)), :mark(repair(0))], 2)
  world.expect_caught(:downtime, "m0 was marked for a failure or a repair that hadn't happened")
}

test "a new leader that doesn't count a marked machine as failed is caught" {
  var world = silent_world()
  world.break_down(0, none)
  world.dictate([0, 1], [:mark(failure(0)), :mark(repair(0))], 1)
  world.rig_election(1, 101)
  world.expect_caught(:handover, "a new leader doesn't count m0 as failed")
}

test "a marked machine isn't an approval in flight" {
  var world = silent_world()
  world.break_down(0, none)
  world.dictate([0, 1], [:mark(failure(0))], 1)
  world.rig_election(1, 101)
  world.wait(1)
  expect world.outcome(:finished).elections() == [Election { leader: 1, term: 101, in_flight: 0 }]
}

test "a monitor that stops reporting before its mark is committed is caught" {
  var world = silent_world()
  world.break_down(0, none)
  expect world.deliver(:answer(:marked(failure(0)))) fails Violation { rule: :agreement, .. }
}

test "coordinators know of an outage only once the monitor's report gets through" {
  var world = silent_world()
  world.break_down(0, none)
  world.rig_election(1, 101)
  world.wait(100)
  expect world.nodes[1].is_leader() and world.nodes[1].coordinator.replica.disk.log.size == 1
  outcome = world.play_out()
  expect outcome.ending == :finished
  expect world.log_audit.chosen.count(entry => entry.decision == :mark(failure(0))) == 1
}

// The tests below are about machines whose reboots are called off.

fn cancel(machine: MachineId, tick: Tick) -> Cancel { Cancel { machine, tick } }

fn commits_of(outcome: Outcome, decision: log.Decision) -> List<Int> {
  outcome.events
    .filter(event => event.what is :committed(entry) and entry.decision == decision)
    .map(event => Int(event.tick))
}

// Machines 1 and 2 can never be spared.
const tight = "service dns 2\nmachine m0\nmachine m1 dns\nmachine m2 dns\nmachine m3"

// Machine 0 is failed until tick 20,000, which keeps the run going.
fn held_up(cancels: [Cancel], more_outages: [Outage] = []) -> Scenario {
  planned_outages = [outage(0, 0, 20_000)] + more_outages
  Scenario { coordinators: 3, reboots: 1, planned_outages, cancels }
}

test "a machine that has waited long is withdrawn at once, and the others go on" (seed: u32) {
  outcome = run(fleet_of(tight), held_up([cancel(1, 10_000)]), seed)
  expect outcome.ending == :finished
  expect commits_of(outcome, :withdraw(1)) is [10_001..=10_015]
  expect outcome.machines.map(machine => machine.finished) == [1, 0, 0, 1]
  expect outcome.machines.map(machine => machine.holdup())
    == [none, none, Holdup.waiting_for(0), none]
}

test "a failed machine takes its request back once it's repaired, and not before" (seed: u32) {
  end = each(none, Tick(5000))
  outcome = run(fleet_of(tight), held_up([cancel(1, 1000)], [outage(1, 1000, end)]), seed)
  expect outcome.ending == :finished
  expect outcome.events.filter(event => event.tick == 1000).map(event => event.what)
    == [Happening.failed(1), :told_to_cancel(1)]
  if end is none {
    expect commits_of(outcome, :withdraw(1)) == [] and outcome.machines[1].holdup() == :never_back
  } else {
    expect commits_of(outcome, :withdraw(1)) is [5001..=5015]
    expect outcome.machines[1].holdup() is none
  }
}

test "a machine that is told while it reboots finishes that reboot, and has no other" (seed: u32) {
  scenario = Scenario { coordinators: 3, reboots: 3 }
  plain = run(fleet_of(overlapping), scenario, seed)
  (down, back) = (ticks_of(plain, :went_down(3))[0], ticks_of(plain, :came_back(3))[0])
  cancels = [cancel(3, each(down + 1, back, back + 1))]
  outcome = run(fleet_of(overlapping), Scenario { ..scenario, cancels }, seed)
  expect outcome.ending == :finished and outcome.reboots() == 10
  expect ticks_of(outcome, :came_back(3)) == [back] and commits_of(outcome, :recover(3)).size == 1
  expect commits_of(outcome, :withdraw(3)) == []
}

test "only a machine's earliest cancel counts, and those at one tick go in the fleet's order" {
  cancels = [cancel(3, 9), cancel(2, 7), cancel(3, 7), cancel(0, 7), cancel(2, 7), cancel(0, 5)]
  outcome = run(fleet_of(overlapping), Scenario { coordinators: 3, reboots: 1, cancels }, 1)
  expect outcome.events.filter(event => event.what is :told_to_cancel(_)) == [
    Event { tick: 5, what: :told_to_cancel(0) },
    Event { tick: 7, what: :told_to_cancel(2) },
    Event { tick: 7, what: :told_to_cancel(3) },
  ]
}

test "a run doesn't wait for a cancel, but goes on while a request is taken back" (seed: u32) {
  scenario = Scenario { coordinators: 3, reboots: 5 }
  plain = run(fleet_of(tight), scenario, seed)
  too_late = Scenario { ..scenario, cancels: [cancel(1, plain.ticks)] }
  expect run(fleet_of(tight), too_late, seed) == plain

  in_time = Scenario { ..scenario, cancels: [cancel(1, plain.ticks - 1)] }
  outcome = run(fleet_of(tight), in_time, seed)
  expect outcome.ending == :finished and commits_of(outcome, :withdraw(1)).size == 1
  expect plain.machines[1].holdup() == :waiting_for(0) and outcome.machines[1].holdup() is none
}

fn untold(events: [Event]) -> List<Event> {
  events.filter(event => event.what is not :told_to_cancel(_))
}

test "a run goes just as it would without a cancel, until that changes what a machine does" (
  tick: Start,
  seed: u32,
) {
  scenario = Scenario { ..stormy(3), reboots: 2, outages: 3 }
  plain = run(fleet_of(overlapping), scenario, seed)
  outcome = run(fleet_of(overlapping), Scenario { ..scenario, cancels: [cancel(3, tick)] }, seed)
  asked = ticks_of(plain, :asked(3))
  is_waiting = asked.count(at => at < tick) > ticks_of(plain, :went_down(3)).count(at => at < tick)
  if is_waiting {
    expect outcome.events.filter(it => it.tick < tick) == plain.events.filter(it => it.tick < tick)
  } else if asked.first_where(at => at >= tick) is some(next) {
    end = min(next, outcome.ticks)
    expect untold(outcome.events).filter(it => it.tick < end)
      == plain.events.filter(it => it.tick < end)
  } else {
    expect untold(outcome.events) == plain.events and outcome.traffic == plain.traffic
  }
}

// Checks from the events alone that no machine asks once it's told, or is queued, cleared or
// rebooted once it's withdrawn. Returns the machines that were told.
fn expect_cancels_obeyed(events: [Event]) -> Set<MachineId> {
  var told = Set<MachineId>(), withdrawn = Set<MachineId>()
  for event in events {
    match event.what {
      :told_to_cancel(id) => expect told.add(id)
      :asked(id) => expect not told.has(id)
      :went_down(id) => expect not withdrawn.has(id)
      :committed(entry) => match entry.decision {
        :withdraw(id) => expect told.has(id) and withdrawn.add(id)
        :enqueue(id) | :approve(id) => expect not withdrawn.has(id)
        else => {}
      }
      else => {}
    }
  }

  told
}

type Cancels = List<Target> where it.size <= 6

test "with cancels in any fleet and any weather, the other machines have all their safe reboots" (
  setup: Setup,
  outages: OutageRate,
  drawn: Cancels,
  seed: u32,
) {
  fleet = setup.fleet()
  cancels = drawn.map(it => cancel(it.machine_in(fleet), it.tick))
  scenario = Scenario { ..setup.scenario(), outages, cancels }
  outcome = run(fleet, scenario, seed)
  expect outcome.ending == :finished
  expect_no_harm(fleet, outcome.events)

  told = expect_cancels_obeyed(outcome.events)
  for id in 0..setup.layout.size {
    expect told.has(id) == cancels.any(it => it.machine == id and it.tick < outcome.ticks)
    if told.has(id) {
      // Each of its requests ended in a reboot or a withdrawal.
      expect outcome.machines[id].holdup() is none
      expect ticks_of(outcome, :asked(id)).size
        == outcome.machines[id].finished + commits_of(outcome, :withdraw(id)).size
    } else {
      expect outcome.machines[id].finished == if setup.is_needed(id) { 0 } else { 2 }
    }
  }
}

test "coordinators know of a cancel only once the machine's report gets through" {
  var world = silent_world()
  world.tell_to_cancel(0)
  world.rig_election(1, 101)
  world.wait(100)
  expect world.nodes[1].is_leader() and world.nodes[1].coordinator.replica.disk.log.size == 1
  outcome = world.play_out()
  expect outcome.ending == :finished and commits_of(outcome, :withdraw(0)).size == 1
}

test "an approval after a withdrawal is caught" {
  var world = silent_world()
  world.tell_to_cancel(0)
  world.dictate([0, 1], [:withdraw(0), :approve(0)], 2)
  world.expect_caught(:agreement, "m0 was cleared after its withdrawal was committed")
}

test "a machine that stops waiting before its withdrawal is committed is caught" {
  var world = silent_world()
  world.tell_to_cancel(0)
  expect world.deliver(:answer(:withdrawn(0))) fails Violation { rule: :agreement, .. }
}
