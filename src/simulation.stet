// Runs coordinators and machines on the simulated network, a tick at a time, under audit.
part timers, trouble, outages, cancels, inspection, stall

import random { Rng }
import ./coordinator { Coordinator }
import ./fleet { Fleet, MachineId }
import ./fleet_audit { FleetAudit }
import ./log_audit { LogAudit }
import ./machine { Machine, Report }
import ./monitor { Monitor }
import ./network { Faults, Mail, Network, Tick }
import ./node { Node }
import ./outcome { Election, Ending, Event, Happening, Outcome, Standing }
import ./replica { NodeId, Packet }
import ./rules { Violation }

const max_cluster_size = 255

// Each source of chance has its own stream of the seed's random numbers, so that outages, for one,
// change nothing until the first one begins. To renumber a stream would change every seed's run.
const world_stream = 0  // for the machines' timers, crashes and splits
const network_stream = 1
const first_node_stream = 2
const outage_stream = first_node_stream + max_cluster_size

// The range rules out 0 too. `it != 0` is only there to give `--coordinators 0` its own message.
pub type ClusterSize = Int
  where it != 0, "must be at least 1", 1 <= it <= max_cluster_size, "must be from 1 to 255"

pub type PerThousand = Int where 0 <= it <= 1000

pub data Scenario {
  coordinators: ClusterSize,
  reboots: u32,                  // of each machine
  broken: List<MachineId> = [],  // these never come back from their first reboot
  planned_outages: List<Outage> = [],
  cancels: List<Cancel> = [],

  // Until things settle. The rates are for each 1,000 ticks.
  faults: Faults = Faults {},
  crashes: PerThousand = 0,
  splits: PerThousand = 0,
  outages: PerThousand = 0,

  settles_at: u32 = 0,
  dead: u8 = 0,  // how many coordinators are down for good from then on
} where 2 * dead < coordinators

// Whether the operator asked for outages, even if none begins.
pub fn Scenario.has_outages(self) -> Bool { @outages > 0 or not @planned_outages.is_empty() }

// The same fleet, scenario and seed always give the same run.
pub fn run(fleet: Frozen<Fleet>, scenario: Scenario, seed: Int) -> Outcome {
  // No machine is left over unnoticed. It has a holdup, or else it works, isn't waiting or
  // rebooting, and has had all its reboots or was told to cancel.
  claim if result.ending == :finished {
    every machine in result.machines {
      (machine.holdup() is none)
        == (not machine.is_failed
          and (machine.phase == :withdrawn
            or (machine.phase == :idle
              and (machine.finished >= scenario.reboots or machine.is_told))))
    }
  }

  var world = World(fleet, scenario, seed)
  world.play_out()
}

type World {
  scenario: Scenario,
  rng: Rng,
  network: Network,
  nodes: List<Node>,
  machines: List<TimedMachine>,
  is_broken: List<Bool>,  // for each machine
  monitor: Monitor = Monitor(),
  trouble: Trouble = Trouble {},
  outages: Outages,
  cancels: List<Cancel>,  // in the order of their ticks, and then of the fleet
  next_cancel: Size = 0,  // the first of those whose tick hasn't come
  now: Tick = 0,

  fleet_audit: FleetAudit,
  log_audit: LogAudit = LogAudit(),
  leading: List<Bool>,  // whether each node was a leader when it was last inspected
  stall: StallClock,
  events: List<Event> = [],
}

fn World.new(fleet: Frozen<Fleet>, scenario: Scenario, seed: Int) -> World {
  size = scenario.coordinators
  var rng = random.stream(seed, world_stream)
  machines = List.filled_by(fleet.hosts.size, id => TimedMachine {
    machine: Machine(id),
    due: rng.below(max_idle_time),
  })

  var is_broken = List.filled(machines.size, false)
  for id in scenario.broken { is_broken[id] = true }

  World {
    scenario,
    rng,
    network: Network(random.stream(seed, network_stream), scenario.faults),
    nodes: List.filled_by(
      size,
      id => Node(fleet, id, size, random.stream(seed, first_node_stream + id)),
    ),
    machines,
    is_broken,
    outages: Outages {
      rng: random.stream(seed, outage_stream),
      planned: scenario.planned_outages.sorted_by(outage => outage.start),
    },
    cancels: scenario.cancels.sorted_by(cancel => (cancel.tick, cancel.machine)),
    fleet_audit: FleetAudit(fleet),
    leading: List.filled(size, false),
    stall: StallClock { deadline: scenario.settles_at },
  }
}

// The outcome tells of the first rule that an audit finds broken.
fn World.play_out(edit self) -> Outcome {
  ending = @run_to_end() catch violation { Ending.violated(violation) }
  @outcome(ending)
}

fn World.run_to_end(edit self) -> Ending {
  loop {
    if @first_unfinished() is some(machine) {
      @check_for_stall(machine, "could go on")
    } else if @fleet_audit.first_mismarked() is some(machine) {
      @check_for_stall(machine, "could have its mark changed")
    } else if @outages.repairs.is_empty() {
      break
    }

    @step()
  }

  @check_stored(0)
  :finished
}

// A machine that has more to do, and could safely do it.
fn World.first_unfinished(self) -> MachineId? {
  @machines.find_where(timed => {
    id = timed.machine.id
    not timed.machine.is_failed() and match timed.machine.phase {
      :idle => timed.machine.finished < @scenario.reboots and not timed.machine.is_told
      :asking if timed.machine.is_told => true
      :asking => @fleet_audit.is_cleared(id) or @fleet_audit.blocker(id) is none
      :rebooting => not @is_broken[id]
      :reporting => true
      :withdrawn => false
    }
  })
}

fn World.step(edit self) {
  if @now < @scenario.settles_at { @make_trouble() }
  if @now == @scenario.settles_at { @settle() }
  if @scenario.has_outages() { @repair_and_break() }
  @deliver_cancels()
  for mail in @network.deliver(@now) { @deliver(mail) }
  for id in 0..@nodes.size {
    for mail in @nodes[id].tick(@now) { @network.send(@now, mail) }
    @inspect(id)
  }

  for id in 0..@machines.size {
    if @machines[id].due <= @now { @wake(id) }
  }

  // Until an outage begins, there's nothing to report, and a service under its minimum would have
  // ended the run.
  if @outages.begun > 0 {
    for change in @monitor.tick(@now) { @send_report(:observed(change)) }
    @fleet_audit.tick_ended()
  }

  @now += 1
}

fn World.deliver(edit self, mail: Mail) {
  reply = match mail {
    :peer(packet) => {
      @allow_for_setback(packet)
      @nodes[packet.to].receive(@now, packet)
    }
    :report(to, report) => @nodes[to].hear(report)
    :answer(:marked(change)) => {
      if @monitor.hear(change) { @fleet_audit.monitor_stopped_reporting(change) }
      return
    }
    :answer(answer) => return @deliver_answer(answer)
  }

  if reply is some(sent) { @network.send(@now, sent) }
}

// Its sender doesn't know who leads, so it goes to every coordinator.
fn World.send_report(edit self, report: Report) {
  for to in 0..@nodes.size { @network.send(@now, :report(to, report)) }
}

fn World.record(edit self, what: Happening) { @events.push(Event { tick: @now, what }) }

fn World.outcome(self, ending: Ending) -> Outcome {
  Outcome {
    ending,
    ticks: @now,
    events: @events,
    traffic: @network.traffic,
    lowest: @fleet_audit.lowest,
    ticks_under: @fleet_audit.ticks_under,
    ended_under: @fleet_audit.under_minimum(),
    machines: @machines.map(timed => Standing {
      finished: timed.machine.finished,
      phase: timed.machine.phase,
      blocker: @fleet_audit.blocker(timed.machine.id),
      is_failed: timed.machine.is_failed(),
      is_told: timed.machine.is_told,
    }),
  }
}
