// What a simulated run leaves behind.
import ./fleet { MachineId, ServiceId }
import ./log { Entry, Term }
import ./machine { Phase }
import ./network { Tick, Traffic }
import ./replica { NodeId }
import ./rules { Violation }

pub data Outcome {
  ending: Ending,
  ticks: Tick,
  events: List<Event>,
  traffic: Traffic,
  lowest: List<Int>,                  // each service's fewest healthy copies
  ticks_under: Map<ServiceId, Size>,  // how long each service was under its minimum, if it was
  ended_under: Set<ServiceId>,        // the services that were still under at the end
  machines: List<Standing>,
}

pub type Ending =
  | finished  // every reboot that could safely happen has
  | violated(Violation)

// Where a machine was at the end. If it's still waiting, `blocker` couldn't spare its copy.
pub data Standing {
  finished: Size,
  phase: Phase,
  blocker: ServiceId?,
  is_failed: Bool,
  is_told: Bool,  // to cancel
}

// Why a machine didn't have all its reboots or is still down, in a run that finished.
pub type Holdup = waiting_for(ServiceId) | never_back

pub fn Standing.holdup(self) -> Holdup? {
  if @is_failed { return :never_back }
  match @phase {
    :asking => :waiting_for(try @blocker)
    :rebooting => :never_back
    :idle | :reporting | :withdrawn => none
  }
}

pub data Event { tick: Tick, what: Happening }

pub type Happening =
  | elected(Election)
  | deposed(NodeId)
  | committed(Entry)
  | asked(MachineId)
  | went_down(MachineId)
  | came_back(MachineId)
  | failed(MachineId)
  | repaired(MachineId)
  | told_to_cancel(MachineId)
  | crashed(NodeId)
  | restarted(NodeId)
  | split(List<NodeId>)  // these are cut off from the other coordinators
  | healed
  | settled

// `in_flight` counts the approvals that the leader inherits, committed or not, with no recovery
// yet.
pub data Election { leader: NodeId, term: Term, in_flight: Size }

pub fn Outcome.reboots(self) -> Int { @machines.sum(machine => machine.finished) }

pub fn Outcome.has_settled(self) -> Bool { @events.any(event => event.what == :settled) }

pub fn Outcome.elections(self) -> List<Election> {
  @events.filter_map(event => if event.what is :elected(election) { election } else { none })
}

// Bad news of a service or a machine, which a run can have even though the rules held.
pub type Finding =
  | was_under(ServiceId)  // its minimum
  | ended_under(ServiceId)
  | down_after_cancel(MachineId)
  | left_waiting(MachineId)
  | never_back(MachineId)

pub fn Outcome.findings(self) -> List<Finding> {
  var findings = List<Finding>()
  for id, _ in @ticks_under { findings.push(:was_under(id)) }
  for id in @ended_under { findings.push(:ended_under(id)) }
  for id in @down_after_cancel() { findings.push(:down_after_cancel(id)) }
  for id, machine in @machines {
    holdup = machine.holdup() else continue
    findings.push(match holdup {
      :waiting_for(_) => :left_waiting(id)
      :never_back => :never_back(id)
    })
  }

  findings
}

fn Outcome.down_after_cancel(self) -> Set<MachineId> {
  claim every id: MachineId { result.has(id) == is_down_after_cancel_in(@events, id) }

  var told = Set<MachineId>(), down = Set<MachineId>()
  for at, event in @events {
    invariant every id: MachineId { told.has(id) == is_told_in(@events[..at], id) }

    if event.what is :told_to_cancel(id) { told.add(id) }
    if event.what is :went_down(id) and told.has(id) { down.add(id) }
  }

  down
}

spec fn is_down_after_cancel_in(events: [Event], id: MachineId) -> Bool {
  any at, event in events {
    event.what == :went_down(id) and is_told_in(events[..at], id)
  }
}

spec fn is_told_in(events: [Event], id: MachineId) -> Bool {
  any event in events { event.what == :told_to_cancel(id) }
}
