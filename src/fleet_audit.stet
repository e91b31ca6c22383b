// Watches what really happens to the machines. It keeps its own count, and shares no code with the
// ledger that it judges.
import ./fleet { Fleet, MachineId, ServiceId }
import ./log { Decision }
import ./machine { Change }
import ./rules { Violation }

// How many of one machine's reboots have reached each stage, in the order of the stages.
data Stages {
  asked: Size = 0,
  approved: Size = 0,
  started: Size = 0,
  ended: Size = 0,
  noted: Size = 0,
}

// A machine's latest failure or repair, by its number.
data Condition { number: Size = 0, is_failed: Bool = false }

// What has really happened to a machine, and what the committed log says.
data Conditions { real: Condition = Condition {}, marked: Condition = Condition {} }

pub type FleetAudit {
  fleet: Frozen<Fleet>,
  machines: List<Stages>,
  conditions: List<Conditions>,
  told: Set<MachineId> = Set(),       // to cancel
  withdrawn: Set<MachineId> = Set(),  // by the committed log

  // Each service's healthy copies, now and at its worst. A machine's don't count while it's failed,
  // or from the moment that its approval is committed, which is before it can know.
  pub readonly healthy: List<Int>,
  pub readonly lowest: List<Int>,
  pub readonly ticks_under: Map<ServiceId, Size> = Map(),  // of those that have been under

  // The copies that the committed log counts as up. Approvals are judged by these.
  logged: List<Int>,
}

pub fn FleetAudit.new(fleet: Frozen<Fleet>) -> FleetAudit {
  var healthy = List.filled(fleet.services.size, 0)
  for host in fleet.hosts {
    for service in host.services { healthy[service] += 1 }
  }

  FleetAudit {
    fleet,
    machines: List.filled(fleet.hosts.size, Stages {}),
    conditions: List.filled(fleet.hosts.size, Conditions {}),
    healthy,
    lowest: healthy,
    logged: healthy,
  }
}

pub fn FleetAudit.is_cleared(self, machine: MachineId) -> Bool {
  @machines[machine].approved > @machines[machine].ended
}

// A service that can't spare this machine's copy right now.
pub fn FleetAudit.blocker(self, machine: MachineId) -> ServiceId? {
  @fleet.hosts[machine].services.first_where(id => @healthy[id] <= @fleet.services[id].minimum)
}

// A machine that's failed and isn't marked so in the committed log, or the other way round.
pub fn FleetAudit.first_mismarked(self) -> MachineId? {
  @conditions.find_where(condition => condition.marked.is_failed != condition.real.is_failed)
}

pub fn FleetAudit.tick_ended(edit self) {
  for id, copies in @healthy {
    if copies < @fleet.services[id].minimum { @ticks_under.get_or_insert(id, 0) += 1 }
  }
}

pub fn FleetAudit.under_minimum(self) -> Set<ServiceId> {
  var services = Set<ServiceId>()
  for id, copies in @healthy {
    if copies < @fleet.services[id].minimum { services.add(id) }
  }

  services
}

pub fn FleetAudit.told_to_cancel(edit self, machine: MachineId) { @told.add(machine) }

pub fn FleetAudit.asked(edit self, machine: MachineId) {
  if @told.has(machine) {
    fail @miscounted(machine, "asked to reboot after it was told to cancel")
  }

  @machines[machine].asked += 1
}

pub fn FleetAudit.committed(edit self, decision: Decision) {
  match decision {
    :approve(machine) => @approved(machine)
    :recover(machine) => {
      if @machines[machine].noted == @machines[machine].ended {
        fail @miscounted(machine, "was logged as healthy before it said so")
      }

      @machines[machine].noted += 1
      if not @conditions[machine].marked.is_failed { @change_logged(machine, 1) }
    }
    :withdraw(machine) => @withdrew(machine)
    :mark(change) => @marked(change)
    :take_office | :enqueue(_) => {}
  }
}

fn FleetAudit.approved(edit self, machine: MachineId) {
  if @machines[machine].approved == @machines[machine].asked {
    fail @miscounted(machine, "was cleared for a reboot that it hadn't asked for")
  }

  if @withdrawn.has(machine) {
    detail = "{@name_of(machine)} was cleared after its withdrawal was committed"
    fail Violation { rule: :agreement, detail }
  }

  @machines[machine].approved += 1
  if not @conditions[machine].real.is_failed { @change_healthy(machine, -1) }
  if @conditions[machine].marked.is_failed {
    detail = "{@name_of(machine)} was cleared while it was marked failed"
    fail Violation { rule: :minimum, detail }
  }

  @change_logged(machine, -1)
  host = @fleet.hosts[machine]
  for id in host.services {
    service = @fleet.services[id]
    if @logged[id] < service.minimum {
      detail = "clearing {host.name} left {service.name} with {@logged[id]} healthy"
      fail Violation { rule: :minimum, detail }
    }
  }
}

fn FleetAudit.withdrew(edit self, machine: MachineId) {
  is_waiting =
    @machines[machine].approved < @machines[machine].asked and not @withdrawn.has(machine)
  if not is_waiting or not @told.has(machine) {
    fail @miscounted(machine, "was withdrawn with no request to take back")
  }

  @withdrawn.add(machine)
}

fn FleetAudit.marked(edit self, change: Change) {
  machine = change.machine
  Conditions { real, marked } = @conditions[machine]
  if change.number > real.number {
    fail @miscounted(machine, "was marked for a failure or a repair that hadn't happened")
  }

  if change.number <= marked.number {
    fail @miscounted(machine, "was marked by a report that was late or repeated")
  }

  @conditions[machine].marked = Condition { number: change.number, is_failed: change.is_failure() }
  if @machines[machine].noted == @machines[machine].approved {
    @change_logged(machine, Int(marked.is_failed) - Int(change.is_failure()))
  }
}

pub fn FleetAudit.failed_or_repaired(edit self, machine: MachineId, is_failed: Bool) {
  @conditions[machine].real = Condition { number: @conditions[machine].real.number + 1, is_failed }
  if not @is_cleared(machine) {
    @change_healthy(machine, if is_failed { -1 } else { 1 })
  }
}

pub fn FleetAudit.went_down(edit self, machine: MachineId) {
  if @machines[machine].started == @machines[machine].approved {
    fail @miscounted(machine, "rebooted without a committed approval")
  }

  @machines[machine].started += 1
}

pub fn FleetAudit.came_back(edit self, machine: MachineId) {
  @machines[machine].ended += 1
  @change_healthy(machine, 1)
}

pub fn FleetAudit.stopped_reporting(self, machine: MachineId) {
  if @machines[machine].noted < @machines[machine].ended {
    detail = "{@name_of(machine)} stopped reporting before its recovery was committed"
    fail Violation { rule: :agreement, detail }
  }
}

pub fn FleetAudit.stopped_withdrawing(self, machine: MachineId) {
  if not @withdrawn.has(machine) {
    detail = "{@name_of(machine)} stopped waiting before its withdrawal was committed"
    fail Violation { rule: :agreement, detail }
  }
}

pub fn FleetAudit.monitor_stopped_reporting(self, change: Change) {
  if @conditions[change.machine].marked.number < change.number {
    detail =
      "the monitor stopped reporting {@name_of(change.machine)} before its mark was committed"
    fail Violation { rule: :agreement, detail }
  }
}

// Checks that a new leader counts as down all who are cleared.
pub fn FleetAudit.handed_over(self, counts_as_down: fn(MachineId) -> Bool) {
  for machine, host in @fleet.hosts {
    if @is_cleared(machine) and not counts_as_down(machine) {
      fail Violation { rule: :handover, detail: "a new leader doesn't count {host.name} as down" }
    }
  }
}

// Checks that a new leader knows of each committed outage that's still going on.
pub fn FleetAudit.outages_handed_over(self, counts_as_failed: fn(MachineId) -> Bool) {
  for machine, condition in @conditions {
    if condition.real.is_failed
        and condition.marked == condition.real
        and not counts_as_failed(machine) {
      detail = "a new leader doesn't count {@name_of(machine)} as failed"
      fail Violation { rule: :handover, detail }
    }
  }
}

fn FleetAudit.change_healthy(edit self, machine: MachineId, change: Int) {
  for id in @fleet.hosts[machine].services {
    @healthy[id] += change
    @lowest[id] = min(@lowest[id], @healthy[id])
  }
}

fn FleetAudit.change_logged(edit self, machine: MachineId, change: Int) {
  for id in @fleet.hosts[machine].services { @logged[id] += change }
}

pub fn FleetAudit.name_of(self, machine: MachineId) -> Str { @fleet.hosts[machine].name }

fn FleetAudit.miscounted(self, machine: MachineId, what: Str) -> Violation {
  Violation { rule: :downtime, detail: "{@name_of(machine)} {what}" }
}
