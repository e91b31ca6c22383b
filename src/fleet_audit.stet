// Watches what really happens to the machines. It keeps its own count, and shares no code with the
// ledger that it judges.
import ./fleet { Fleet, MachineId }
import ./log { Decision }
import ./rules { Violation }

// How many of one machine's reboots have reached each stage, in the order of the stages.
data Stages {
  asked: Size = 0,
  approved: Size = 0,
  started: Size = 0,
  ended: Size = 0,
  noted: Size = 0,
}

pub type FleetAudit {
  fleet: Frozen<Fleet>,
  machines: List<Stages>,

  // Each service's healthy copies, now and at its worst. A machine's don't count from the moment
  // that its approval is committed, which is before it can know.
  pub readonly healthy: List<Int>,
  pub readonly lowest: List<Int>,
}

pub fn FleetAudit.new(fleet: Frozen<Fleet>) -> FleetAudit {
  var healthy = List.filled(fleet.services.size, 0)
  for host in fleet.hosts {
    for service in host.services { healthy[service] += 1 }
  }

  FleetAudit { fleet, machines: List.filled(fleet.hosts.size, Stages {}), healthy, lowest: healthy }
}

pub fn FleetAudit.is_down(self, machine: MachineId) -> Bool {
  @machines[machine].approved > @machines[machine].ended
}

// A service that can't spare this machine's copy right now.
pub fn FleetAudit.blocker(self, machine: MachineId) -> fleet.ServiceId? {
  @fleet.hosts[machine].services.first_where(id => @healthy[id] <= @fleet.services[id].minimum)
}

pub fn FleetAudit.asked(edit self, machine: MachineId) { @machines[machine].asked += 1 }

pub fn FleetAudit.committed(edit self, decision: Decision) {
  match decision {
    :approve(machine) => @approved(machine)
    :recover(machine) => {
      if @machines[machine].noted == @machines[machine].ended {
        fail @miscounted(machine, "was logged as healthy before it said so")
      }

      @machines[machine].noted += 1
    }
    :take_office | :enqueue(_) | :mark(_) => {}
  }
}

fn FleetAudit.approved(edit self, machine: MachineId) {
  if @machines[machine].approved == @machines[machine].asked {
    fail @miscounted(machine, "was cleared for a reboot that it hadn't asked for")
  }

  @machines[machine].approved += 1
  host = @fleet.hosts[machine]
  for id in host.services {
    @healthy[id] -= 1
    @lowest[id] = min(@lowest[id], @healthy[id])
  }

  for id in host.services {
    service = @fleet.services[id]
    if @healthy[id] < service.minimum {
      detail = "clearing {host.name} left {service.name} with {@healthy[id]} healthy"
      fail Violation { rule: :minimum, detail }
    }
  }
}

pub fn FleetAudit.went_down(edit self, machine: MachineId) {
  if @machines[machine].started == @machines[machine].approved {
    fail @miscounted(machine, "rebooted without a committed approval")
  }

  @machines[machine].started += 1
}

pub fn FleetAudit.came_back(edit self, machine: MachineId) {
  @machines[machine].ended += 1
  for id in @fleet.hosts[machine].services { @healthy[id] += 1 }
}

pub fn FleetAudit.stopped_reporting(self, machine: MachineId) {
  if @machines[machine].noted < @machines[machine].ended {
    detail = "{@name_of(machine)} stopped reporting before its recovery was committed"
    fail Violation { rule: :agreement, detail }
  }
}

// Checks that a new leader counts as down all who are.
pub fn FleetAudit.handed_over(self, counts_as_down: fn(MachineId) -> Bool) {
  for machine, host in @fleet.hosts {
    if @is_down(machine) and not counts_as_down(machine) {
      fail Violation { rule: :handover, detail: "a new leader doesn't count {host.name} as down" }
    }
  }
}

pub fn FleetAudit.name_of(self, machine: MachineId) -> Str { @fleet.hosts[machine].name }

fn FleetAudit.miscounted(self, machine: MachineId, what: Str) -> Violation {
  Violation { rule: :downtime, detail: "{@name_of(machine)} {what}" }
}
