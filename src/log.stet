// What the replicated log holds.
import ./fleet { MachineId }

// A machine's nth `approve` and nth `recover` are about its nth reboot.
pub type Decision =
  | take_office         // a leader's first entry, whose commit settles all that came before it
  | enqueue(MachineId)  // the machine has asked to reboot
  | approve(MachineId)  // it may reboot, and counts as down from here on
  | recover(MachineId)  // it has reported healthy after that reboot

// Terms number the elections. Each has at most one leader.
pub type Term = Size

pub data Entry { term: Term, decision: Decision }

pub spec fn approvals(entries: [Entry], machine: MachineId) -> Int {
  entries.count(entry => entry.decision == :approve(machine))
}

pub spec fn recoveries(entries: [Entry], machine: MachineId) -> Int {
  entries.count(entry => entry.decision == :recover(machine))
}
