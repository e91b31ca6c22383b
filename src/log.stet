// What the replicated log holds.
import ./fleet { MachineId }
import ./machine { Change }

// A machine's nth `approve` and nth `recover` are about its nth reboot.
pub type Decision =
  | take_office          // a leader's first entry, whose commit settles all that came before it
  | enqueue(MachineId)   // the machine has asked to reboot
  | approve(MachineId)   // it may reboot, and counts as down from here on
  | recover(MachineId)   // it has reported healthy after that reboot
  | withdraw(MachineId)  // it has taken its request back, and is never queued again
  | mark(Change)         // the monitor has seen it fail, or be repaired

// Terms number the elections. Each has at most one leader.
pub type Term = Size

pub data Entry { term: Term, decision: Decision }

pub spec fn approvals(entries: [Entry], machine: MachineId) -> Int {
  entries.count(entry => entry.decision == :approve(machine))
}

pub spec fn recoveries(entries: [Entry], machine: MachineId) -> Int {
  entries.count(entry => entry.decision == :recover(machine))
}

pub spec fn is_withdrawn(entries: [Entry], machine: MachineId) -> Bool {
  entries.count(entry => entry.decision == :withdraw(machine)) > 0
}

// The number of the machine's latest failure or repair in these entries, or 0 if they have none.
pub spec fn latest_mark(entries: [Entry], machine: MachineId) -> Int {
  claim result >= 0

  last = entries.last() else return 0
  mark_after(latest_mark(entries[..entries.size - 1], machine), last.decision, machine)
}

pub spec fn mark_after(latest: Int, decision: Decision, machine: MachineId) -> Int {
  if decision is :mark(change) and change.machine == machine {
    max(latest, change.number)
  } else {
    latest
  }
}

// The entry at `at` is this machine's request, and no later entry approves or withdraws it.
pub spec fn is_open_request(entries: [Entry], at: Int, machine: MachineId) -> Bool {
  0 <= at < entries.size
    and entries[at].decision == :enqueue(machine)
    and every later in at..entries.size {
      entries[later].decision != :approve(machine) and entries[later].decision != :withdraw(machine)
    }
}

// The machines whose requests are open. safety/order.stet shows that these are in the log's order.
pub spec fn waiting(entries: [Entry]) -> [MachineId] {
  last = entries.last() else return []
  queue_after(waiting(entries[..entries.size - 1]), last.decision)
}

pub spec fn queue_after(queue: [MachineId], decision: Decision) -> [MachineId] {
  match decision {
    :enqueue(machine) => queue + [machine]
    :approve(machine) | :withdraw(machine) => queue.filter(other => other != machine)
    :take_office | :recover(_) | :mark(_) => queue
  }
}
