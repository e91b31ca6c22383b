// Why a withdrawal is the last word on its machine's reboots.
import /src/fleet { MachineId }
import /src/log { Decision, Entry, approvals, is_withdrawn, recoveries, waiting }
import ./history { agree }

// A machine is withdrawn once, while it isn't cleared, and after that it isn't queued or approved.
pub spec fn may_follow(entries: [Entry], decision: Decision) -> Bool {
  match decision {
    :enqueue(id) | :approve(id) => not is_withdrawn(entries, id)
    :withdraw(id) =>
      not is_withdrawn(entries, id) and approvals(entries, id) <= recoveries(entries, id)
    :take_office | :recover(_) | :mark(_) => true
  }
}

pub spec fn heeds_withdrawals(entries: [Entry]) -> Bool {
  opaque
  every at, entry in entries { may_follow(entries[..at], entry.decision) }
}

pub proof fn one_more_heeds(before: [Entry], entries: [Entry]) {
  require entries.size == before.size + 1, agree(before, entries, before.size)
  require heeds_withdrawals(before), may_follow(before, entries[before.size].decision)
  claim heeds_withdrawals(entries)
}

pub proof fn withdrawn_stays_out(entries: [Entry], id: MachineId) {
  require heeds_withdrawals(entries)
  claim if is_withdrawn(entries, id) {
    not waiting(entries).has(id) and approvals(entries, id) <= recoveries(entries, id)
  }

  if entries.size > 0 { withdrawn_stays_out(entries[..entries.size - 1], id) }
}
