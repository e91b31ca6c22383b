// Why a ledger's queue is in the order of the requests in its log.
import /src/fleet { MachineId }
import /src/log { Entry, is_open_request, waiting }

// `first` has an open request that's no later than any of `second`'s.
pub spec fn asked_before(entries: [Entry], first: MachineId, second: MachineId) -> Bool {
  every at in 0..entries.size {
    if is_open_request(entries, at, second) {
      any earlier in 0..=at { is_open_request(entries, earlier, first) }
    }
  }
}

pub proof fn open_requests_are_queued(entries: [Entry], machine: MachineId) {
  claim waiting(entries).has(machine)
    == any at in 0..entries.size { is_open_request(entries, at, machine) }

  if entries.size > 0 {
    open_requests_are_queued(entries[..entries.size - 1], machine)
  }
}

// `first` is in the queue, and `second` is nowhere ahead of it.
pub spec fn is_ahead(queue: [MachineId], first: MachineId, second: MachineId) -> Bool {
  queue.first_where(machine => machine == first or machine == second) == first
}

proof fn leaving_keeps_order(
  queue: [MachineId],
  gone: MachineId,
  first: MachineId,
  second: MachineId,
) {
  require gone != first, gone != second
  claim is_ahead(queue.filter(other => other != gone), first, second)
    == is_ahead(queue, first, second)
}

pub proof fn queue_is_in_log_order(entries: [Entry], first: MachineId, second: MachineId) {
  require is_ahead(waiting(entries), first, second)
  claim asked_before(entries, first, second)

  if entries.last() is some(last) {
    before = entries[..entries.size - 1]
    open_requests_are_queued(before, first)
    open_requests_are_queued(before, second)
    if last.decision is :approve(gone) | :withdraw(gone) and gone != first and gone != second {
      leaving_keeps_order(waiting(before), gone, first, second)
    }

    if is_ahead(waiting(before), first, second) { queue_is_in_log_order(before, first, second) }
  }
}
