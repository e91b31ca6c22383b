// What holds after any sequence of a System's steps. Start reading the proofs here, and see
// progress.stet for rule 5.
import /src/coordinator { Coordinator }
import /src/fleet { MachineId }
import /src/log { Entry, approvals, is_open_request, is_withdrawn, recoveries }
import ./minimums {
  all_logs_are_prudent, asked, can_spare, copies_left, counts_as_down, is_marked_failed, is_safe,
}
import ./history { agree, has, leader_has_committed, stored_is_not_abandoned }
import ./order { asked_before }
import ./system { System }
import ./withdrawals

// The machine is rebooting, or has been sent a go-ahead for a reboot that it hasn't come back from.
pub spec fn may_be_down(system: System, id: MachineId) -> Bool {
  system.machines.get(id) is some(machine)
    and (machine.phase == :rebooting or any answer in system.answers {
      answer is :go_ahead(reboot) and reboot.machine == id and reboot.number > machine.finished
    })
}

// Outages aside, every service has its minimum, even if each go-ahead that's on its way arrives
// now.
pub proof fn no_service_goes_below_its_minimum(system: System, service: Size) {
  spec hosts = system.fleet.hosts

  require service < system.fleet.services.size

  claim range_list(0, hosts.size)
      .count(id => hosts[id].services.has(service) and not may_be_down(system, id))
    >= system.fleet.services[service].minimum

  chosen = system.history.chosen
  all_logs_are_prudent(system.fleet, system.machines, system.history, 0)
  prove is_safe(system.fleet, chosen)
  prove every id in 0..hosts.size {
    if may_be_down(system, id) { approvals(chosen, id) > recoveries(chosen, id) }
  }
}

// The committed log counts a machine as down until it has come back from the reboot that it was
// cleared for, and it never starts more reboots than that log has approved.
pub proof fn cleared_machine_counts_as_down(system: System, id: MachineId) {
  spec chosen = system.history.chosen

  require id < system.machines.size

  claim if may_be_down(system, id) { approvals(chosen, id) > recoveries(chosen, id) }
  claim recoveries(chosen, id) <= system.machines[id].finished
  claim system.machines[id].finished + Int(system.machines[id].phase == :rebooting)
    <= approvals(chosen, id)

  all_logs_are_prudent(system.fleet, system.machines, system.history, 0)
}

// The machine is failed right now, and these entries have the mark for that very outage.
pub spec fn is_in_logged_outage(system: System, entries: [Entry], id: MachineId) -> Bool {
  system.machines.get(id) is some(machine)
    and machine.is_failed()
    and any entry in entries { entry.decision == :mark(machine.latest_change()) }
}

// However much of a coordinator's log is read, no later entry hides an outage that's still going
// on.
pub proof fn logged_outage_lasts(system: System, node: Coordinator, size: Size, id: MachineId) {
  spec whole = node.replica.disk.log

  require system.coordinators.has(node), size <= whole.size

  claim if is_in_logged_outage(system, whole[..size], id) { is_marked_failed(whole[..size], id) }

  if is_in_logged_outage(system, whole[..size], id) {
    change = system.machines[id].latest_change()
    all_logs_are_prudent(system.fleet, system.machines, system.history, node.replica.id)
    minimums.mark_grows(whole, size, id)
    if whole[..size].find_where(entry => entry.decision == :mark(change)) is some(at) {
      minimums.mark_is_counted(whole[..size], at, change)
    }
  }
}

// Each approval in any log, committed or not, had a spare copy by the entries before it.
pub proof fn approval_had_a_spare_copy(system: System, node: Coordinator, at: Size, id: MachineId) {
  spec entries = node.replica.disk.log

  require system.coordinators.has(node), at < entries.size, entries[at].decision == :approve(id)

  claim can_spare(system.fleet, entries[..at], id)
  claim not is_in_logged_outage(system, entries[..at], id)

  logged_outage_lasts(system, node, at, id)
  all_logs_are_prudent(system.fleet, system.machines, system.history, node.replica.id)
}

// The machine is in an outage that's in these entries, or hasn't come back from a reboot that they
// approve. This goes by what the machine has really done, and not by any logged repair or recovery.
pub spec fn is_known_to_be_out(system: System, entries: [Entry], id: MachineId) -> Bool {
  is_in_logged_outage(system, entries, id)
    or (system.machines.get(id) is some(machine) and machine.finished < approvals(entries, id))
}

// No approval leans on a copy that's known to be out. So a
// repair can't stand in for the end of a reboot, or the end of a reboot for a repair.
pub proof fn approval_leaves_the_minimum(
  system: System,
  node: Coordinator,
  at: Size,
  id: MachineId,
  service: Size,
) {
  spec hosts = system.fleet.hosts
  spec entries = node.replica.disk.log

  require system.coordinators.has(node), at < entries.size, entries[at].decision == :approve(id)
  require id < hosts.size, hosts[id].services.has(service)

  claim range_list(0, hosts.size).count(
    other => hosts[other].services.has(service)
      and not is_known_to_be_out(system, entries[..at], other)
  ) > system.fleet.services[service].minimum

  approval_had_a_spare_copy(system, node, at, id)
  prove every other in 0..hosts.size {
    if is_known_to_be_out(system, entries[..at], other) { counts_as_down(entries[..at], other) }
  } by {
    logged_outage_lasts(system, node, at, other)
    all_logs_are_prudent(system.fleet, system.machines, system.history, node.replica.id)
  }
}

// No log, committed or not, approves a reboot that the machine hasn't asked for. Such an approval
// would hold a spare copy for good.
pub proof fn approvals_were_asked_for(system: System, node: Coordinator, id: MachineId) {
  require system.coordinators.has(node), id < system.machines.size
  claim approvals(node.replica.disk.log, id) <= asked(system.machines[id])

  all_logs_are_prudent(system.fleet, system.machines, system.history, node.replica.id)
}

// Rule 9: no log, committed or not, queues or approves a machine after its withdrawal.
pub proof fn withdrawal_is_final(system: System, node: Coordinator, at: Size, id: MachineId) {
  spec entries = node.replica.disk.log

  require system.coordinators.has(node), at < entries.size, is_withdrawn(entries[..at], id)

  claim entries[at].decision != :approve(id) and entries[at].decision != :enqueue(id)

  all_logs_are_prudent(system.fleet, system.machines, system.history, node.replica.id)
}

// Once any coordinator has committed a machine's withdrawal, which is for good, the machine isn't
// rebooting, has no go-ahead on its way and isn't counted as cleared. And it was told to cancel.
pub proof fn withdrawn_machine_stays_up(system: System, id: MachineId) {
  spec chosen = system.history.chosen

  require id < system.machines.size, is_withdrawn(chosen, id)

  claim not may_be_down(system, id) and approvals(chosen, id) <= recoveries(chosen, id)
  claim system.machines[id].is_told

  all_logs_are_prudent(system.fleet, system.machines, system.history, 0)

  // It wasn't cleared when it was withdrawn, and nothing since has approved it.
  withdrawals.withdrawn_stays_out(chosen, id)
}

// No two coordinators ever commit different decisions at the same place in the log.
pub proof fn committed_decisions_agree(system: System) {
  claim every a in system.coordinators {
    every b in system.coordinators {
      agree(a.replica.disk.log, b.replica.disk.log, min(a.replica.committed, b.replica.committed))
    }
  }
}

// A term has at most one leader.
pub proof fn one_leader_in_a_term(system: System) {
  claim every i, a in system.coordinators {
    every j, b in system.coordinators {
      if a.replica.is_leader() and b.replica.is_leader() and i != j {
        a.replica.disk.term != b.replica.disk.term
      }
    }
  }
}

// Each decision that has ever been committed is on the disks of a majority, right now.
pub proof fn committed_decisions_are_stored(system: System, at: Size) {
  spec h = system.history

  require at < h.chosen.size

  claim 2 * system.coordinators.count(node => node.replica.disk.log.get(at) == h.chosen[at])
    > system.coordinators.size

  unfold h.commits_agree()
  if h.commits.first_where(commit => commit.size == h.chosen.size) is some(last) {
    end = last.size - 1
    stored_is_not_abandoned(h, end, last.term)
    prove every id in 0..h.size {
      if h.held(id, last.term) > end {
        system.coordinators[id].replica.disk.log.get(at) == h.chosen[at]
      }
    } by {
      if h.held(id, last.term) > end {
        prove has(h.log(id), end, last.term)
        unfold h.logs_match()
      }
    }

    unfold h.is_on_majority(end, last.term)
    prove system.coordinators.count(node => node.replica.disk.log.get(at) == h.chosen[at])
      == range_list(0, h.size)
        .count(id => system.coordinators[id].replica.disk.log.get(at) == h.chosen[at])
  }
}

// A leader decides by a ledger that counts every approval and mark in its log, committed or not.
// That log has all that anyone has committed, unless they have moved on to a later term.
pub proof fn leader_counts_approvals_in_flight(
  system: System,
  leader: Coordinator,
  other: Coordinator,
) {
  require system.coordinators.has(leader),
    system.coordinators.has(other),
    leader.replica.is_leader()
  claim leader.planned.summarizes(leader.replica.disk.log)
  claim if other.replica.disk.term <= leader.replica.disk.term {
    agree(other.replica.disk.log, leader.replica.disk.log, other.replica.committed)
  }

  spec (h, term) = (system.history, leader.replica.disk.term)
  if other.replica.disk.term <= term { leader_has_committed(h, other.replica.committed, term) }
}

// Of the open requests in its log that are safe, a leader picks the one that was logged first. It
// picks none only if none is safe.
pub proof fn oldest_safe_request_goes_first(system: System, leader: Coordinator, other: MachineId) {
  spec entries = leader.replica.disk.log
  spec could_go = can_spare(system.fleet, entries, other)
    and any at in 0..entries.size { is_open_request(entries, at, other) }

  require system.coordinators.has(leader), leader.replica.is_leader()

  claim if leader.planned.next_to_approve() is some(machine) {
    can_spare(system.fleet, entries, machine)
      and (any at in 0..entries.size { is_open_request(entries, at, machine) })
      and if could_go { asked_before(entries, machine, other) }
  } else {
    not could_go
  }

  minimums.ledger_sees_spare_copies(leader.planned, entries, other)
  order.open_requests_are_queued(entries, other)
  if leader.planned.next_to_approve() is some(machine) {
    minimums.ledger_sees_spare_copies(leader.planned, entries, machine)
    order.open_requests_are_queued(entries, machine)
    if could_go { order.queue_is_in_log_order(entries, machine, other) }
  }
}
