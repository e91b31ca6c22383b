// Rule 5: no faults can leave the cluster stuck. `settle` is one order of steps that finishes the
// job. It only chooses which step comes next, and the real coordinators and machines do the rest.
// A node's timers needn't allow that order, since a sitting leader may stand for election in it.
import /src/coordinator { Coordinator, news_in }
import /src/fleet { MachineId }
import /src/ledger { Tally, copies_up }
import /src/log { Decision }
import /src/machine { Machine, Report }
import /src/replica { NodeId, Replica }
import ./catch_up
import ./election { is_in_charge, is_majority, leaves_out_the_rest }
import ./minimums { asked }
import ./system { System }

// One of the machine's services has no copy to spare, counting just the machines that really are
// rebooting or failed as down.
pub spec fn is_needed(system: System, id: MachineId) -> Bool {
  any service in system.fleet.hosts[id].services {
    copies_running(system, service) <= system.fleet.services[service].minimum
  }
}

pub spec fn copies_running(system: System, service: Int) -> Int {
  range_list(0, system.machines.size).count(
    id => system.fleet.hosts[id].services.has(service)
      and system.machines[id].phase != :rebooting
      and not system.machines[id].is_failed()
  )
}

// From any state, with any majority running, every machine that has asked gets to reboot unless
// that would be unsafe, and every machine that has come back is free to ask again. One that was
// told to cancel is never left waiting. Failed machines take no part, and end up as just the ones
// that the committed log marks failed.
pub fn settle(edit system: System, running: [Bool]) {
  proved require is_majority(system, running)
  claim terminates

  // These add 1 to a term or a count of reboots, which could overflow.
  claim never panics except [replica.next_term, Machine.come_back, Machine.next_reboot]

  claim leaves_out_the_rest(system, old system, running)
  claim every id, machine in system.machines {
    before = (old system).machines[id]
    machine.finished == before.finished
      and machine.changes == before.changes
      and match before.phase {
        _ if before.is_failed() => machine.phase == before.phase
        :asking if before.is_told => machine.phase is :withdrawn | :rebooting
        :asking =>
          machine.phase == :rebooting or (machine.phase == :asking and is_needed(system, id))
        :rebooting => machine.phase == :rebooting
        :reporting | :idle => machine.phase == :idle
        :withdrawn => machine.phase == :withdrawn
      }
  }

  claim any node in system.coordinators {
    node.replica.is_leader() and every id, machine in system.machines {
      node.settled.tallies[id].is_marked_failed() == machine.is_failed()
    }
  }

  leader = election.elect(edit system, running)
  log_reports(edit system, running, leader)
  approve_all(edit system, running, leader)
  spec decided = system
  catch_up.commit_all(edit system, running, leader)
  proof ledger_is_unchanged(decided, system, leader)
  answer_reports(edit system, running, leader)
  prove every id, machine in system.machines {
    machine.is_failed() or machine.phase != :asking or is_needed(system, id)
  } by {
    if not machine.is_failed() and machine.phase == :asking {
      waiting_machine_is_needed(system, running, leader, id)
    }
  }
}

spec fn tally(system: System, leader: NodeId, id: Int) -> Tally {
  system.coordinators[leader].planned.tallies[id]
}

// The leader's log has all that this machine and the monitor have to say of it.
spec fn is_logged(system: System, leader: NodeId, id: Int) -> Bool {
  (machine, counts) = (system.machines[id], tally(system, leader, id))
  counts.mark == machine.changes and match machine.phase {
    _ if machine.is_failed() => true
    :asking if machine.is_told => counts.is_withdrawn or counts.approved > machine.finished
    :asking => counts.is_waiting or counts.approved > machine.finished
    :reporting => counts.recovered == machine.finished
    :idle | :rebooting | :withdrawn => true
  }
}

spec fn is_all_logged(system: System, leader: NodeId) -> Bool {
  every id in 0..system.machines.size { is_logged(system, leader, id) }
}

// The machine is failed, or has had every answer that the leader's log has for it.
spec fn is_answered(system: System, leader: NodeId, id: Int) -> Bool {
  machine = system.machines[id]
  machine.is_failed() or match machine.phase {
    :asking => tally(system, leader, id).is_waiting and not machine.is_told
    :reporting => false
    :idle | :rebooting | :withdrawn => true
  }
}

// The leader's count of this machine is at most one step away from the truth.
spec fn is_close(counts: Tally, machine: Machine) -> Bool {
  machine.finished + Int(machine.phase == :rebooting) <= counts.approved
    and counts.approved + Int(counts.is_waiting or counts.is_withdrawn) <= asked(machine)
    and (if counts.is_withdrawn { machine.is_told })
    and (if machine.phase == :withdrawn { counts.is_withdrawn })
    and machine.finished - Int(machine.phase == :reporting) <= counts.recovered <= machine.finished
    and counts.mark <= machine.changes
}

proof fn leader_is_close(system: System, running: [Bool], leader: NodeId, id: MachineId) {
  spec entries = system.replica(leader).disk.log

  require is_in_charge(system, running, leader), id < system.machines.size

  claim is_close(tally(system, leader, id), system.machines[id])

  // Its log has all that the machine was ever told, and nothing that the machine hasn't said.
  election.leader_in_charge_has_all(system, running, leader)
  minimums.counts_grow(system.history.chosen, entries)
  minimums.all_logs_are_prudent(system.fleet, system.machines, system.history, leader)
}

// Two ledgers of one log are the same.
proof fn ledger_is_unchanged(before: System, after: System, leader: NodeId) {
  require leader < before.coordinators.size,
    leader < after.coordinators.size,
    before.fleet == after.fleet
  require before.replica(leader).is_leader(), after.replica(leader).is_leader()
  require before.replica(leader).disk.log == after.replica(leader).disk.log
  claim every id in 0..after.machines.size { tally(after, leader, id) == tally(before, leader, id) }
}

// Since `before`, the leader alone has acted, and it's still in charge.
spec fn only_leader_acts(system: System, before: System, running: [Bool], leader: NodeId) -> Bool {
  is_in_charge(system, running, leader)
    and leaves_out_the_rest(system, before, running)
    and system.machines == before.machines
    and system.replica(leader).is_new_leader()
}

// Each machine's report, and the monitor's, reaches the leader. The answers are left for later.
fn log_reports(edit system: System, running: [Bool], leader: NodeId) {
  proved require is_in_charge(system, running, leader), system.replica(leader).is_new_leader()
  claim only_leader_acts(system, old system, running, leader) and is_all_logged(system, leader)

  for id in 0..system.machines.size {
    // Hearing one machine undoes nothing that was logged for another.
    invariant only_leader_acts(system, old system, running, leader)
    invariant every earlier in 0..id { is_logged(system, leader, earlier) }

    log_change(edit system, running, leader, id)
    log_report(edit system, running, leader, id)
  }
}

fn log_change(edit system: System, running: [Bool], leader: NodeId, id: MachineId) {
  proved require is_in_charge(system, running, leader),
    system.replica(leader).is_new_leader(),
    id < system.machines.size
  claim only_leader_acts(system, old system, running, leader)
  claim tally(system, leader, id).mark == system.machines[id].changes
  claim every other in 0..system.machines.size {
    other == id or tally(system, leader, other) == tally(old system, leader, other)
  }

  proof leader_is_close(system, running, leader, id)
  system.machine_moves(id, :observe)
  _ = system.coordinator_moves(leader, :hear(:observed(system.machines[id].latest_change())))
}

fn log_report(edit system: System, running: [Bool], leader: NodeId, id: MachineId) {
  proved require is_in_charge(system, running, leader),
    system.replica(leader).is_new_leader(),
    id < system.machines.size
  proved require tally(system, leader, id).mark == system.machines[id].changes
  claim only_leader_acts(system, old system, running, leader) and is_logged(system, leader, id)
  claim every other in 0..system.machines.size {
    other == id or tally(system, leader, other) == tally(old system, leader, other)
  }

  proof leader_is_close(system, running, leader, id)
  report = send_report(edit system, id) else return
  spec before = system.coordinators[leader]
  _ = system.coordinator_moves(leader, :hear(report))
  proof if news_in(before.replica.disk.log, report) is some(decision) {
    decision_changes_one_tally(before, system.coordinators[leader], decision, id)
  }
}

fn send_report(edit system: System, id: MachineId) -> Report? {
  proved require id < system.machines.size
  claim system.fleet == old system.fleet
    and system.coordinators == old system.coordinators
    and system.machines == old system.machines
  claim result == system.machines[id].report()
  claim if result is some(report) { system.reports.has(report) }

  system.machine_moves(id, :report)
  system.machines[id].report()
}

fn approve_all(edit system: System, running: [Bool], leader: NodeId) {
  proved require is_in_charge(system, running, leader),
    system.replica(leader).is_new_leader(),
    is_all_logged(system, leader)
  claim terminates
  claim only_leader_acts(system, old system, running, leader) and is_all_logged(system, leader)
  claim is_all_approved(system, leader)

  while system.coordinators[leader].planned.next_to_approve() is some(id) {
    decreases system.coordinators[leader].planned.queue.size

    approve(edit system, running, leader, id)
  }
}

spec fn is_all_approved(system: System, leader: NodeId) -> Bool {
  planned = system.coordinators[leader].planned
  every id, counts in planned.tallies { not (counts.is_waiting and planned.has_room_for(id)) }
}

fn approve(edit system: System, running: [Bool], leader: NodeId, id: MachineId) {
  proved require is_in_charge(system, running, leader), system.replica(leader).is_new_leader()
  proved require system.coordinators[leader].planned.next_to_approve() == id
  claim only_leader_acts(system, old system, running, leader)
  claim tally(system, leader, id).approved > system.machines[id].finished
    and tally(system, leader, id).recovered == tally(old system, leader, id).recovered
    and tally(system, leader, id).mark == tally(old system, leader, id).mark
  claim every other in 0..system.machines.size {
    other == id or tally(system, leader, other) == tally(old system, leader, other)
  }

  claim system.coordinators[leader].planned.queue.size
    < (old system).coordinators[leader].planned.queue.size

  proof leader_is_close(system, running, leader, id)
  spec before = system.coordinators[leader]
  _ = system.coordinator_moves(leader, :approve_next)
  proof decision_changes_one_tally(before, system.coordinators[leader], :approve(id), id)
}

proof fn decision_changes_one_tally(
  before: Coordinator,
  after: Coordinator,
  decision: Decision,
  id: MachineId,
) {
  require before.planned.summarizes(before.replica.disk.log),
    after.planned.summarizes(after.replica.disk.log)
  require before.planned.fleet == after.planned.fleet, after.has_logged(before, decision)
  require [Decision.enqueue(id), :approve(id), :recover(id), :withdraw(id)].has(decision)
  claim every other, counts in after.planned.tallies {
    other == id or counts == before.planned.tallies[other]
  }
}

// An answer has moved the machine on, or nothing has happened to it.
spec fn has_moved_on(machine: Machine, before: Machine) -> Bool {
  machine.finished == before.finished
    and machine.changes == before.changes
    and machine.is_told == before.is_told
    and (machine.phase == before.phase
      or (not before.is_failed() and match (before.phase, machine.phase) {
        (:asking, :rebooting) | (:reporting, :idle) => true
        (:asking, :withdrawn) => before.is_told
        else => false
      }))
}

spec fn has_applied_all(system: System, leader: NodeId) -> Bool {
  system.coordinators[leader].applied == system.replica(leader).disk.log.size
}

// Each machine reports again, and hears the answer.
fn answer_reports(edit system: System, running: [Bool], leader: NodeId) {
  proved require is_in_charge(system, running, leader),
    has_applied_all(system, leader),
    is_all_logged(system, leader)
  claim system.fleet == old system.fleet and system.coordinators == old system.coordinators
  claim every id, machine in system.machines {
    has_moved_on(machine, (old system).machines[id]) and is_answered(system, leader, id)
  }

  for id in 0..system.machines.size {
    invariant system.fleet == old system.fleet and system.coordinators == old system.coordinators
    invariant every other, machine in system.machines {
      if other < id {
        has_moved_on(machine, (old system).machines[other]) and is_answered(system, leader, other)
      } else {
        machine == (old system).machines[other]
      }
    }

    answer_report(edit system, running, leader, id)
  }
}

fn answer_report(edit system: System, running: [Bool], leader: NodeId, id: MachineId) {
  proved require is_in_charge(system, running, leader), has_applied_all(system, leader)
  proved require id < system.machines.size, is_logged(system, leader, id)
  claim system.fleet == old system.fleet and system.coordinators == old system.coordinators
  claim has_moved_on(system.machines[id], (old system).machines[id])
    and is_answered(system, leader, id)
  claim every other, machine in system.machines {
    other == id or machine == (old system).machines[other]
  }

  proof leader_is_close(system, running, leader, id)
  report = send_report(edit system, id) else return
  answer = system.coordinator_moves(leader, :hear(report)).answer else return
  system.machine_moves(id, :hear(answer))
}

// With every answer delivered, the leader counts as down just the machines that are rebooting or
// failed.
proof fn waiting_machine_is_needed(system: System, running: [Bool], leader: NodeId, id: MachineId) {
  spec planned = system.coordinators[leader].planned

  require is_in_charge(system, running, leader), is_all_approved(system, leader)
  require every other in 0..system.machines.size { is_answered(system, leader, other) }
  require every other, machine in system.machines { planned.tallies[other].mark == machine.changes }
  require id < system.machines.size,
    system.machines[id].phase == :asking,
    not system.machines[id].is_failed()

  claim is_needed(system, id)

  prove every other, machine in system.machines {
    planned.tallies[other].is_down() == (machine.phase == :rebooting or machine.is_failed())
  } by {
    leader_is_close(system, running, leader, other)
  }
}
