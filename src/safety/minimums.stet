// Why no leader's log ever approves a reboot without a spare copy.
import /src/coordinator { Coordinator }
import /src/fleet { Fleet, MachineId }
import /src/ledger { Ledger, copies_up }
import /src/log { Entry, approvals, is_withdrawn, latest_mark, recoveries, waiting }
import /src/machine { Answer, Change, Machine, Report }
import ./history { History, agree }
import ./withdrawals { heeds_withdrawals, may_follow }

// Each service has its minimum on the machines that these entries don't have rebooting.
pub spec fn is_safe(fleet: Fleet, entries: [Entry]) -> Bool {
  opaque
  every id, service in fleet.services { copies_left(fleet, entries, id) >= service.minimum }
}

pub spec fn copies_left(fleet: Fleet, entries: [Entry], service: Int) -> Int {
  range_list(0, fleet.hosts.size).count(
    id => fleet.hosts[id].services.has(service)
      and approvals(entries, id) <= recoveries(entries, id)
  )
}

pub spec fn is_marked_failed(entries: [Entry], id: MachineId) -> Bool {
  latest_mark(entries, id) % 2 == 1
}

// The machine is cleared to reboot or marked failed, or both.
pub spec fn counts_as_down(entries: [Entry], id: MachineId) -> Bool {
  approvals(entries, id) > recoveries(entries, id) or is_marked_failed(entries, id)
}

pub spec fn copies_counted(fleet: Fleet, entries: [Entry], service: Int) -> Int {
  range_list(0, fleet.hosts.size)
    .count(id => fleet.hosts[id].services.has(service) and not counts_as_down(entries, id))
}

// By these entries, the machine isn't failed, and each of its services has a copy to spare.
pub spec fn can_spare(fleet: Fleet, entries: [Entry], machine: Int) -> Bool {
  0 <= machine < fleet.hosts.size
    and not is_marked_failed(entries, machine)
    and every id in fleet.hosts[machine].services {
      copies_counted(fleet, entries, id) > fleet.services[id].minimum
    }
}

// If the last of these entries is an approval, those before it could spare the machine.
pub spec fn ends_safely(fleet: Fleet, entries: [Entry]) -> Bool {
  opaque
  if entries.last()?.decision is some(:approve(machine)) {
    can_spare(fleet, entries[..entries.size - 1], machine)
  }
}

pub proof fn ledger_sees_spare_copies(ledger: Ledger, entries: [Entry], machine: Int) {
  require ledger.summarizes(entries)
  claim ledger.has_room_for(machine) == can_spare(ledger.fleet, entries, machine)
}

// How many reboots the machine has asked for.
pub spec fn asked(machine: Machine) -> Int {
  machine.finished + Int(machine.phase is :asking | :rebooting | :withdrawn)
}

// How many of the machine's reboots these entries have approved, queued or withdrawn.
pub spec fn accepted(entries: [Entry], id: MachineId) -> Int {
  approvals(entries, id) + Int(waiting(entries).has(id) or is_withdrawn(entries, id))
}

// Each decision is about a machine that's in the fleet.
pub spec fn is_about(fleet: Fleet, entries: [Entry]) -> Bool {
  every entry in entries {
    match entry.decision {
      :enqueue(machine) | :approve(machine) | :recover(machine) | :withdraw(machine) =>
        machine < fleet.hosts.size
      :mark(change) => change.machine < fleet.hosts.size
      :take_office => true
    }
  }
}

// The log is safe however much of it gets committed, and has no request, recovery, cancel,
// failure or repair that didn't happen.
pub spec fn is_prudent(fleet: Fleet, machines: [Machine], entries: [Entry]) -> Bool {
  opaque
  is_about(fleet, entries)
    and (every size in 0..=entries.size { is_safe(fleet, entries[..size]) })
    and (every size in 0..=entries.size { ends_safely(fleet, entries[..size]) })
    and heeds_withdrawals(entries)
    and every id, machine in machines {
      recoveries(entries, id) <= machine.finished
        and accepted(entries, id) <= asked(machine)
        and latest_mark(entries, id) <= machine.changes
        and if is_withdrawn(entries, id) { machine.is_told }
    }
}

// The leader had good reason to add the last of these entries, given any report that it just heard.
pub spec fn is_justified(leader: Coordinator, heard: Report?, entries: [Entry]) -> Bool {
  before = leader.replica.disk.log
  entries.size == before.size + 1
    and agree(before, entries, before.size)
    and match entries[before.size].decision {
      :approve(machine) => leader.replica.is_leader()
        and leader.planned.has_room_for(machine)
        and waiting(before).has(machine)
      :enqueue(machine) => heard is some(:wants(reboot))
        and reboot.machine == machine
        and approvals(before, machine) < reboot.number
        and may_follow(before, :enqueue(machine))
      :recover(machine) => leader.replica.is_leader()
        and heard is some(:healthy_after(reboot))
        and reboot.machine == machine
        and recoveries(before, machine) < reboot.number
      :withdraw(machine) => heard is some(:takes_back(reboot))
        and reboot.machine == machine
        and approvals(before, machine) < reboot.number
        and may_follow(before, :withdraw(machine))
      :mark(change) => heard == :observed(change)
      :take_office => true
    }
}

pub spec fn is_truthful(report: Report, machines: [Machine]) -> Bool {
  match report {
    :wants(reboot) =>
      reboot.machine < machines.size and reboot.number <= asked(machines[reboot.machine])
    :takes_back(reboot) => reboot.machine < machines.size
      and reboot.number <= asked(machines[reboot.machine])
      and machines[reboot.machine].is_told
    :healthy_after(reboot) =>
      reboot.machine < machines.size and reboot.number <= machines[reboot.machine].finished
    :observed(change) =>
      change.machine < machines.size and change.number <= machines[change.machine].changes
  }
}

pub spec fn is_committed_in(answer: Answer, chosen: [Entry]) -> Bool {
  match answer {
    :go_ahead(reboot) => reboot.number <= approvals(chosen, reboot.machine)
    :noted(reboot) => reboot.number <= recoveries(chosen, reboot.machine)
    :withdrawn(machine) => is_withdrawn(chosen, machine)
    :marked(change) => change.number <= latest_mark(chosen, change.machine)
  }
}

proof fn accepted_grows(entries: [Entry], size: Int, id: MachineId) {
  require 0 <= size <= entries.size
  claim accepted(entries[..size], id) <= accepted(entries, id)

  if size < entries.size { accepted_grows(entries[..entries.size - 1], size, id) }
}

pub proof fn mark_grows(entries: [Entry], size: Int, id: MachineId) {
  require 0 <= size <= entries.size
  claim latest_mark(entries[..size], id) <= latest_mark(entries, id)

  if size < entries.size { mark_grows(entries[..entries.size - 1], size, id) }
}

pub proof fn mark_is_counted(entries: [Entry], at: Int, change: Change) {
  require 0 <= at < entries.size, entries[at].decision == :mark(change)
  claim change.number <= latest_mark(entries, change.machine)
}

pub proof fn counts_grow(shorter: [Entry], longer: [Entry]) {
  require agree(shorter, longer, shorter.size)
  claim every id: Size {
    approvals(shorter, id) <= approvals(longer, id)
      and recoveries(shorter, id) <= recoveries(longer, id)
  }

  claim every id: Size { latest_mark(shorter, id) <= latest_mark(longer, id) }
  claim every id: Size {
    if is_withdrawn(shorter, id) { is_withdrawn(longer, id) }
  }
}

pub proof fn prefix_is_prudent(
  fleet: Fleet,
  machines: [Machine],
  shorter: [Entry],
  longer: [Entry],
) {
  require agree(shorter, longer, shorter.size), is_prudent(fleet, machines, longer)
  claim is_prudent(fleet, machines, shorter)

  counts_grow(shorter, longer)
  prove every id: Size { accepted(shorter, id) <= accepted(longer, id) } by {
    accepted_grows(longer, shorter.size, id)
  }
}

// Every log is the start of some leader's, and so is the committed one.
pub proof fn all_logs_are_prudent(fleet: Fleet, machines: [Machine], h: History, node: Size) {
  require h.is_valid(), every term: Size { is_prudent(fleet, machines, h.led(term)) }
  claim is_prudent(fleet, machines, h.log(node)), is_prudent(fleet, machines, h.chosen)

  prefix_is_prudent(fleet, machines, h.log(node), h.led(h.log(node).last()?.term else 0))
}

pub proof fn justified_is_prudent(
  machines: [Machine],
  leader: Coordinator,
  heard: Report?,
  entries: [Entry],
) {
  spec fleet = leader.planned.fleet
  spec before = leader.replica.disk.log

  require leader.keeps_books(),
    is_justified(leader, heard, entries),
    is_prudent(fleet, machines, before)
  require machines.size == fleet.hosts.size
  require if heard is some(report) { is_truthful(report, machines) }

  claim is_prudent(fleet, machines, entries)

  decision = entries[before.size].decision
  prove entries == before + [entries[before.size]]
  prove every id: Size {
    approvals(entries, id) == approvals(before, id) + Int(decision == :approve(id))
      and recoveries(entries, id) == recoveries(before, id) + Int(decision == :recover(id))
      and is_withdrawn(entries, id) == (is_withdrawn(before, id) or decision == :withdraw(id))
      and latest_mark(entries, id) == log.mark_after(latest_mark(before, id), decision, id)
  }

  if decision is :approve(machine) {
    ledger_sees_spare_copies(leader.planned, before, machine)
    withdrawals.withdrawn_stays_out(before, machine)
  }

  withdrawals.one_more_heeds(before, entries)
  prove waiting(entries) == log.queue_after(waiting(before), decision)
  prove is_safe(fleet, before)
  prove every id, service in fleet.services {
    copies_left(fleet, entries, id) >= service.minimum
  } by {
    if decision is :approve(machine) {
      // The leader saw a spare copy by a count that's no higher, and the approval takes at most
      // one.
      prove copies_left(fleet, before, id) >= copies_up(fleet, leader.planned.tallies, id)
      count_differs_at(
        range_list(0, fleet.hosts.size),
        machine,
        host => fleet.hosts[host].services.has(id)
          and approvals(before, host) <= recoveries(before, host),
        host => fleet.hosts[host].services.has(id)
          and approvals(entries, host) <= recoveries(entries, host),
      )
    }
  }
}
