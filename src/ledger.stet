// What a log's decisions add up to: who is waiting, who is down, and who may go next.
import ./fleet { Fleet, MachineId, ServiceId }
import ./log {
  Decision, Entry, approvals, is_withdrawn, latest_mark, mark_after, queue_after, recoveries,
  waiting,
}

// One machine's reboots and outages so far.
pub data Tally {
  approved: Size = 0,
  recovered: Size = 0,
  is_waiting: Bool = false,
  is_withdrawn: Bool = false,
  mark: Size = 0,  // the number of its latest failure or repair
}

pub fn Tally.is_cleared(self) -> Bool { @approved > @recovered }
pub fn Tally.is_marked_failed(self) -> Bool { @mark % 2 == 1 }
pub fn Tally.is_down(self) -> Bool { @is_cleared() or @is_marked_failed() }

// Whether this reboot is the one that's still to be approved or withdrawn.
pub fn Tally.is_next(self, number: Size) -> Bool {
  number == @approved + 1 and not @is_cleared() and not @is_withdrawn
}

pub type Ledger {
  pub readonly fleet: Frozen<Fleet>,
  pub readonly tallies: List<Tally>,
  pub readonly queue: List<MachineId> = [],  // the oldest request comes first
  healthy: List<Int>,                        // for each service
}
  claim @tallies.size == @fleet.hosts.size and @healthy.size == @fleet.services.size
  claim every service, copies in @healthy { copies == copies_up(@fleet, @tallies, service) }
  claim every machine in @queue { machine < @tallies.size and @tallies[machine].is_waiting }
  claim every machine, tally in @tallies {
    if tally.is_waiting { @queue.has(machine) }
  }

// The copies of a service that are on machines which aren't down.
pub spec fn copies_up(fleet: Fleet, tallies: [Tally], service: Int) -> Int {
  range_list(0, min(fleet.hosts.size, tallies.size))
    .count(id => fleet.hosts[id].services.has(service) and not tallies[id].is_down())
}

// The ledger has just the open requests, approvals, recoveries, withdrawals and marks in these
// entries.
pub spec fn Ledger.summarizes(self, entries: [Entry]) -> Bool {
  @queue == waiting(entries) and every id, tally in @tallies {
    tally.approved == approvals(entries, id)
      and tally.recovered == recoveries(entries, id)
      and tally.is_withdrawn == is_withdrawn(entries, id)
      and tally.mark == latest_mark(entries, id)
  }
}

pub fn Ledger.new(fleet: Frozen<Fleet>) -> Ledger {
  Ledger { fleet, tallies: List.filled(fleet.hosts.size, Tally {}), healthy: fleet.copies }
}

pub fn Ledger.apply(edit self, decision: Decision) {
  claim @fleet == old @fleet
  claim @queue == queue_after(old @queue, decision)
  claim every id, tally in @tallies {
    tally.approved == (old @tallies)[id].approved + Int(decision == :approve(id))
      and tally.recovered == (old @tallies)[id].recovered + Int(decision == :recover(id))
      and tally.is_withdrawn == ((old @tallies)[id].is_withdrawn or decision == :withdraw(id))
      and tally.mark == mark_after((old @tallies)[id].mark, decision, id)
  }

  match decision {
    :take_office => {}
    :enqueue(machine) => {
      @queue.push(machine)
      @tallies[machine].is_waiting = true
    }
    :approve(machine) => {
      @queue.retain(other => other != machine)
      @tallies[machine].is_waiting = false
      tally = @tallies[machine]
      @recount(machine, tally.approved + 1, tally.recovered, tally.mark)
    }
    :recover(machine) => {
      tally = @tallies[machine]
      @recount(machine, tally.approved, tally.recovered + 1, tally.mark)
    }
    :withdraw(machine) => {
      @queue.retain(other => other != machine)
      @tallies[machine].is_waiting = false
      @tallies[machine].is_withdrawn = true
    }
    :mark(change) => {
      tally = @tallies[change.machine]
      @recount(change.machine, tally.approved, tally.recovered, max(tally.mark, change.number))
    }
  }
}

fn Ledger.recount(edit self, machine: MachineId, approved: Size, recovered: Size, mark: Size) {
  before = @tallies[machine]
  after = Tally { ..before, approved, recovered, mark }
  change = Int(before.is_down()) - Int(after.is_down())
  add_to_each(edit @healthy, @fleet.hosts[machine].services, change)
  @tallies[machine] = after
  prove every service, copies in @healthy { copies == copies_up(@fleet, @tallies, service) } by {
    count_differs_at(
      range_list(0, @tallies.size),
      machine,
      id => @fleet.hosts[id].services.has(service) and not (old @tallies)[id].is_down(),
      id => @fleet.hosts[id].services.has(service) and not @tallies[id].is_down(),
    )
  }
}

fn add_to_each(edit counts: [Int], services: [ServiceId], change: Int) {
  proved require services.all_distinct(id => id), every id in services { id < counts.size }
  proved require -1 <= change <= 1, every count in counts { 0 <= count <= 1 << 56 }
  claim never panics
  claim every id, count in counts {
    count == (old counts)[id] + if services.has(id) { change } else { 0 }
  }

  for done, service in services {
    invariant every id, count in counts {
      count == (old counts)[id] + if services[..done].has(id) { change } else { 0 }
    }

    counts[service] += change
  }
}

// The machine isn't marked failed, and each of its services has its minimum with one copy fewer.
pub spec fn Ledger.has_room_for(self, machine: Int) -> Bool {
  0 <= machine < @tallies.size
    and not @tallies[machine].is_marked_failed()
    and every service in @fleet.hosts[machine].services {
      copies_up(@fleet, @tallies, service) - 1 >= @fleet.services[service].minimum
    }
}

// The machine that has waited longest, of those that can safely reboot now.
pub fn Ledger.next_to_approve(self) -> MachineId? {
  claim if result is some(machine) { @has_room_for(machine) and @tallies[machine].is_waiting }

  // Nobody who could safely reboot is left waiting.
  claim if result is none {
    every machine, tally in @tallies { not (tally.is_waiting and @has_room_for(machine)) }
  }

  // Nobody who could safely reboot is passed over for a machine further back in the queue.
  claim if result is some(machine) {
    every place, other in @queue {
      if @has_room_for(other) { @queue[..=place].has(machine) }
    }
  }

  @queue.first_where(
    machine => @fleet.hosts[machine].services.all(service => @has_spare(service))
      and not @tallies[machine].is_marked_failed()
  )
}

fn Ledger.has_spare(self, service: ServiceId) -> Bool {
  @healthy[service] > @fleet.services[service].minimum
}
