// The rules that a coordinator follows. They keep the fleet safe in whatever order they're called,
// and node.stet decides when to call them.
import ./fleet { Fleet, MachineId }
import ./ledger { Ledger }
import ./log { Decision, Entry, approvals, is_withdrawn, latest_mark, recoveries, waiting }
import ./machine { Answer, Reboot, Report }
import ./replica { NodeId, Packet, Replica, Storage }

pub type Coordinator {
  pub readonly replica: Replica,

  // Machines are only told what's in this ledger, which has the first `applied` committed entries.
  pub readonly settled: Ledger,
  pub readonly applied: Size = 0,

  // A leader decides by this one, which has its whole log, since any entry may yet be committed.
  pub readonly planned: Ledger,
}

// Each ledger is what it's meant to be. That takes the other coordinators' help, so it's proved of
// the whole cluster, in safety/.
pub spec fn Coordinator.keeps_books(self) -> Bool {
  @applied <= @replica.committed <= @replica.disk.log.size
    and @planned.fleet == @settled.fleet
    and @settled.summarizes(@replica.disk.log[..@applied])
    and if @replica.is_leader() { @planned.summarizes(@replica.disk.log) }
}

// Its log is that of `before`, with this one decision added.
pub spec fn Coordinator.has_logged(self, before: Coordinator, decision: Decision) -> Bool {
  @replica.disk.log == before.replica.disk.log + [Entry { term: @replica.disk.term, decision }]
}

pub fn Coordinator.new(fleet: Frozen<Fleet>, id: NodeId, cluster_size: Size) -> Coordinator {
  start(fleet, Replica(id, cluster_size, Storage {}))
}

// Starts again after a crash, with only what's on the disk.
pub fn Coordinator.restart(edit self) {
  claim @replica.disk == old @replica.disk
  claim @replica.role == :follower and @replica.committed == 0 and @applied == 0
  claim @settled.summarizes([]) and @planned.summarizes([])

  self = start(@settled.fleet, Replica(@replica.id, @replica.cluster_size, @replica.disk))
}

fn start(fleet: Frozen<Fleet>, replica: Replica) -> Coordinator {
  Coordinator { replica, settled: Ledger(fleet), planned: Ledger(fleet) }
}

pub fn Coordinator.stand_for_election(edit self) -> List<Packet> { @replica.stand_for_election() }

pub fn Coordinator.receive(edit self, packet: Packet) -> Packet? { @replica.receive(packet) }

pub fn Coordinator.replicate(edit self, is_heartbeat: Bool) -> List<Packet> {
  @replica.replicate(is_heartbeat)
}

pub fn Coordinator.commit(edit self) { @replica.commit() }

// A new leader can't tell which of its last entries were committed, so it counts them all. An
// approval that isn't in its log was never committed, and so never reached a machine.
pub fn Coordinator.take_office(edit self) {
  claim if (old self).keeps_books() { @keeps_books() }
  claim if (old @replica).has_won() { @replica.is_new_leader() }

  if not @replica.take_office() { return }
  @planned = @settled
  for at in @applied..@replica.disk.log.size {
    invariant if (old self).keeps_books() { @planned.summarizes(@replica.disk.log[..at]) }

    @planned.apply(@replica.disk.log[at].decision)
  }
}

// A leader logs what's new in a report. If that was committed already, its sender must have
// missed its answer, and gets it again.
pub fn Coordinator.hear(edit self, report: Report) -> Answer? {
  spec entries = (old @replica).disk.log
  spec is_leader = (old self).keeps_books() and old @replica.is_leader()

  claim if is_leader {
    result == answer_due(entries[..old @applied], report)
      and if news_in(entries, report) is some(decision) {
        @has_logged(old self, decision)
      } else {
        self == old self
      }
  }

  if not @replica.is_leader() { return none }
  match report {
    :wants(reboot) => {
      tally = @planned.tallies[reboot.machine]
      if tally.is_next(reboot.number) and not tally.is_waiting { @decide(:enqueue(reboot.machine)) }
      if @settled.tallies[reboot.machine].approved == reboot.number { return :go_ahead(reboot) }
    }
    :healthy_after(reboot) => {
      tally = @planned.tallies[reboot.machine]
      if tally.is_cleared() and reboot.number == tally.approved {
        @decide(:recover(reboot.machine))
      }

      if @settled.tallies[reboot.machine].recovered == reboot.number { return :noted(reboot) }
    }
    :takes_back(reboot) => {
      // This is logged even if the request isn't, since that may still be on its way.
      if @planned.tallies[reboot.machine].is_next(reboot.number) {
        @decide(:withdraw(reboot.machine))
      }

      tally = @settled.tallies[reboot.machine]
      if tally.is_withdrawn { return :withdrawn(reboot.machine) }

      // It's too late, and the machine holds a spare copy until it has had this reboot.
      if tally.approved == reboot.number { return :go_ahead(reboot) }
    }
    :observed(change) => {
      if change.number > @planned.tallies[change.machine].mark { @decide(:mark(change)) }
      if @settled.tallies[change.machine].mark == change.number { return :marked(change) }
    }
  }

  none
}

// What a report adds to a log that has these entries: the request for a machine's next reboot or
// its withdrawal, the end of the one that it was cleared for, or a failure or a repair that's later
// than any it has.
pub spec fn news_in(entries: [Entry], report: Report) -> Decision? {
  match report {
    :wants(Reboot { machine, number }) => {
      is_new = is_undecided(entries, machine, number) and not waiting(entries).has(machine)
      if is_new { :enqueue(machine) } else { none }
    }
    :takes_back(Reboot { machine, number }) => {
      if is_undecided(entries, machine, number) { :withdraw(machine) } else { none }
    }
    :healthy_after(Reboot { machine, number }) => {
      is_down = recoveries(entries, machine) < number == approvals(entries, machine)
      if is_down { :recover(machine) } else { none }
    }
    :observed(change) => if change.number > latest_mark(entries, change.machine) {
      :mark(change)
    } else {
      none
    }
  }
}

// All of the machine's earlier reboots are over, and this one is neither approved nor withdrawn.
spec fn is_undecided(entries: [Entry], machine: MachineId, number: Size) -> Bool {
  approvals(entries, machine) == number - 1 <= recoveries(entries, machine)
    and not is_withdrawn(entries, machine)
}

// The answer that a report has earned, once these entries are committed.
pub spec fn answer_due(entries: [Entry], report: Report) -> Answer? {
  match report {
    :takes_back(reboot) if is_withdrawn(entries, reboot.machine) => :withdrawn(reboot.machine)
    :wants(reboot) | :takes_back(reboot) if approvals(entries, reboot.machine) == reboot.number =>
      :go_ahead(reboot)
    :healthy_after(reboot) if recoveries(entries, reboot.machine) == reboot.number => :noted(reboot)
    :observed(change) if latest_mark(entries, change.machine) == change.number => :marked(change)
    else => none
  }
}

// A leader approves one waiting machine, and returns false if none can safely reboot.
pub fn Coordinator.approve_next(edit self) -> Bool {
  claim if old @replica.is_leader() and (old @planned).next_to_approve() is some(machine) {
    result and @has_logged(old self, :approve(machine))
  } else {
    not result and self == old self
  }

  if not @replica.is_leader() { return false }
  machine = @planned.next_to_approve() else return false
  @decide(:approve(machine))
  true
}

fn Coordinator.decide(edit self, decision: Decision) {
  claim if (old self).keeps_books() { @keeps_books() }

  @replica.propose(decision)
  @planned.apply(decision)
}

pub fn Coordinator.has_unapplied(self) -> Bool { @applied < @replica.committed }

// Applies one committed entry. A leader also returns the news for whoever is waiting for it.
pub fn Coordinator.apply_next(edit self) -> Answer? {
  claim if (old self).keeps_books() { @keeps_books() }
  claim @applied == old @applied + Int((old self).has_unapplied())
  claim if (old self).keeps_books() and (old self).has_unapplied() and @replica.is_leader() {
    entries = @replica.disk.log[..@applied]
    match entries[@applied - 1].decision {
      :approve(id) => result is some(:go_ahead(reboot))
        and reboot.machine == id
        and reboot.number == approvals(entries, id)
      :recover(id) => result is some(:noted(reboot))
        and reboot.machine == id
        and reboot.number == recoveries(entries, id)
      :mark(change) => result == :marked(change)
      :withdraw(id) => result == :withdrawn(id)
      :take_office | :enqueue(_) => result is none
    }
  }

  if not @has_unapplied() { return none }
  decision = @replica.disk.log[@applied].decision
  @settled.apply(decision)
  @applied += 1

  if not @replica.is_leader() { return none }
  match decision {
    :approve(machine) => :go_ahead(Reboot { machine, number: @settled.tallies[machine].approved })
    :recover(machine) => :noted(Reboot { machine, number: @settled.tallies[machine].recovered })
    :mark(change) => :marked(change)
    :withdraw(machine) => :withdrawn(machine)
    :take_office | :enqueue(_) => none
  }
}
