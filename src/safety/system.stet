// The real coordinators and machines, in the worst world that they could meet. Any rule may fire
// at any time, and any message that was ever sent may arrive any number of times, or never. What
// is claimed of a System holds after every such sequence of steps.
import /src/coordinator { Coordinator }
import /src/fleet { Fleet, MachineId }
import /src/log { is_withdrawn, recoveries }
import /src/machine { Answer, Machine, Report }
import /src/moves { Move, Run, Sent, Step }
import /src/network { Mail }
import /src/replica { NodeId, Packet, Replica }
import ./history { History, agree }
import ./minimums { asked, is_committed_in, is_prudent, is_truthful }
import ./replicas { backs, bystander_is_unaffected, packet_stays_true, reflects }
import ./witness

pub type System {
  pub readonly fleet: Frozen<Fleet>,
  pub readonly coordinators: List<Coordinator>,
  pub readonly machines: List<Machine>,

  // All that has ever been sent.
  pub readonly packets: List<Packet> = [],
  pub readonly reports: List<Report> = [],
  pub readonly answers: List<Answer> = [],

  pub readonly history: ProofOnly<History>,
}
  claim @history.is_valid() and @history.size == @coordinators.size
  claim every id, node in @coordinators {
    node.replica.id == id and reflects(@history, node.replica)
  }
  claim every node in @coordinators { node.keeps_books() and node.settled.fleet == @fleet }
  claim every packet in @packets { backs(@history, packet) }

  claim every term: Size { is_prudent(@fleet, @machines, @history.led(term)) }
  claim every report in @reports { is_truthful(report, @machines) }
  claim every answer in @answers { is_committed_in(answer, @history.chosen) }

  // A machine has had a go-ahead for each reboot that it has started.
  claim @machines.size == @fleet.hosts.size
  claim every id, machine in @machines {
    started = machine.finished + Int(machine.phase == :rebooting)
    machine.id == id
      and (started == 0 or any answer in @answers {
        answer is :go_ahead(reboot) and reboot.machine == id and reboot.number == started
      })
  }

  // It keeps reporting that it's healthy until that has been committed.
  claim every id, machine in @machines {
    machine.finished - Int(machine.phase == :reporting) <= recoveries(@history.chosen, id)
  }

  // It keeps taking its request back until that has been committed.
  claim every id, machine in @machines {
    if machine.phase == :withdrawn { is_withdrawn(@history.chosen, id) }
  }

  // Rule 8: a machine that has been told to cancel stays told, and asks for no further reboot.
  claim every method {
    every id, before in old @machines {
      if before.is_told {
        @machines.get(id) is some(machine) and machine.is_told and asked(machine) == asked(before)
      }
    }
  }

  // What has been committed is never changed or taken back.
  claim every method {
    agree((old @history).chosen, @history.chosen, (old @history).chosen.size)
  }

pub fn System.new(fleet: Frozen<Fleet>, cluster_size: Size) -> System {
  machines = List.filled_by(fleet.hosts.size, id => Machine(id))
  System {
    fleet,
    coordinators: List.filled_by(cluster_size, id => Coordinator(fleet, id, cluster_size)),
    machines,
    history: proof_only(History { size: cluster_size }),
  }
}

pub spec fn System.replica(self, id: Int) -> Replica { @coordinators[id].replica }

// One coordinator follows one rule.
pub fn System.coordinator_moves(edit self, id: NodeId, move: Move) -> Sent {
  proved require id < @coordinators.size, @allows(id, move)
  claim moves.make((old @coordinators)[id], move)
    == Step { move, after: @coordinators[id], sent: result }
  claim never panics except [replica.next_term]
  claim @is_after_turn_of(id, old self)
  claim @packets == old @packets + result.packets
  claim @answers == old @answers + if result.answer is some(answer) { [answer] } else { [] }

  spec before = @history
  spec actor = @coordinators[id]
  proof minimums.all_logs_are_prudent(@fleet, @machines, before, id)
  sent = witness.make(edit @coordinators[id], edit @history, move)
  prove every other, node in @coordinators { reflects(@history, node.replica) } by {
    if other != id { bystander_is_unaffected(before, @history, id, node.replica) }
  }

  prove every packet in @packets { backs(@history, packet) } by {
    packet_stays_true(before, @history, id, packet)
  }

  prove every term: Size { is_prudent(@fleet, @machines, @history.led(term)) } by {
    if @history.led(term) != before.led(term) {
      minimums.justified_is_prudent(@machines, actor, move.heard(), @history.led(term))
    }
  }

  proof minimums.counts_grow(before.chosen, @history.chosen)
  @packets.extend(sent.packets)
  if sent.answer is some(answer) { @answers.push(answer) }
  sent
}

// A coordinator can only take in a message that was really sent.
pub spec fn System.allows(self, id: NodeId, move: Move) -> Bool {
  match move {
    :receive(packet) => @packets.has(packet) and packet.to == id
    :hear(report) => @reports.has(report)
    else => true
  }
}

// No other coordinator has changed since `before`, and no machine.
pub spec fn System.is_after_turn_of(self, id: NodeId, before: System) -> Bool {
  @fleet == before.fleet
    and @machines == before.machines
    and @reports == before.reports
    and @coordinators.size == before.coordinators.size
    and every other, node in @coordinators { other == id or node == before.coordinators[other] }
}

pub spec fn System.has_sent(self, mail: Mail) -> Bool {
  match mail {
    :peer(packet) => @packets.has(packet)
    :report(_, report) => @reports.has(report)
    :answer(answer) => @answers.has(answer)
  }
}

// Each of a node's methods claims to make one move, or a run of them. A System can make the same
// run, and ends with the same coordinator, having sent the same mail. So all that's guaranteed of a
// System holds of nodes too, at whatever times they tick, crash and restart.
pub fn System.follow(edit self, id: NodeId, steps: [Step]) {
  spec run = Run { start: (old @coordinators)[id], steps }

  proved require id < @coordinators.size
  proved require Run { start: @coordinators[id], steps }.is_real()
  proved require every step in steps { @allows(id, step.move) }
  claim @coordinators[id] == run.end() and @is_after_turn_of(id, old self)
  claim every mail in run.mail() { @has_sent(mail) }

  for done, step in steps {
    invariant @is_after_turn_of(id, old self) and @coordinators[id] == run.state_after(done)
    invariant every earlier in steps[..done] {
      every mail in earlier.sent.mail() { @has_sent(mail) }
    }

    _ = @coordinator_moves(id, step.move)
  }
}

// In `observe`, the monitor reports the machine's latest failure or repair.
pub type MachineMove = ask | cancel | come_back | report | hear(Answer) | observe

pub fn System.machine_moves(edit self, id: MachineId, move: MachineMove) {
  proved require id < @machines.size, if move is :hear(answer) { @answers.has(answer) }
  claim never panics except [Machine.come_back, Machine.next_reboot]

  // The guarantees go by a machine's own count of its reboots. No message can change that count,
  // end a reboot or make the machine ask for another.
  claim every other, machine in @machines {
    before = (old @machines)[other]
    comes_back =
      other == id and move == :come_back and before.phase == :rebooting and not before.is_failed()
    asks = other == id
      and move == :ask
      and before.phase == :idle
      and not before.is_failed()
      and not before.is_told
    machine.finished == before.finished + Int(comes_back)
      and asked(machine) == asked(before) + Int(asks)
      and if before.phase == :rebooting { comes_back or machine.phase == :rebooting }
  }

  // Nor can a message or a reboot begin or end an outage. A failed machine stays where it was.
  claim every other, machine in @machines {
    before = (old @machines)[other]
    machine.changes == before.changes and if before.is_failed() { machine.phase == before.phase }
  }

  // Only a cancel tells a machine, even a failed one, and from then on it sends no request.
  claim every other, machine in @machines {
    machine.is_told == ((old @machines)[other].is_told or (other == id and move == :cancel))
  }

  claim if @machines[id].is_told {
    every at, report in @reports { at < (old @reports).size or report is not :wants(_) }
  }

  match move {
    :ask => @machines[id].ask()
    :cancel => @machines[id].cancel()
    :come_back => @machines[id].come_back()
    :report => if @machines[id].report() is some(report) { @reports.push(report) }
    :hear(answer) => @machines[id].hear(answer)
    :observe => @reports.push(:observed(@machines[id].latest_change()))
  }
}

// A machine may fail or be repaired at any time, and nobody need be told.
pub fn System.set_failed(edit self, id: MachineId, is_failed: Bool) {
  proved require id < @machines.size
  claim @machines[id].is_failed() == is_failed

  // That doesn't begin or end a reboot.
  claim every other, machine in @machines {
    before = (old @machines)[other]
    machine.phase == before.phase and machine.finished == before.finished
  }

  if is_failed { @machines[id].break_down() } else { @machines[id].repair() }
}
