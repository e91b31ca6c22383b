// The real coordinators and machines, in the worst world that they could meet. Any rule may fire
// at any time, and any message that was ever sent may arrive any number of times, or never. What
// is claimed of a System holds after every such sequence of steps.
import /src/coordinator { Coordinator }
import /src/fleet { Fleet, MachineId }
import /src/machine { Answer, Machine, Report }
import /src/replica { NodeId, Packet }
import ./history { History, agree }
import ./minimums { is_committed_in, is_prudent, is_truthful }
import ./replicas { backs, bystander_is_unaffected, packet_stays_true, reflects }
import ./witness { Move }

pub type System {
  pub readonly fleet: Frozen<Fleet>,
  pub readonly coordinators: List<Coordinator>,
  pub readonly machines: List<Machine>,

  // All that has ever been sent.
  pub readonly packets: List<Packet> = [],
  pub readonly reports: List<Report> = [],
  pub readonly answers: List<Answer> = [],

  pub readonly history: ProofOnly<History>,
}
  claim @history.is_valid() and @history.size == @coordinators.size
  claim every id, node in @coordinators {
    node.replica.id == id and reflects(@history, node.replica)
  }
  claim every node in @coordinators { node.keeps_books() and node.settled.fleet == @fleet }
  claim every packet in @packets { backs(@history, packet) }

  claim every term: Size { is_prudent(@fleet, @machines, @history.led(term)) }
  claim every report in @reports { is_truthful(report, @machines) }
  claim every answer in @answers { is_committed_in(answer, @history.chosen) }

  // A machine has had a go-ahead for each reboot that it has started.
  claim @machines.size == @fleet.hosts.size
  claim every id, machine in @machines {
    started = machine.finished + Int(machine.phase == :rebooting)
    machine.id == id
      and (started == 0 or any answer in @answers {
        answer is :go_ahead(reboot) and reboot.machine == id and reboot.number == started
      })
  }

  // What has been committed is never changed or taken back.
  claim every method {
    agree((old @history).chosen, @history.chosen, (old @history).chosen.size)
  }

pub fn System.new(fleet: Frozen<Fleet>, cluster_size: Size) -> System {
  machines = List.filled_by(fleet.hosts.size, id => Machine(id))
  System {
    fleet,
    coordinators: List.filled_by(cluster_size, id => Coordinator(fleet, id, cluster_size)),
    machines,
    history: proof_only(History { size: cluster_size }),
  }
}

// One coordinator follows one rule.
pub fn System.coordinator_moves(edit self, id: NodeId, move: Move) {
  require id < @coordinators.size
  require match move {
    :receive(packet) => @packets.has(packet) and packet.to == id
    :hear(report) => @reports.has(report)
    else => true
  }

  spec before = @history
  spec actor = @coordinators[id]
  proof minimums.all_logs_are_prudent(@fleet, @machines, before, id)
  sent = witness.make(edit @coordinators[id], edit @history, move)
  prove every other, node in @coordinators { reflects(@history, node.replica) } by {
    if other != id { bystander_is_unaffected(before, @history, id, node.replica) }
  }

  prove every packet in @packets { backs(@history, packet) } by {
    packet_stays_true(before, @history, id, packet)
  }

  prove every term: Size { is_prudent(@fleet, @machines, @history.led(term)) } by {
    if @history.led(term) != before.led(term) {
      minimums.justified_is_prudent(@machines, actor, move.heard(), @history.led(term))
    }
  }

  proof minimums.counts_grow(before.chosen, @history.chosen)
  @packets.extend(sent.packets)
  if sent.answer is some(answer) { @answers.push(answer) }
}

pub type MachineMove = ask | come_back | report | hear(Answer)

pub fn System.machine_moves(edit self, id: MachineId, move: MachineMove) {
  require if move is :hear(answer) { @answers.has(answer) }

  match move {
    :ask => @machines[id].ask()
    :come_back => @machines[id].come_back()
    :report => if @machines[id].report() is some(report) { @reports.push(report) }
    :hear(answer) => @machines[id].hear(answer)
  }
}
