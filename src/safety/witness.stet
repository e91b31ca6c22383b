// Calls each of a coordinator's rules, and records in the history what it did.
import /src/coordinator { Coordinator }
import /src/log { Entry }
import /src/machine { Answer, Report }
import /src/moves { Move, Sent, Step }
import /src/replica { Append, LogEnd, NodeId, Packet, Replica, is_merge }
import ./history { History, has, leader_has_committed }
import ./minimums { is_about, is_committed_in, is_justified }
import ./replicas { backs, reflects, commits_last, growth_adds_up, packet_stays_true, is_part_of }
import ./steps {
  grows, is_copy, after_entering, after_voting, after_writing, after_copying, after_committing,
}

pub spec fn is_sound(h: History, node: Coordinator) -> Bool {
  h.is_valid() and reflects(h, node.replica) and node.keeps_books()
}

pub spec fn is_step(
  h: History,
  before: Coordinator,
  g: History,
  after: Coordinator,
  heard: Report?,
) -> Bool {
  after.replica.id == before.replica.id
    and after.settled.fleet == before.settled.fleet
    and grows(h, g, before.replica.id)
    and is_sound(g, after)
    and every term: Size {
      g.led(term) == h.led(term) or is_justified(before, heard, g.led(term))
    }
}

spec fn end_of(replica: Replica) -> LogEnd {
  LogEnd { term: replica.disk.log.last()?.term else 0, size: replica.disk.log.size }
}

pub fn make(edit node: Coordinator, edit h: ProofOnly<History>, move: Move) -> Sent {
  proved require is_sound(h, node)
  proved require if move is :receive(packet) { backs(h, packet) and packet.to == node.replica.id }
  proved require is_about(node.settled.fleet, node.replica.disk.log)
  proved require if move is :hear(report) { report.machine() < node.settled.tallies.size }
  claim is_step(old h, old node, h, node, move.heard())
  claim never panics except [replica.next_term]
  claim moves.make(old node, move) == Step { move, after: node, sent: result }
  claim every packet in result.packets { backs(h, packet) }
  claim if result.answer is some(answer) { is_committed_in(answer, h.chosen) }

  var sent = Sent {}
  match move {
    :restart => restart(edit node, h)
    :stand_for_election => sent.packets = stand_for_election(edit node, edit h)
    :take_office => take_office(edit node, edit h)
    :replicate(is_heartbeat) => sent.packets = replicate(edit node, h, is_heartbeat)
    :commit => commit(edit node, edit h)
    :receive(packet) => if receive(edit node, edit h, packet) is some(reply) {
      sent.packets = [reply]
    }
    :hear(report) => sent.answer = hear(edit node, edit h, report)
    :approve_next => approve_next(edit node, edit h)
    :apply_next => sent.answer = apply_next(edit node, h)
  }

  sent
}

fn restart(edit node: Coordinator, h: ProofOnly<History>) {
  proved require is_sound(h, node)
  claim never panics
  claim is_step(h, old node, h, node, none)

  node.restart()
}

fn stand_for_election(edit node: Coordinator, edit h: ProofOnly<History>) -> List<Packet> {
  proved require is_sound(h, node)
  claim is_step(old h, old node, h, node, none)
  claim every packet in result { backs(h, packet) }

  spec start = h
  spec before = node.replica
  packets = node.stand_for_election()
  spec entered = after_entering(h, before.id, node.replica.disk.term, end_of(before))
  proof steps.entering_is_safe(h, before.id, node.replica.disk.term, end_of(before))
  proof steps.voting_is_safe(entered, before.id, before.id, end_of(before))
  h = proof_only(after_voting(entered, before.id, before.id))
  proof commits_last(
    start, h, before.id, before.committed, before.disk.term, node.replica.disk.term,
  )
  packets
}

fn take_office(edit node: Coordinator, edit h: ProofOnly<History>) {
  proved require is_sound(h, node)
  proved require is_about(node.settled.fleet, node.replica.disk.log)
  claim never panics
  claim is_step(old h, old node, h, node, none)

  spec before = node.replica
  node.take_office()
  proof if before.role is :candidate(votes) and node.replica.is_leader() {
    prove h.has_won(before.id, before.disk.term) by {
      unfold h.has_won(before.id, before.disk.term)
      prove votes.count(vote => vote) == range_list(0, h.size).count(voter => votes[voter])
    }
  }

  proof if node.replica.disk.log.size > before.disk.log.size {
    steps.writing_is_safe(h, before.id, node.replica.disk.log)
  }

  h = proof_only(after_deciding(h, before, node.replica))
}

fn replicate(edit node: Coordinator, h: ProofOnly<History>, is_heartbeat: Bool) -> List<Packet> {
  proved require is_sound(h, node)
  claim never panics
  claim is_step(h, old node, h, node, none)
  claim every packet in result { backs(h, packet) }

  node.replicate(is_heartbeat)
}

fn commit(edit node: Coordinator, edit h: ProofOnly<History>) {
  proved require is_sound(h, node)
  claim never panics
  claim is_step(old h, old node, h, node, none)

  spec before = node.replica
  node.commit()
  spec end = LogEnd { term: before.disk.term, size: node.replica.committed }
  proof if before.role is :leader(peers) and end.size != before.committed {
    prove h.is_on_majority(end.size - 1, end.term) by {
      prove peers.count(peer => peer.stored >= end.size)
        == range_list(0, h.size).count(id => peers[id].stored >= end.size)
    }

    steps.committing_is_safe(h, before.id, end)
  }

  h = proof_only(if end.size != before.committed { after_committing(h, end) } else { h })
}

fn receive(edit node: Coordinator, edit h: ProofOnly<History>, packet: Packet) -> Packet? {
  proved require is_sound(h, node), backs(h, packet), packet.to == node.replica.id
  claim never panics
  claim is_step(old h, old node, h, node, none)
  claim if result is some(reply) { backs(h, reply) }

  spec start = h
  spec before = node.replica
  spec id = before.id
  spec end = end_of(before)
  proof if packet.term > before.disk.term { steps.entering_is_safe(h, id, packet.term, end) }
  spec entered = if packet.term > before.disk.term {
    after_entering(h, id, packet.term, end)
  } else {
    h
  }

  prove grows(start, entered, id), entered.is_valid()
  proof packet_stays_true(start, entered, id, packet)
  proof commits_last(start, entered, id, before.committed, before.disk.term, entered.term(id))
  proof unfold backs(entered, packet)

  reply = node.receive(packet)
  spec after = node.replica
  if reply?.message is some(:vote) {
    proof steps.voting_is_safe(entered, id, packet.from, end)
    h = proof_only(after_voting(entered, id, packet.from))
    prove reflects(h, after)
  } else if reply?.message is some(:stored(size)) and packet.message is :append(append) {
    proof following_is_copying(entered, id, append, after.disk.log)
    proof steps.copying_is_safe(entered, id, size, after.disk.log)
    proof leader_has_committed(entered, before.committed, packet.term)
    proof leader_has_committed(entered, append.committed, packet.term)
    h = proof_only(after_copying(entered, id, size, after.disk.log))
    prove h.is_committed(after.committed, packet.term)
    prove reflects(h, after)
  } else {
    h = proof_only(entered)
    prove reflects(h, after)
  }

  proof growth_adds_up(start, entered, h, id)
  prove after.disk.log[..node.applied] == before.disk.log[..node.applied]
  reply
}

// A follower compares only terms, but entries from one term at one place are the same entry.
proof fn following_is_copying(h: History, node: NodeId, append: Append, after: [Entry]) {
  spec (before, leaders) = (h.log(node), h.led(h.term(node)))
  spec start = append.previous.size

  require h.logs_match(), is_part_of(append, leaders)
  require start == 0 or has(before, start - 1, append.previous.term)
  require is_merge(before, after, start, append.entries)

  claim is_copy(before, after, leaders, start + append.entries.size)
}

fn hear(edit node: Coordinator, edit h: ProofOnly<History>, report: Report) -> Answer? {
  proved require is_sound(h, node)
  proved require report.machine() < node.settled.tallies.size
  claim never panics
  claim is_step(old h, old node, h, node, report)
  claim if result is some(answer) { is_committed_in(answer, h.chosen) }

  spec before = node.replica
  proof minimums.counts_grow(before.disk.log[..node.applied], h.chosen)
  answer = node.hear(report)
  proof if node.replica.disk.log.size > before.disk.log.size {
    steps.writing_is_safe(h, before.id, node.replica.disk.log)
  }

  h = proof_only(after_deciding(h, before, node.replica))
  answer
}

fn approve_next(edit node: Coordinator, edit h: ProofOnly<History>) {
  proved require is_sound(h, node)
  claim never panics
  claim is_step(old h, old node, h, node, none)

  spec before = node.replica
  _ = node.approve_next()
  proof if node.replica.disk.log.size > before.disk.log.size {
    steps.writing_is_safe(h, before.id, node.replica.disk.log)
  }

  h = proof_only(after_deciding(h, before, node.replica))
}

// The history after a step in which a leader added one entry to its log, or none.
spec fn after_deciding(h: History, before: Replica, after: Replica) -> History {
  if after.disk.log.size > before.disk.log.size {
    after_writing(h, after.id, after.disk.log)
  } else {
    h
  }
}

fn apply_next(edit node: Coordinator, h: ProofOnly<History>) -> Answer? {
  proved require is_sound(h, node)
  proved require is_about(node.settled.fleet, node.replica.disk.log)
  claim never panics
  claim is_step(h, old node, h, node, none)
  claim if result is some(answer) { is_committed_in(answer, h.chosen) }

  answer = node.apply_next()
  proof minimums.counts_grow(node.replica.disk.log[..node.applied], h.chosen)
  answer
}
