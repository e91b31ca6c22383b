// A leader that's in charge can commit its whole log, whatever its followers have on their disks.
import /src/log { Entry }
import /src/replica { NodeId, Packet, Replica }
import ./election { is_in_charge, leaves_out_the_rest, only_changes }
import ./history { has }
import ./system { System }
import ./steps

// How far the leader believes that a coordinator has got.
fn peer(leader: Replica, id: Int) -> replica.Peer {
  if leader.role is :leader(peers) and peers.get(id) is some(found) {
    found
  } else {
    replica.Peer { sent: 0 }
  }
}

// The leader has made no decision since `before`.
spec fn has_same_log(system: System, before: System, leader: NodeId) -> Bool {
  system.replica(leader).is_leader() and system.replica(leader).disk == before.replica(leader).disk
}

// The leader copies its log to each running follower, and then commits and applies all of it.
pub fn commit_all(edit system: System, running: [Bool], leader: NodeId) {
  proved require is_in_charge(system, running, leader), system.replica(leader).is_new_leader()
  claim is_in_charge(system, running, leader) and leaves_out_the_rest(system, old system, running)
  claim system.machines == old system.machines
  claim system.replica(leader).disk == (old system).replica(leader).disk
  claim system.coordinators[leader].applied == system.replica(leader).disk.log.size

  for follower in 0..running.size {
    invariant is_in_charge(system, running, leader)
      and leaves_out_the_rest(system, old system, running)
    invariant system.machines == old system.machines and has_same_log(system, old system, leader)
    invariant every id in 0..running.size {
      if id != leader {
        peer(system.replica(leader), id).stored
          == if id < follower and running[id] { system.replica(leader).disk.log.size } else { 0 }
      }
    }

    if running[follower] and follower != leader { bring_up_to_date(edit system, leader, follower) }
  }

  commit(edit system, running, leader)
  spec committed = system
  while system.coordinators[leader].has_unapplied() {
    invariant system.is_after_turn_of(leader, committed)
      and system.replica(leader) == committed.replica(leader)
    decreases system.replica(leader).committed - system.coordinators[leader].applied

    _ = system.coordinator_moves(leader, :apply_next)
  }
}

fn commit(edit system: System, running: [Bool], leader: NodeId) {
  spec before = (old system).replica(leader)

  proved require is_in_charge(system, running, leader)
  proved require every id in 0..running.size {
    if running[id] { peer(before, id).stored == before.disk.log.size }
  }

  claim system.is_after_turn_of(leader, old system) and has_same_log(system, old system, leader)
  claim system.replica(leader).committed == before.disk.log.size

  prove before.disk.log.last()?.term == before.disk.term by { unfold system.history.leaders_won() }
  proof if before.role is :leader(peers) {
    size = before.disk.log.size
    prove peers.count(each => each.stored >= size)
      == range_list(0, running.size).count(id => peers[id].stored >= size)
    prove running.count_of(true) == range_list(0, running.size).count(id => running[id])
    prove 2 * peers.count(each => each.stored >= size) > before.cluster_size
  }

  _ = system.coordinator_moves(leader, :commit)
}

// The leader and the follower are in one term, and the follower still has what it has confirmed.
spec fn are_in_step(system: System, leader: NodeId, follower: NodeId) -> Bool {
  leader < system.coordinators.size
    and follower < system.coordinators.size
    and leader != follower
    and system.replica(leader).is_leader()
    and system.replica(follower).disk.term == system.replica(leader).disk.term
    and fits(
      system.replica(follower).disk.log,
      system.replica(leader).disk.log,
      peer(system.replica(leader), follower).stored,
    )
}

// An append that starts at `start` of the leader's log would be accepted.
spec fn fits(entries: [Entry], leaders: [Entry], start: Int) -> Bool {
  start == 0 or (0 < start <= leaders.size and has(entries, start - 1, leaders[start - 1].term))
}

// Only these two have done anything since `before`, and only to copy the leader's log.
spec fn only_copies(system: System, before: System, leader: NodeId, follower: NodeId) -> Bool {
  only_changes(system, before, leader, follower)
    and has_same_log(system, before, leader)
    and every id in 0..system.coordinators.size {
      id == follower
        or peer(system.replica(leader), id).stored == peer(before.replica(leader), id).stored
    }
}

fn bring_up_to_date(edit system: System, leader: NodeId, follower: NodeId) {
  proved require are_in_step(system, leader, follower)
  claim terminates
  claim are_in_step(system, leader, follower) and only_copies(system, old system, leader, follower)
  claim peer(system.replica(leader), follower).stored == system.replica(leader).disk.log.size

  size = system.coordinators[leader].replica.disk.log.size
  while peer(system.coordinators[leader].replica, follower).stored < size {
    invariant are_in_step(system, leader, follower)
      and only_copies(system, old system, leader, follower)
    decreases (
      size - peer(system.replica(leader), follower).stored,
      peer(system.replica(leader), follower).sent,
    )

    round_trip(edit system, leader, follower)
  }
}

// Each heartbeat either gets more entries confirmed, or has the leader go back to earlier ones.
fn round_trip(edit system: System, leader: NodeId, follower: NodeId) {
  spec before = peer((old system).replica(leader), follower)

  proved require are_in_step(system, leader, follower)
  proved require before.stored < system.replica(leader).disk.log.size
  claim are_in_step(system, leader, follower) and only_copies(system, old system, leader, follower)
  claim peer(system.replica(leader), follower).stored > before.stored
    or (peer(system.replica(leader), follower).stored == before.stored
      and peer(system.replica(leader), follower).sent < before.sent)

  append = heartbeat(edit system, leader, follower)
  spec end = peer(system.replica(leader), follower).sent
  reply = answer(edit system, append, proof_only(before.sent), proof_only(end))
  take_reply(edit system, reply)
}

fn heartbeat(edit system: System, leader: NodeId, follower: NodeId) -> Packet {
  spec before = peer((old system).replica(leader), follower)

  proved require are_in_step(system, leader, follower)
  claim system.is_after_turn_of(leader, old system)
    and only_copies(system, old system, leader, follower)
  claim peer(system.replica(leader), follower).stored == before.stored
  claim before.sent < peer(system.replica(leader), follower).sent
    or before.sent == system.replica(leader).disk.log.size
  claim system.packets.has(result) and result.to == follower
  claim system.replica(leader)
    .sends(result, before.sent, peer(system.replica(leader), follower).sent)

  packets = system.coordinator_moves(leader, :replicate(true)).packets
  packets.first_where(packet => packet.to == follower) else panic("a heartbeat goes to everyone")
}

// The follower stores the entries from `start` to `end` if they fit, or else asks for earlier ones.
fn answer(
  edit system: System,
  append: Packet,
  start: ProofOnly<Size>,
  end: ProofOnly<Size>,
) -> Packet {
  spec leader = (old system).replica(append.from)
  spec before = (old system).replica(append.to).disk.log

  proved require are_in_step(system, append.from, append.to),
    system.packets.has(append),
    leader.sends(append, start, end)
  claim system.is_after_turn_of(append.to, old system)
    and system.packets == old system.packets + [result]
  claim system.replica(append.to).disk.term == append.term
  claim result.from == append.to and result.to == append.from and result.term == append.term
  claim if fits(before, leader.disk.log, start) {
    result.message == :stored(end)
      and fits(system.replica(append.to).disk.log, leader.disk.log, end)
  } else {
    result.message is :resend_from(earlier)
      and earlier < start
      and system.replica(append.to).disk.log == before
  }

  // Terms only rise along a log, so the term that differs begins before `start`.
  proof steps.log_is_sorted(system.history, append.to)
  replies = system.coordinator_moves(append.to, :receive(append)).packets
  replies[0]
}

fn take_reply(edit system: System, reply: Packet) {
  spec before = peer((old system).replica(reply.to), reply.from)

  proved require reply.to < system.coordinators.size,
    reply.from < system.coordinators.size,
    system.packets.has(reply)
  proved require system.replica(reply.to).is_leader(),
    system.replica(reply.to).disk.term == reply.term
  proved require reply.message is :stored(_) | :resend_from(_)
  claim system.is_after_turn_of(reply.to, old system)
    and only_copies(system, old system, reply.to, reply.from)
  claim if reply.message is :stored(size) {
    peer(system.replica(reply.to), reply.from).stored == max(before.stored, size)
  }

  claim if reply.message is :resend_from(start) {
    peer(system.replica(reply.to), reply.from).stored == before.stored
      and peer(system.replica(reply.to), reply.from).sent <= max(before.stored, start)
  }

  _ = system.coordinator_moves(reply.to, :receive(reply))
}
