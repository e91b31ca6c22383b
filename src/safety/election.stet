// From any state at all, any majority can elect a leader without the others' help.
import /src/coordinator { Coordinator }
import /src/replica { NodeId, Packet, Replica }
import ./history { agree, leader_has_committed }
import ./system { System }

// `running` says which coordinators take part.
pub spec fn is_majority(system: System, running: [Bool]) -> Bool {
  running.size == system.coordinators.size and 2 * running.count_of(true) > running.size
}

// The coordinators that aren't running have done nothing since `before`.
pub spec fn leaves_out_the_rest(system: System, before: System, running: [Bool]) -> Bool {
  system.fleet == before.fleet
    and system.coordinators.size == before.coordinators.size == running.size
    and every id, node in system.coordinators { running[id] or node == before.coordinators[id] }
}

// It leads, and all of a running majority are in its term.
pub spec fn is_in_charge(system: System, running: [Bool], leader: NodeId) -> Bool {
  is_majority(system, running)
    and leader < running.size
    and running[leader]
    and system.replica(leader).is_leader()
    and every id, node in system.coordinators {
      if running[id] { node.replica.disk.term == system.replica(leader).disk.term }
    }
}

// The running coordinator with the most up-to-date log stands until its term is the latest.
pub fn elect(edit system: System, running: [Bool]) -> NodeId {
  proved require is_majority(system, running)
  claim terminates
  claim is_in_charge(system, running, result) and system.replica(result).is_new_leader()
  claim leaves_out_the_rest(system, old system, running) and system.machines == old system.machines

  candidate = most_up_to_date(system.coordinators, running)
  requests = outbid(edit system, running, candidate)
  spec standing = system
  for voter in 0..running.size {
    invariant leaves_out_the_rest(system, standing, running)
      and system.machines == standing.machines
    invariant every request in requests { system.packets.has(request) }
    invariant system.replica(candidate).disk == standing.replica(candidate).disk
    invariant every id in voter..running.size {
      id == candidate or system.coordinators[id] == standing.coordinators[id]
    }

    invariant system.replica(candidate).role is :candidate(votes)
      and votes[candidate]
      and every id in 0..voter {
        if running[id] {
          votes[id] and system.replica(id).disk.term == standing.replica(candidate).disk.term
        }
      }

    if running[voter]
        and voter != candidate
        and requests.first_where(packet => packet.to == voter) is some(request) {
      canvass(edit system, request)
    }
  }

  take_office(edit system, running, candidate)
  candidate
}

pub spec fn is_as_up_to_date(a: Replica, b: Replica) -> Bool {
  (ours, theirs) = (a.disk.log.last()?.term else 0, b.disk.log.last()?.term else 0)
  ours > theirs or (ours == theirs and a.disk.log.size >= b.disk.log.size)
}

fn most_up_to_date(nodes: [Coordinator], running: [Bool]) -> NodeId {
  proved require running.size == nodes.size and running.count_of(true) > 0
  claim never panics
  claim result < nodes.size and running[result]
  claim every id, node in nodes {
    if running[id] { is_as_up_to_date(nodes[result].replica, node.replica) }
  }

  ids: List<NodeId> = List.filled_by(nodes.size, id => id)
  ids
      .filter(id => running[id])
      .max_by(
        id => (nodes[id].replica.disk.log.last()?.term else 0, nodes[id].replica.disk.log.size)
      )
    else panic("a majority isn't empty")
}

// The packet asks for a vote for this candidate.
spec fn asks_for(packet: Packet, candidate: Replica) -> Bool {
  packet.from == candidate.id
    and packet.term == candidate.disk.term
    and packet.message is :ask_for_vote(end)
    and end.size == candidate.disk.log.size
    and end.term == (candidate.disk.log.last()?.term else 0)
}

// The candidate has voted for itself, and these packets ask each of the others.
spec fn is_standing(system: System, id: NodeId, requests: [Packet]) -> Bool {
  id < system.coordinators.size
    and (system.replica(id).role is :candidate(votes) and votes[id])
    and (every peer in 0..system.coordinators.size {
      peer == id or any packet in requests { packet.to == peer }
    })
    and every packet in requests {
      system.packets.has(packet) and asks_for(packet, system.replica(id))
    }
}

fn stand(edit system: System, id: NodeId) -> List<Packet> {
  proved require id < system.coordinators.size
  claim system.is_after_turn_of(id, old system) and is_standing(system, id, result)
  claim system.replica(id).disk.log == (old system).replica(id).disk.log
  claim system.replica(id).disk.term > (old system).replica(id).disk.term

  system.coordinator_moves(id, :stand_for_election).packets
}

// Returns the requests for votes in the last of the elections that the candidate stands in.
fn outbid(edit system: System, running: [Bool], candidate: NodeId) -> List<Packet> {
  proved require candidate < running.size == system.coordinators.size
  claim system.is_after_turn_of(candidate, old system) and is_standing(system, candidate, result)
  claim system.replica(candidate).disk.log == (old system).replica(candidate).disk.log
  claim every id, node in (old system).coordinators {
    if running[id] { node.replica.disk.term < system.replica(candidate).disk.term }
  }

  var latest = 0
  for id, node in system.coordinators {
    if running[id] { latest = max(latest, node.replica.disk.term) }
  }

  var requests = stand(edit system, candidate)
  while system.coordinators[candidate].replica.disk.term <= latest {
    decreases latest - system.replica(candidate).disk.term + 1

    requests = stand(edit system, candidate)
  }

  requests
}

fn take_office(edit system: System, running: [Bool], id: NodeId) {
  proved require is_majority(system, running), id < running.size
  proved require system.replica(id).role is :candidate(votes) and every voter in 0..running.size {
    if running[voter] { votes[voter] }
  }

  claim system.is_after_turn_of(id, old system) and system.replica(id).is_new_leader()
  claim system.replica(id).disk.term == (old system).replica(id).disk.term

  prove system.replica(id).role is :candidate(votes)
    and votes.count_of(true) >= running.count_of(true)
  _ = system.coordinator_moves(id, :take_office)
}

// A voter in an earlier term, whose log isn't ahead, gives its vote, and the candidate counts it.
fn canvass(edit system: System, request: Packet) {
  spec candidate = (old system).replica(request.from)
  spec voter = (old system).replica(request.to)

  proved require system.packets.has(request),
    request.from < system.coordinators.size,
    request.to < system.coordinators.size
  proved require asks_for(request, candidate), candidate.role is :candidate(_)
  proved require voter.disk.term < request.term, is_as_up_to_date(candidate, voter)
  claim only_changes(system, old system, request.from, request.to)
  claim system.replica(request.to).disk.term == request.term
  claim system.replica(request.from).disk == candidate.disk
  claim candidate.role is :candidate(before)
    and system.replica(request.from).role is :candidate(votes)
    and votes == before.with_item_at(request.to, true)

  replies = system.coordinator_moves(request.to, :receive(request)).packets
  if replies.first() is some(reply) { _ = system.coordinator_moves(request.from, :receive(reply)) }
}

// Just these two coordinators have done anything since `before`.
pub spec fn only_changes(system: System, before: System, a: NodeId, b: NodeId) -> Bool {
  system.fleet == before.fleet
    and system.machines == before.machines
    and system.coordinators.size == before.coordinators.size
    and (every id, node in system.coordinators {
      id == a or id == b or node == before.coordinators[id]
    })
    and every packet in before.packets { system.packets.has(packet) }
}

// Nobody can have committed anything in a later term, so the leader has all that is committed.
pub proof fn leader_in_charge_has_all(system: System, running: [Bool], leader: NodeId) {
  spec h = system.history
  spec disk = system.replica(leader).disk

  require is_in_charge(system, running, leader)

  claim agree(h.chosen, disk.log, h.chosen.size)

  unfold h.commits_agree()
  if h.commits.first_where(commit => commit.size == h.chosen.size) is some(last) {
    // One of the running majority stored that commit, and so has reached its term.
    counts_overlap(
      range_list(0, h.size),
      id => running[id],
      id => h.held(id, last.term) > last.size - 1,
    )
    prove any id in 0..h.size { running[id] and h.held(id, last.term) > 0 }
    prove last.term <= disk.term
    leader_has_committed(h, h.chosen.size, disk.term)
  }
}
