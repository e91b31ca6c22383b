// Ties the real replicas and their packets to a history.
import /src/log { Entry, Term }
import /src/replica { Append, NodeId, Packet, Replica }
import ./history { History, agree, ends_at, has }
import ./steps { grows }

// The replica's state is what the history says, and all that it believes of others is true.
pub spec fn reflects(h: History, replica: Replica) -> Bool {
  (id, term, entries) = (replica.id, replica.disk.term, replica.disk.log)
  id < h.size
    and replica.cluster_size == h.size
    and h.term(id) == term
    and h.log(id) == entries
    and h.vote(id, term) == replica.disk.voted_for
    and agree(h.chosen, entries, replica.committed)
    and h.is_committed(replica.committed, term)
    and match replica.role {
      :follower => true
      :candidate(votes) => votes.size == h.size
        and h.leader(term) != id
        and ends_at(entries, h.opening(id, term))
        and every voter in 0..h.size {
          if votes[voter] { h.vote(voter, term) == id }
        }
      :leader(peers) => peers.size == h.size
        and h.leader(term) == id
        and h.led(term) == entries
        and peers[id].stored == entries.size
        and every peer in 0..h.size {
          peers[peer].stored <= h.held(peer, term)
            and peers[peer].stored <= peers[peer].sent <= entries.size
        }
    }
}

// What the packet says is true, and will be however late it arrives.
pub spec fn backs(h: History, packet: Packet) -> Bool {
  opaque
  packet.from < h.size and packet.term <= h.term(packet.from) and match packet.message {
    :ask_for_vote(end) => h.opening(packet.from, packet.term) == end
    :vote => h.vote(packet.from, packet.term) == packet.to
    :append(append) => is_part_of(append, h.led(packet.term))
      and h.led(packet.term).size > 0
      and h.is_committed(append.committed, packet.term)
    :stored(size) => size <= h.held(packet.from, packet.term)
    :resend_from(_) => true
  }
}

pub spec fn is_part_of(append: Append, entries: [Entry]) -> Bool {
  start = append.previous.size
  start + append.entries.size <= entries.size
    and (start == 0 or has(entries, start - 1, append.previous.term))
    and every at in start..start + append.entries.size { entries[at] == append.entries[at - start] }
}

pub proof fn commits_last(
  h: History,
  g: History,
  actor: NodeId,
  size: Int,
  term: Term,
  later: Term,
) {
  require grows(h, g, actor), h.is_committed(size, term), term <= later
  claim g.is_committed(size, later)
}

pub proof fn packet_stays_true(h: History, g: History, actor: NodeId, packet: Packet) {
  require grows(h, g, actor), backs(h, packet)
  claim backs(g, packet)
}

pub proof fn bystander_is_unaffected(h: History, g: History, actor: NodeId, replica: Replica) {
  require grows(h, g, actor), reflects(h, replica), replica.id != actor
  claim reflects(g, replica)
}

pub proof fn growth_adds_up(f: History, g: History, h: History, actor: NodeId) {
  require grows(f, g, actor), grows(g, h, actor)
  claim grows(f, h, actor)
}
