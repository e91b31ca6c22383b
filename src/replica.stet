// One coordinator's part in electing a leader and replicating the log, by the rules of Raft.
// Nothing here reads a clock, and the methods may be called in any order.
import ./log { Decision, Entry, Term }

// A follower that's far behind catches up by this many entries at a time.
const batch_size = 64

// Coordinators are numbered from 0.
pub type NodeId = Size

pub data Packet { from: NodeId, to: NodeId, term: Term, message: Message }

pub type Message =
  | ask_for_vote(LogEnd)
  | vote
  | append(Append)
  | stored(Size)       // this many of the leader's entries are on the sender's disk
  | resend_from(Size)  // an append didn't fit, and one that starts here might

// The size of a log, and the term of its last entry.
pub data LogEnd { term: Term, size: Size }

// Part of the leader's log, which comes right after `previous`.
pub data Append { previous: LogEnd, entries: List<Entry>, committed: Size }

// All that survives a crash. A step's changes are stored before its packets are sent.
pub data Storage { term: Term = 0, voted_for: NodeId? = none, log: List<Entry> = [] }

pub type Role =
  | follower
  | candidate(List<Bool>)  // whether each coordinator has voted for this one
  | leader(List<Peer>)     // how far each coordinator has got

// How many of its entries a leader has sent to one coordinator, and how many that has confirmed.
pub data Peer { sent: Size, stored: Size = 0 }

pub type Replica {
  pub readonly id: NodeId,
  pub readonly cluster_size: Size,
  pub readonly disk: Storage,
  pub readonly role: Role = :follower,
  pub readonly committed: Size = 0,  // how many of the log's entries are known to be final
}

// Starts for the first time, or again after a crash.
pub fn Replica.new(id: NodeId, cluster_size: Size, take disk: Storage) -> Replica {
  Replica { id, cluster_size, disk }
}

pub fn Replica.is_leader(self) -> Bool { @role is :leader(_) }

// It leads, and no follower has confirmed anything yet.
pub spec fn Replica.is_new_leader(self) -> Bool {
  @role is :leader(peers) and every id, peer in peers { id == @id or peer.stored == 0 }
}

pub spec fn Replica.has_won(self) -> Bool {
  @role is :candidate(votes) and 2 * votes.count_of(true) > @cluster_size
}

// Starts a new term, votes for itself, and asks the others for their votes.
pub fn Replica.stand_for_election(edit self) -> List<Packet> {
  claim @disk.term == old @disk.term + 1 and @disk.log == old @disk.log
  claim @role is :candidate(votes) and (@id >= @cluster_size or votes[@id])
  claim every peer in 0..@cluster_size {
    peer == @id or any packet in result { packet.to == peer }
  }

  claim every packet in result {
    packet == @packet(packet.to, :ask_for_vote(end_of(@disk.log)))
  }

  @disk.term = next_term(@disk.term)
  @disk.voted_for = @id
  @role = :candidate(List.filled_by(@cluster_size, voter => voter == @id))

  var packets = List<Packet>()
  for peer in 0..@cluster_size {
    if peer != @id {
      packets.push(@packet(peer, :ask_for_vote(end_of(@disk.log))))
    }
  }

  packets
}

// This could overflow after 2^56 elections, and is all that the proofs against panics leave out.
pub fn next_term(term: Term) -> Term { term + 1 }

// Becomes the leader if a majority has voted for it, and returns whether it just did.
pub fn Replica.take_office(edit self) -> Bool {
  claim result == (old self).has_won()
  claim if result { @is_new_leader() }

  :candidate(votes) = @role else return false
  if not @is_majority(votes.count(has_voted => has_voted)) { return false }
  @role = :leader(List.filled(@cluster_size, Peer { sent: @disk.log.size }))
  @propose(:take_office)
  true
}

// Adds to the leader's own log. The decision doesn't count until it's committed.
pub fn Replica.propose(edit self, decision: Decision) {
  require @is_leader()

  @disk.log.push(Entry { term: @disk.term, decision })
  @note_stored(@id, @disk.log.size)
}

// A leader sends each follower the entries that it hasn't been sent. A heartbeat also goes to
// those who should have them all, and so finds out about any that were lost.
pub fn Replica.replicate(edit self, is_heartbeat: Bool) -> List<Packet> {
  claim @disk == old @disk and @committed == old @committed and @is_leader() == old @is_leader()
  claim @has_replicated(old @role, @cluster_size, is_heartbeat, result)

  var packets = List<Packet>()
  for peer in 0..@cluster_size {
    invariant @has_replicated(old @role, peer, is_heartbeat, packets)
    invariant every packet in packets { packet.to < peer }

    if peer != @id and @next_append(peer, is_heartbeat) is some(append) {
      packets.push(@packet(peer, :append(append)))
    }
  }

  packets
}

// Each follower of the first `count` that was due an append has its next batch in these packets.
pub spec fn Replica.has_replicated(
  self,
  earlier: Role,
  count: Int,
  is_heartbeat: Bool,
  packets: [Packet],
) -> Bool {
  :leader(before) = earlier else return @role == earlier
  @role is :leader(peers) and peers.size == before.size and every id, peer in peers {
    start = before[id].sent
    is_due = id < count and id != @id and (is_heartbeat or start != @disk.log.size)
    peer.stored == before[id].stored
      and if is_due {
        peer.sent == min(start + batch_size, @disk.log.size)
          and (any packet in packets { packet.to == id })
          and every packet in packets { packet.to != id or @sends(packet, start, peer.sent) }
      } else {
        peer.sent == start
      }
  }
}

// The packet carries this part of the leader's log.
pub spec fn Replica.sends(self, packet: Packet, start: Int, end: Int) -> Bool {
  packet.from == @id
    and packet.term == @disk.term
    and 0 <= start <= end <= @disk.log.size
    and packet.message is :append(append)
    and append.previous == end_of(@disk.log[..start])
    and append.entries == @disk.log[start..end]
}

fn Replica.next_append(edit self, peer: NodeId, is_heartbeat: Bool) -> Append? {
  :leader(peers) = edit @role else return none
  start = peers[peer].sent
  end = min(start + batch_size, @disk.log.size)
  if start == end and not is_heartbeat { return none }
  peers[peer].sent = end
  Append {
    previous: end_of(@disk.log[..start]),
    entries: @disk.log[start..end],
    committed: @committed,
  }
}

// A leader commits its log up to the last entry of its own term that a majority has stored. An
// entry from an earlier term could still be replaced, however many have stored it.
pub fn Replica.commit(edit self) {
  // Once a majority has all that a leader has written, all of it is committed.
  claim if @role is :leader(peers)
      and @disk.log.last()?.term == @disk.term
      and 2 * peers.count(peer => peer.stored >= @disk.log.size) > @cluster_size {
    @committed >= @disk.log.size
  }

  :leader(peers) = @role else return
  for last in reverse @committed..@disk.log.size {
    if @disk.log[last].term != @disk.term { return }
    if @is_majority(peers.count(peer => peer.stored > last)) {
      @committed = last + 1
      return
    }
  }
}

// Returns the reply, if there is one. Only the current leader gets a reply, or a candidate that
// has this one's vote.
pub fn Replica.receive(edit self, packet: Packet) -> Packet? {
  if packet.term < @disk.term { return none }
  if packet.term > @disk.term { @enter_term(packet.term) }

  match packet.message {
    :ask_for_vote(end) => if @vote_for(packet.from, end) { return @packet(packet.from, :vote) }
    :vote => if edit @role is :candidate(votes) { votes[packet.from] = true }
    :append(append) => return @packet(packet.from, @follow(append))
    :stored(size) => @note_stored(packet.from, size)
    :resend_from(start) => @rewind(packet.from, start)
  }

  none
}

fn Replica.enter_term(edit self, term: Term) {
  @disk.term = term
  @disk.voted_for = none
  @role = :follower
}

// One vote in each term, and never for a log that's behind this one. Any majority then includes a
// voter that would refuse a candidate who lacks a committed entry.
fn Replica.vote_for(edit self, candidate: NodeId, theirs: LogEnd) -> Bool {
  if @disk.voted_for is some(chosen) and chosen != candidate { return false }
  ours = end_of(@disk.log)
  if (theirs.term, theirs.size) < (ours.term, ours.size) { return false }
  @disk.voted_for = candidate
  true
}

fn Replica.follow(edit self, append: Append) -> Message {
  @role = :follower
  start = append.previous.size
  if start > @disk.log.size { return :resend_from(@disk.log.size) }
  ours = end_of(@disk.log[..start])
  if ours != append.previous {
    // Go back over the whole term that differs, and not just one entry in each round trip.
    return :resend_from(@disk.log.partition_point(entry => entry.term < ours.term))
  }

  merge(edit @disk.log, start, append.entries)
  end = start + append.entries.size
  @committed = max(@committed, min(append.committed, end))
  :stored(end)
}

// Cuts the log only where it conflicts, since a late append mustn't undo a newer one.
fn merge(edit entries: List<Entry>, start: Size, incoming: [Entry]) {
  require start <= entries.size
  claim is_merge(old entries, entries, start, incoming)

  for offset, entry in incoming {
    at = start + offset
    if at == entries.size or entries[at].term != entry.term {
      entries.truncate(at)
      entries.extend(incoming[offset..])
      return
    }
  }
}

pub spec fn is_merge(before: [Entry], after: [Entry], start: Size, incoming: [Entry]) -> Bool {
  end = start + incoming.size
  fits = end <= before.size
    and every at in start..end { before[at].term == incoming[at - start].term }
  start <= before.size
    and (if fits { after == before } else { after.size == end })
    and (every at in 0..start { after[at] == before[at] })
    and every at in start..end {
      after[at] == incoming[at - start]
        or (before.get(at) == after[at] and after[at].term == incoming[at - start].term)
    }
}

fn Replica.note_stored(edit self, peer: NodeId, size: Size) {
  :leader(peers) = edit @role else return
  peers[peer] = Peer { sent: max(peers[peer].sent, size), stored: max(peers[peer].stored, size) }
}

fn Replica.rewind(edit self, peer: NodeId, start: Size) {
  :leader(peers) = edit @role else return
  peers[peer].sent = max(peers[peer].stored, min(peers[peer].sent, start))
}

fn Replica.is_majority(self, count: Size) -> Bool { 2 * count > @cluster_size }

fn Replica.packet(self, to: NodeId, take message: Message) -> Packet {
  Packet { from: @id, to, term: @disk.term, message }
}

// An empty log ends in term 0, which is before every election.
fn end_of(entries: [Entry]) -> LogEnd {
  LogEnd { term: entries.last()?.term else 0, size: entries.size }
}
