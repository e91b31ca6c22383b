// One coordinator's part in electing a leader, by the rules of Raft. Nothing here reads a clock:
// the methods may be called in any order.
import ./log { Entry, Term }

// Coordinators are numbered from 0.
pub type NodeId = Size

pub data Packet { from: NodeId, to: NodeId, term: Term, message: Message }

pub type Message = ask_for_vote(LogEnd) | vote

// The size of a log, and the term of its last entry.
pub data LogEnd { term: Term, size: Size }

// All that survives a crash. A step's changes are stored before its packets are sent.
pub data Storage { term: Term = 0, voted_for: NodeId? = none, log: List<Entry> = [] }

pub type Role =
  | follower
  | candidate(List<Bool>)  // whether each coordinator has voted for this one
  | leader

pub type Replica {
  pub readonly id: NodeId,
  pub readonly cluster_size: Size,
  pub readonly disk: Storage,
  pub readonly role: Role = :follower,
}

// Starts for the first time, or again after a crash.
pub fn Replica.new(id: NodeId, cluster_size: Size, disk: Storage) -> Replica {
  Replica { id, cluster_size, disk }
}

pub fn Replica.is_leader(self) -> Bool { @role is :leader }

// Starts a new term, votes for itself, and asks the others for their votes.
pub fn Replica.stand_for_election(edit self) -> List<Packet> {
  @disk.term += 1
  @disk.voted_for = @id
  @role = :candidate(List.filled_by(@cluster_size, voter => voter == @id))

  var packets = List<Packet>()
  for peer in 0..@cluster_size {
    if peer != @id {
      packets.push(@packet(peer, :ask_for_vote(end_of(@disk.log))))
    }
  }

  packets
}

// Becomes the leader if a majority has voted for it, and returns whether it just did.
pub fn Replica.take_office(edit self) -> Bool {
  :candidate(votes) = @role else return false
  if not @is_majority(votes.count(has_voted => has_voted)) { return false }
  @disk.log.push(Entry { term: @disk.term, decision: :take_office })
  @role = :leader
  true
}

// Returns the reply, if there is one. Only a candidate that gets this one's vote has a reply.
pub fn Replica.receive(edit self, packet: Packet) -> Packet? {
  if packet.term < @disk.term { return none }
  if packet.term > @disk.term { @enter_term(packet.term) }

  match packet.message {
    :ask_for_vote(end) => if @vote_for(packet.from, end) { return @packet(packet.from, :vote) }
    :vote => if edit @role is :candidate(votes) { votes[packet.from] = true }
  }

  none
}

fn Replica.enter_term(edit self, term: Term) {
  @disk.term = term
  @disk.voted_for = none
  @role = :follower
}

// One vote in each term, and never for a log that's behind this one. Any majority then includes a
// voter that would refuse a candidate who lacks a committed entry.
fn Replica.vote_for(edit self, candidate: NodeId, theirs: LogEnd) -> Bool {
  if @disk.voted_for is some(chosen) and chosen != candidate { return false }
  ours = end_of(@disk.log)
  if (theirs.term, theirs.size) < (ours.term, ours.size) { return false }
  @disk.voted_for = candidate
  true
}

fn Replica.is_majority(self, count: Size) -> Bool { 2 * count > @cluster_size }

fn Replica.packet(self, to: NodeId, take message: Message) -> Packet {
  Packet { from: @id, to, term: @disk.term, message }
}

fn end_of(entries: [Entry]) -> LogEnd {
  LogEnd { term: term_before(entries, entries.size), size: entries.size }
}

// The term of the last of the first `size` entries. No entry has the term 0.
fn term_before(entries: [Entry], size: Size) -> Term {
  if size == 0 { 0 } else { entries[size - 1].term }
}
