// All that a cluster has ever done, and what Raft keeps true of it. This exists only in proofs.
import /src/log { Entry, Term }
import /src/replica { LogEnd, NodeId }

pub spec data History {
  size: Size,
  terms: SpecMap<NodeId, Term> = SpecMap<NodeId, Term>(),
  logs: SpecMap<NodeId, List<Entry>> = SpecMap<NodeId, List<Entry>>(),
  openings: SpecMap<(NodeId, Term), LogEnd> = SpecMap<(NodeId, Term), LogEnd>(),
  votes: SpecMap<(NodeId, Term), NodeId> = SpecMap<(NodeId, Term), NodeId>(),
  holdings: SpecMap<(NodeId, Term), Size> = SpecMap<(NodeId, Term), Size>(),
  leaders: SpecMap<Term, NodeId> = SpecMap<Term, NodeId>(),
  leaders_logs: SpecMap<Term, List<Entry>> = SpecMap<Term, List<Entry>>(),
  commits: List<LogEnd> = [],  // each time that a leader committed its log up to some entry
  chosen: List<Entry> = [],    // the longest of those logs
}

pub spec fn History.term(self, node: NodeId) -> Term { @terms.get(node) else 0 }

pub spec fn History.log(self, node: NodeId) -> [Entry] { @logs.get(node) else [] }

// Where the node's log ended when it entered the term.
pub spec fn History.opening(self, node: NodeId, term: Term) -> LogEnd {
  @openings.get((node, term)) else LogEnd { term: 0, size: 0 }
}

pub spec fn History.vote(self, node: NodeId, term: Term) -> NodeId? { @votes.get((node, term)) }

// How many of the term's leader's entries the node stored during that term.
pub spec fn History.held(self, node: NodeId, term: Term) -> Size {
  @holdings.get((node, term)) else 0
}

pub spec fn History.leader(self, term: Term) -> NodeId? { @leaders.get(term) }

// The log of the term's leader, or an empty one if nobody has won that term.
pub spec fn History.led(self, term: Term) -> [Entry] { @leaders_logs.get(term) else [] }

// Both logs have at least `size` entries, and those are the same.
pub spec fn agree(a: [Entry], b: [Entry], size: Int) -> Bool {
  size <= a.size and size <= b.size and every at in 0..size { a[at] == b[at] }
}

pub spec fn has(entries: [Entry], at: Int, term: Term) -> Bool {
  0 <= at < entries.size and entries[at].term == term
}

pub spec fn ends_at(entries: [Entry], end: LogEnd) -> Bool {
  entries.size == end.size
    and if end.size == 0 { end.term == 0 } else { has(entries, end.size - 1, end.term) }
}

// The end is at least as up to date as that of a log whose last entry is the one at `at`.
pub spec fn reaches(end: LogEnd, at: Int, term: Term) -> Bool {
  end.term > term or (end.term == term and end.size > at)
}

pub spec fn History.has_won(self, node: NodeId, term: Term) -> Bool {
  opaque
  2 * range_list(0, @size).count(voter => @vote(voter, term) == node) > @size
}

pub spec fn History.is_on_majority(self, at: Int, term: Term) -> Bool {
  opaque
  2 * range_list(0, @size).count(node => @held(node, term) > at) > @size
}

// A majority left the term without this entry, so that term's leader can never commit it.
pub spec fn History.is_abandoned(self, at: Int, term: Term) -> Bool {
  opaque
  2 * range_list(0, @size).count(node => @term(node) > term and @held(node, term) <= at) > @size
}

// Up to each of its entries, the log is that of the leader who wrote the entry.
pub spec fn History.explains(self, entries: [Entry], latest: Term) -> Bool {
  opaque
  every at, entry in entries {
    entry.term <= latest and agree(entries, @led(entry.term), at + 1)
  }
}

pub spec fn History.logs_match(self) -> Bool {
  opaque
  (every node: NodeId { @explains(@log(node), @term(node)) })
    and every term: Term { @explains(@led(term), term) }
}

// A term has a log once a majority has elected its leader.
pub spec fn History.leaders_won(self) -> Bool {
  opaque
  every term: Term {
    if @leader(term) is some(node) {
      @has_won(node, term) and term <= @term(node) and has(@led(term), @led(term).size - 1, term)
    } else {
      @led(term).is_empty()
    }
  }
}

// Nobody has acted in a term that they haven't reached, or stored what wasn't written.
pub spec fn History.is_causal(self) -> Bool {
  opaque
  every node: NodeId {
    every term: Term {
      @held(node, term) <= @led(term).size
        and (if term > @term(node) { @held(node, term) == 0 })
        and if @vote(node, term) is some(candidate) {
          term <= @term(node) and term <= @term(candidate)
        }
    }
  }
}

// The next three protect an entry that isn't abandoned. Whoever stored it in its term keeps it.
pub spec fn History.holders_keep(self) -> Bool {
  opaque
  every node: NodeId {
    every term: Term {
      every at in 0..@held(node, term) {
        if has(@led(term), at, term) { has(@log(node), at, term) or @is_abandoned(at, term) }
      }
    }
  }
}

// Whoever stored it votes only for candidates whose logs reach it.
pub spec fn History.voters_insist(self) -> Bool {
  opaque
  every node: NodeId {
    every later: Term {
      if @vote(node, later) is some(candidate) {
        every term: Term {
          every at in 0..@held(node, term) {
            if term < later and has(@led(term), at, term) {
              reaches(@opening(candidate, later), at, term) or @is_abandoned(at, term)
            }
          }
        }
      }
    }
  }
}

// So every later leader has it.
pub spec fn History.leaders_inherit(self) -> Bool {
  opaque
  every later: Term {
    every term: Term {
      every at in 0..@led(term).size {
        if term < later and @led(later).size > 0 and has(@led(term), at, term) {
          has(@led(later), at, term) or @is_abandoned(at, term)
        }
      }
    }
  }
}

// Each commit ended with an entry of its own term that a majority had stored, and all of them are
// starts of one log.
pub spec fn History.commits_agree(self) -> Bool {
  opaque
  (@chosen.is_empty() or any commit in @commits { commit.size == @chosen.size })
    and every commit in @commits {
      has(@led(commit.term), commit.size - 1, commit.term)
        and @is_on_majority(commit.size - 1, commit.term)
        and agree(@chosen, @led(commit.term), commit.size)
    }
}

pub spec fn History.is_valid(self) -> Bool {
  @logs_match()
    and @leaders_won()
    and @is_causal()
    and @holders_keep()
    and @voters_insist()
    and @leaders_inherit()
    and @commits_agree()
}

// At least `size` entries were committed in this term or an earlier one.
pub spec fn History.is_committed(self, size: Int, term: Term) -> Bool {
  opaque
  size == 0 or any commit in @commits { commit.term <= term and size <= commit.size }
}

pub proof fn one_winner(h: History, a: NodeId, b: NodeId, term: Term) {
  require h.has_won(a, term), h.has_won(b, term)
  claim a == b

  // Two majorities share a voter, who voted only once.
  counts_overlap(
    range_list(0, h.size),
    voter => h.vote(voter, term) == a,
    voter => h.vote(voter, term) == b,
  )
}

pub proof fn stored_is_not_abandoned(h: History, at: Int, term: Term) {
  require h.is_on_majority(at, term)
  claim not h.is_abandoned(at, term)
}

// Logs that have an entry from the same term at the same place are the same up to there.
pub proof fn same_entry_same_past(
  h: History,
  a: [Entry],
  b: [Entry],
  at: Int,
  term: Term,
  latest_a: Term,
  latest_b: Term,
) {
  require h.explains(a, latest_a), h.explains(b, latest_b), has(a, at, term), has(b, at, term)
  claim agree(a, b, at + 1)
}

// A leader has every entry that was committed in its own term or an earlier one.
pub proof fn leader_has_committed(h: History, size: Int, term: Term) {
  require h.is_valid(), h.is_committed(size, term), h.led(term).size > 0
  claim agree(h.chosen, h.led(term), size)

  if h.commits.first_where(commit => commit.term <= term and size <= commit.size) is some(commit) {
    leader_has_stored(h, commit.size - 1, commit.term, term)
  }
}

pub proof fn leader_has_stored(h: History, at: Int, term: Term, later: Term) {
  require h.is_valid(), has(h.led(term), at, term), h.is_on_majority(at, term)
  require term <= later, h.led(later).size > 0
  claim agree(h.led(term), h.led(later), at + 1)

  stored_is_not_abandoned(h, at, term)
  prove has(h.led(later), at, term)
}
