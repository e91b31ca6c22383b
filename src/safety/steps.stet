// The five ways in which a history can grow, and why each keeps it valid.
import /src/log { Entry, Term }
import /src/replica { LogEnd, NodeId }
import ./history {
  History, agree, ends_at, has, reaches, one_winner, same_entry_same_past, leader_has_stored,
}

// `g` comes after `h`, and only `actor` has done anything in between.
pub spec fn grows(h: History, g: History, actor: NodeId) -> Bool {
  g.size == h.size
    and agree(h.chosen, g.chosen, h.chosen.size)
    and (every commit in h.commits { g.commits.has(commit) })
    and h.term(actor) <= g.term(actor)
    and (every node: NodeId {
      if node != actor { g.term(node) == h.term(node) and g.log(node) == h.log(node) }
    })
    and (every term: Term { agree(h.led(term), g.led(term), h.led(term).size) })
    and (every term: Term {
      g.leader(term) == h.leader(term) or (h.leader(term) is none and g.leader(term) == actor)
    })
    and (every term: Term { g.leader(term) == actor or g.led(term) == h.led(term) })
    and every node: NodeId {
      every term: Term {
        h.held(node, term) <= g.held(node, term)
          and (if node != actor { g.vote(node, term) == h.vote(node, term) })
          and (if term < h.term(node) { g.held(node, term) == h.held(node, term) })
          and (if term <= h.term(node) { g.opening(node, term) == h.opening(node, term) })
          and if h.vote(node, term) is some(candidate) { g.vote(node, term) == candidate }
      }
    }
}

// What a majority has done stays done.
proof fn majorities_last(h: History, g: History, actor: NodeId) {
  require grows(h, g, actor)
  claim every node: NodeId {
    every term: Term {
      if h.has_won(node, term) { g.has_won(node, term) }
    }
  }

  claim every term: Term {
    every at: Int {
      if h.is_on_majority(at, term) { g.is_on_majority(at, term) }
    }
  }

  claim every term: Term {
    every at: Int {
      if h.is_abandoned(at, term) { g.is_abandoned(at, term) }
    }
  }
}

pub proof fn explanation_lasts(
  h: History,
  g: History,
  actor: NodeId,
  entries: [Entry],
  term: Term,
  later: Term,
) {
  require grows(h, g, actor), h.explains(entries, term), term <= later
  claim g.explains(entries, later)
}

// The node moves to a later term.
pub spec fn after_entering(h: History, node: NodeId, term: Term, end: LogEnd) -> History {
  History {
    ..h,
    terms: h.terms.with_entry(node, term),
    openings: h.openings.with_entry((node, term), end),
  }
}

pub proof fn entering_is_safe(h: History, node: NodeId, term: Term, end: LogEnd) {
  spec g = after_entering(h, node, term, end)

  require h.is_valid(), term > h.term(node)

  claim grows(h, g, node), g.is_valid()

  majorities_last(h, g, node)
  prove g.logs_match()
  prove g.leaders_won()
  prove g.is_causal()
  prove g.holders_keep()
  prove g.voters_insist()
}

pub spec fn after_voting(h: History, node: NodeId, candidate: NodeId) -> History {
  History { ..h, votes: h.votes.with_entry((node, h.term(node)), candidate) }
}

pub proof fn voting_is_safe(h: History, node: NodeId, candidate: NodeId, end: LogEnd) {
  spec g = after_voting(h, node, candidate)
  spec now = h.term(node)

  require h.is_valid(), now <= h.term(candidate)
  require h.vote(node, now) is none or h.vote(node, now) == candidate
  require ends_at(h.log(node), end), reaches(h.opening(candidate, now), end.size - 1, end.term)

  claim grows(h, g, node), g.is_valid()

  majorities_last(h, g, node)
  prove h.explains(h.log(node), now)
  prove every at, entry in h.log(node) { entry.term <= end.term } by {
    terms_rise(h, h.log(node), now, at, end.size - 1)
  }

  prove g.logs_match()
  prove g.leaders_won()
  prove g.holders_keep()
  prove g.voters_insist()
}

proof fn terms_rise(h: History, entries: [Entry], latest: Term, first: Int, second: Int) {
  require h.logs_match(), h.explains(entries, latest), 0 <= first <= second < entries.size
  claim entries[first].term <= entries[second].term
}

pub proof fn log_is_sorted(h: History, node: NodeId) {
  spec entries = h.log(node)

  require h.logs_match()

  claim every second in 0..entries.size {
    every first in 0..=second { entries[first].term <= entries[second].term }
  }
}

// The winner of an election has each earlier entry that may yet be committed.
proof fn winner_inherits(h: History, node: NodeId, at: Int, term: Term) {
  spec now = h.term(node)

  require h.is_valid(), h.has_won(node, now), ends_at(h.log(node), h.opening(node, now))
  require term < now, has(h.led(term), at, term), not h.is_abandoned(at, term)

  claim has(h.log(node), at, term)

  end = h.opening(node, now)

  // One of its voters stored the entry. So its log ends in the entry's term and is long enough, or
  // comes from a later leader, who had inherited the entry.
  some_voter_held(h, node, now, at, term)
  prove reaches(end, at, term)
  prove h.explains(h.led(term), term)
  prove agree(h.log(node), h.led(end.term), end.size)
  if end.term > term {
    prove has(h.led(end.term), at, term)
    prove h.explains(h.led(end.term), end.term)
  }
}

proof fn some_voter_held(h: History, winner: NodeId, later: Term, at: Int, term: Term) {
  require h.is_causal(), h.has_won(winner, later), term < later, not h.is_abandoned(at, term)
  claim any voter in 0..h.size { h.vote(voter, later) == winner and h.held(voter, term) > at }

  unfold h.has_won(winner, later)
  counts_overlap(
    range_list(0, h.size),
    voter => h.vote(voter, later) == winner,
    node => not (h.term(node) > term and h.held(node, term) <= at),
  )
}

// The node adds an entry as leader. If it's the first of its term, that makes it the leader.
pub spec fn after_writing(h: History, node: NodeId, entries: List<Entry>) -> History {
  term = h.term(node)
  History {
    ..h,
    logs: h.logs.with_entry(node, entries),
    holdings: h.holdings.with_entry((node, term), entries.size),
    leaders: h.leaders.with_entry(term, node),
    leaders_logs: h.leaders_logs.with_entry(term, entries),
  }
}

pub spec fn may_write(h: History, node: NodeId) -> Bool {
  now = h.term(node)
  if h.leader(now) == node {
    h.log(node) == h.led(now)
  } else {
    h.has_won(node, now) and ends_at(h.log(node), h.opening(node, now))
  }
}

pub proof fn writing_is_safe(h: History, node: NodeId, entries: List<Entry>) {
  spec g = after_writing(h, node, entries)
  spec now = h.term(node)
  spec size = h.log(node).size

  require h.is_valid(), may_write(h, node)
  require entries.size == size + 1, agree(h.log(node), entries, size), has(entries, size, now)

  claim grows(h, g, node), g.is_valid()

  if h.leader(now) is some(leader) and leader != node { one_winner(h, leader, node, now) }
  prove h.leader(now) == node or (h.leader(now) is none and h.led(now).is_empty())
  prove h.held(node, now) <= size
  prove grows(h, g, node)
  majorities_last(h, g, node)
  prove h.explains(h.log(node), now)
  prove every at in 0..size {
    if has(entries, at, now) { has(h.led(now), at, now) }
  }

  prove g.explains(entries, now)
  prove every other: NodeId { g.explains(g.log(other), g.term(other)) } by {
    if other != node {
      explanation_lasts(h, g, node, h.log(other), h.term(other), h.term(other))
    }
  }

  prove every term: Term { g.explains(g.led(term), term) } by {
    if term != now { explanation_lasts(h, g, node, h.led(term), term, term) }
  }

  prove every later: Term {
    if now < later and h.led(later).size > 0 { g.is_abandoned(size, now) }
  } by {
    if h.leader(later) is some(winner) and not g.is_abandoned(size, now) {
      prove g.is_causal()
      some_voter_held(g, winner, later, size, now)
    }
  }

  prove every term: Term {
    every at in 0..h.led(term).size {
      if term < now and has(h.led(term), at, term) {
        has(entries, at, term) or h.is_abandoned(at, term)
      }
    }
  } by {
    if term < now
        and has(h.led(term), at, term)
        and h.leader(now) is none
        and not h.is_abandoned(at, term) {
      winner_inherits(h, node, at, term)
    }
  }

  prove g.logs_match()
  prove g.leaders_won()
  prove g.is_causal()
  prove g.holders_keep()
  prove g.voters_insist()
  prove g.leaders_inherit()
  prove g.commits_agree()
}

// The node stores the first `size` of its leader's entries.
pub spec fn after_copying(h: History, node: NodeId, size: Size, entries: List<Entry>) -> History {
  term = h.term(node)
  History {
    ..h,
    logs: h.logs.with_entry(node, entries),
    holdings: h.holdings.with_entry((node, term), max(size, h.held(node, term))),
  }
}

// The log now starts with `size` of the leader's entries, and was only changed if it had to be.
pub spec fn is_copy(before: [Entry], after: [Entry], leaders: [Entry], size: Int) -> Bool {
  agree(after, leaders, size)
    and (after == before or (after.size == size and not agree(before, leaders, size)))
}

pub proof fn copying_is_safe(h: History, node: NodeId, size: Size, entries: List<Entry>) {
  spec g = after_copying(h, node, size, entries)
  spec now = h.term(node)

  require h.is_valid(), is_copy(h.log(node), entries, h.led(now), size)

  claim grows(h, g, node), g.is_valid()

  prove grows(h, g, node)
  majorities_last(h, g, node)
  prove h.explains(h.log(node), now), h.explains(h.led(now), now)
  prove h.explains(entries, now)
  prove every term: Term {
    every at in 0..h.held(node, term) {
      if has(h.led(term), at, term) and not h.is_abandoned(at, term) { has(entries, at, term) }
    }
  } by {
    if has(h.led(term), at, term) and not h.is_abandoned(at, term) and entries != h.log(node) {
      prove has(h.log(node), at, term) by { unfold h.holders_keep() }
      prove term <= now
      prove h.led(now).size > 0
      prove has(h.led(now), at, term) by { unfold h.leaders_inherit() }
      same_entry_same_past(h, h.log(node), h.led(now), at, term, now, now)
    }
  }

  prove g.logs_match()
  prove g.leaders_won()
  prove g.is_causal()
  prove g.holders_keep()
  prove g.voters_insist()
  prove g.leaders_inherit()
  prove g.commits_agree()
}

// A leader commits its log up to `end`.
pub spec fn after_committing(h: History, end: LogEnd) -> History {
  chosen = if end.size > h.chosen.size { h.led(end.term).first_items(end.size) } else { h.chosen }
  History { ..h, commits: h.commits + [end], chosen }
}

pub proof fn committing_is_safe(h: History, node: NodeId, end: LogEnd) {
  spec g = after_committing(h, end)

  require h.is_valid(),
    has(h.led(end.term), end.size - 1, end.term),
    h.is_on_majority(end.size - 1, end.term)

  claim grows(h, g, node), g.is_valid(), g.is_committed(end.size, end.term)
  claim agree(g.chosen, h.led(end.term), end.size)

  prove agree(h.chosen, h.led(end.term), min(h.chosen.size, end.size)) by {
    if h.commits.first_where(commit => commit.size == h.chosen.size) is some(last) {
      if last.term <= end.term {
        leader_has_stored(h, last.size - 1, last.term, end.term)
      } else {
        leader_has_stored(h, end.size - 1, end.term, last.term)
      }
    }
  }

  majorities_last(h, g, node)
  prove g.commits.has(end)
  prove g.logs_match()
  prove g.is_causal()
  prove g.holders_keep()
  prove g.voters_insist()
}
