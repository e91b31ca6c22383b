// What holds after any sequence of a System's steps. Start reading the proofs here.
import ./history { agree, has, same_entry_same_past, stored_is_not_abandoned }
import ./system { System }

// No two coordinators ever commit different decisions at the same place in the log.
pub proof fn committed_decisions_agree(system: System) {
  claim every a in system.coordinators {
    every b in system.coordinators {
      agree(a.replica.disk.log, b.replica.disk.log, min(a.replica.committed, b.replica.committed))
    }
  }
}

// A term has at most one leader.
pub proof fn one_leader_in_a_term(system: System) {
  claim every i, a in system.coordinators {
    every j, b in system.coordinators {
      if a.replica.is_leader() and b.replica.is_leader() and i != j {
        a.replica.disk.term != b.replica.disk.term
      }
    }
  }
}

// Each decision that has ever been committed is on the disks of a majority, right now.
pub proof fn committed_decisions_are_stored(system: System, at: Size) {
  spec h = system.history

  require at < h.chosen.size

  claim 2 * system.coordinators.count(node => node.replica.disk.log.get(at) == h.chosen[at])
    > system.coordinators.size

  unfold h.commits_agree()
  if h.commits.first_where(commit => commit.size == h.chosen.size) is some(last) {
    end = last.size - 1
    stored_is_not_abandoned(h, end, last.term)
    prove every id in 0..h.size {
      if h.held(id, last.term) > end {
        system.coordinators[id].replica.disk.log.get(at) == h.chosen[at]
      }
    } by {
      if h.held(id, last.term) > end {
        prove has(h.log(id), end, last.term) by { unfold h.holders_keep() }
        unfold h.logs_match()
        same_entry_same_past(h, h.log(id), h.led(last.term), end, last.term, h.term(id), last.term)
      }
    }

    unfold h.is_on_majority(end, last.term)
    prove system.coordinators.count(node => node.replica.disk.log.get(at) == h.chosen[at])
      == range_list(0, h.size)
        .count(id => system.coordinators[id].replica.disk.log.get(at) == h.chosen[at])
  }
}
