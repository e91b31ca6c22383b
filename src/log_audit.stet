// Watches every coordinator's disk at once, as none of them can.
import ./log { Entry, Term }
import ./replica { NodeId, Storage }
import ./rules { Violation }

pub type LogAudit {
  // Every entry that anyone has treated as committed, and the latest term in which one was added.
  pub readonly chosen: List<Entry> = [],
  pub readonly chosen_in: Term = 0,
  compared: Map<NodeId, Size> = Map(),  // how far each one's committed entries have been checked
  pub readonly leaders: Set<Term> = Set(),  // the terms that have had one
}

pub fn LogAudit.new() -> LogAudit { LogAudit {} }

pub fn LogAudit.elected(edit self, disk: Storage) {
  if @leaders.has(disk.term) { fail disagreement("term {disk.term} had two leaders") }
  @leaders.add(disk.term)
  if not @is_outdated(disk.term) and not @is_whole_in(disk.log) {
    fail disagreement("the leader of term {disk.term} lacks a committed entry")
  }
}

// Late votes can elect a leader after a later term has moved on. It can't commit anything.
pub fn LogAudit.is_outdated(self, term: Term) -> Bool { term < @chosen_in }

// Compares what one coordinator now treats as committed with what the others have.
pub inline fn LogAudit.compare(edit self, node: NodeId, disk: Storage, committed: Size) {
  if committed > disk.log.size { fail disagreement("a committed entry was cut from a log") }
  for at in @compared.get_or_insert(node, 0)..committed {
    if at == @chosen.size {
      @chosen.push(disk.log[at])
      @chosen_in = max(@chosen_in, disk.term)
    } else if @chosen[at] != disk.log[at] {
      fail disagreement("two different decisions were committed as entry {at + 1}")
    }
  }

  @compared[node] = committed
}

// Checks that most of these logs have the chosen entries, from `start` on.
pub fn LogAudit.check_stored(self, logs: [[Entry]], start: Size) {
  for at in start..@chosen.size {
    holders = logs.count(entries => entries.get(at) == @chosen[at])
    if holders <= logs.size - holders {
      fail disagreement("entry {at + 1} is committed, but only {holders} of {logs.size} have it")
    }
  }
}

fn LogAudit.is_whole_in(self, entries: [Entry]) -> Bool {
  entries.first_items(@chosen.size) == @chosen
}

fn disagreement(detail: Str) -> Violation { Violation { rule: :agreement, detail } }
