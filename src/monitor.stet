// The monitor sees each failure and repair at once, and reports it until it's told that it's
// committed. Coordinators have no other way to know.
import ./fleet { MachineId }
import ./machine { Change }
import ./network { Tick }

const retry_interval = 20

data Unanswered { change: Change, due: Tick }

pub type Monitor { unanswered: Map<MachineId, Unanswered> = Map() }

pub fn Monitor.new() -> Monitor { Monitor {} }

// This replaces any earlier news of the machine, so that a repair isn't still being retried when
// the machine has failed again.
pub fn Monitor.see(edit self, now: Tick, change: Change) {
  @unanswered[change.machine] = Unanswered { change, due: now }
}

// Takes in that this change is committed, and returns whether it was waiting to hear that.
pub fn Monitor.hear(edit self, change: Change) -> Bool {
  if @unanswered.get(change.machine)?.change != change { return false }
  @unanswered.swap_remove(change.machine)
  true
}

// Returns the changes to report at this tick.
pub fn Monitor.tick(edit self, now: Tick) -> List<Change> {
  var changes = List<Change>()
  for _, edit news in @unanswered {
    if news.due <= now {
      changes.push(news.change)
      news.due = now + retry_interval
    }
  }

  changes
}
