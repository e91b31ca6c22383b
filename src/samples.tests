// Fleets and other values that several modules' tests use.
import ./fleet { Fleet, MachineId }
import ./machine { Change }
import ./network { Traffic }
import ./outcome { Outcome, Standing }

pub fn fleet_of(text: Str) -> Frozen<Fleet> {
  Frozen.of(fleet.parse(text) catch e { panic("a bad fleet in a test: {e.message}") })
}

// Each service can spare one copy, and machine 1 needs both of those.
pub const overlapping = """
  service web 2
  service db 1
  machine m0 web
  machine m1 web db
  machine m2 web
  machine m3 db
  """

// The start and the end of a machine's nth outage.
pub fn failure(machine: MachineId, nth: u8 = 1) -> Change {
  Change { machine, number: 2 * Int(nth) - 1 }
}

pub fn repair(machine: MachineId, nth: u8 = 1) -> Change {
  Change { machine, number: 2 * Int(nth) }
}

// A run in which nothing happened, and a machine that did nothing, for tests to fill in.
pub fn blank_outcome() -> Outcome {
  Outcome {
    ending: :finished,
    ticks: 0,
    events: [],
    traffic: Traffic {},
    lowest: [],
    ticks_under: Map(),
    ended_under: Set(),
    machines: [],
  }
}

pub const blank_standing = Standing {
  finished: 0,
  phase: :idle,
  blocker: none,
  is_failed: false,
  is_told: false,
}
