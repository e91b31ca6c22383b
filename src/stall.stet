// Tells a cluster that's stuck from one that's catching up (rules 5 and 10).
part of simulation

type StallClock {
  last_progress: Tick = 0,
  deadline: Tick,  // after which a cluster that has work to do is stuck
}

fn World.check_for_stall(self, machine: MachineId, what: Str) {
  if @now > @stall.deadline {
    detail =
      "{@fleet_audit.name_of(machine)} {what}, but nothing has since tick {@stall.last_progress}"
    fail Violation { rule: :progress, detail }
  }
}

fn World.note_progress(edit self) {
  @stall.last_progress = @now
  @renew_deadline()
}

fn World.allow_for_setback(edit self, packet: Packet) {
  if @is_setback(packet) { @renew_deadline() }
}

// A later term in a dead coordinator's delayed mail forces an election, and so the catching up
// starts again. The dead send no more, so this can't go on for ever.
fn World.is_setback(self, packet: Packet) -> Bool {
  receiver = @nodes[packet.to]
  not @nodes[packet.from].is_running
    and receiver.is_running
    and packet.term > receiver.coordinator.replica.disk.term
}

// The deadline is set in advance, so that a stuck cluster can't put it off by electing leaders.
fn World.renew_deadline(edit self) {
  @stall.deadline = max(@now, @scenario.settles_at) + @patience()
}

// How long a settled cluster may go without progress. That's time for dozens of elections, and for
// what a new leader has to do before it can commit anything: find where a follower's log parts from
// its own, going back one earlier leader's entries in each round trip, and then copy the whole log.
fn World.patience(self) -> Int {
  round_trip = 2 * network.usual_latency
  1000 + 200 * @nodes.size + round_trip * @log_audit.leaders.size + @max_log_size()
}

// Beyond what's committed, a log has at most a request and its approval or withdrawal for each
// machine, two marks for each outage, and an entry for each leader. The logs aren't measured, or
// one that kept growing would never be stuck.
fn World.max_log_size(self) -> Int {
  @log_audit.chosen.size + 2 * @machines.size + 2 * @outages.begun + @log_audit.leaders.size
}
