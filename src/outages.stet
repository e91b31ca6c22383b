// Makes machines fail, and repairs them.
part of simulation

// How long a random outage lasts, in ticks.
const min_outage_time = 50
const max_outage_time = 400

// An outage with no end is for good.
pub data Outage { machine: MachineId, start: Tick, end: Tick? }

type Outages {
  rng: Rng,
  planned: List<Outage>,  // in the order of their starts
  next: Size = 0,         // the first of those whose start hasn't come
  begun: Size = 0,
  repairs: Map<Tick, List<MachineId>> = Map(),  // of the machines that are failed now
}

// Repairs come first, so that an outage doesn't overlap another machine's that ends as it begins.
fn World.repair_and_break(edit self) {
  repaired = @outages.repairs.swap_remove(@now) else []
  for id in repaired { @repair(id) }
  while @outages.planned.get(@outages.next) is some(outage) and outage.start == @now {
    @outages.next += 1

    // If the machine is failed, this outage is already part of the one that's going on.
    if not @machines[outage.machine].machine.is_failed() { @break_down(outage.machine, outage.end) }
  }

  if @now < @scenario.settles_at and @outages.rng.below(1000) < @scenario.outages {
    @strike_at_random(repaired)
  }
}

// It spares the machines that were just repaired, since the two outages would touch.
fn World.strike_at_random(edit self, repaired: [MachineId]) {
  working =
    @machines.filter(timed => not timed.machine.is_failed() and not repaired.has(timed.machine.id))
  victim = @outages.rng.choice(working) else return
  @break_down(victim.machine.id, @now + @outages.rng.between(min_outage_time, max_outage_time))
}

// Puts off the end of an outage that begins now, past the planned ones that overlap or touch it.
fn Outages.joined_end(self, machine: MachineId, own_end: Tick?) -> Tick? {
  var end = try own_end
  for later in @planned[@next..] {
    if later.start > end { break }
    if later.machine == machine { end = max(end, try later.end) }
  }

  end
}

fn World.break_down(edit self, id: MachineId, own_end: Tick?) {
  if @outages.joined_end(id, own_end) is some(end) {
    @outages.repairs.get_or_insert(end, []).push(id)
    @machines[id].due += end - @now  // Its timer stands still until then.
  }

  @outages.begun += 1
  @machines[id].machine.break_down()
  @record(:failed(id))
  @announce_change(id)
}

fn World.repair(edit self, id: MachineId) {
  @machines[id].machine.repair()
  @record(:repaired(id))
  @announce_change(id)
}

fn World.announce_change(edit self, id: MachineId) {
  @note_progress()
  @fleet_audit.failed_or_repaired(id, @machines[id].machine.is_failed())
  @monitor.see(@now, @machines[id].machine.latest_change())
}
