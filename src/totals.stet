// Adds up the outcomes of one or more runs.
import ./fleet { Fleet, MachineId, ServiceId }
import ./network { Traffic }
import ./outcome { Outcome }

pub data Totals {
  runs: Size = 0,
  unsettled: Size = 0,  // runs that ended before the network settled
  ticks: Size = 0,
  reboots: Int = 0,
  leaders: Size = 0,
  inherited: Size = 0,  // approvals that were in flight when a leader took office
  crashes: Size = 0,
  splits: Size = 0,
  outages: Size = 0,
  withdrawals: Size = 0,
  traffic: Traffic = Traffic {},
  lowest: List<Int>,  // each service's fewest healthy copies, in any run
  dipped: Map<ServiceId, Occurrences> = Map(),
  ended_under: Map<ServiceId, Occurrences> = Map(),
  down_after_cancel: Map<MachineId, Occurrences> = Map(),
  left_waiting: Map<MachineId, Occurrences> = Map(),
  never_back: Map<MachineId, Occurrences> = Map(),
}

// The runs in which something happened.
pub data Occurrences { runs: Size = 0, first_seed: Int }

pub fn Totals.new(fleet: Fleet) -> Totals { Totals { lowest: fleet.copies } }

pub fn Totals.add(edit self, seed: Int, outcome: Outcome) {
  elections = outcome.elections()
  @runs += 1
  if not outcome.has_settled() { @unsettled += 1 }
  @ticks += outcome.ticks
  @reboots += outcome.reboots()
  @leaders += elections.size
  @inherited += elections.sum(election => election.in_flight)
  @crashes += outcome.events.count(event => event.what is :crashed(_))
  @splits += outcome.events.count(event => event.what is :split(_))
  @outages += outcome.events.count(event => event.what is :failed(_))
  @withdrawals += outcome.events.count(
    event => event.what is :committed(entry) and entry.decision is :withdraw(_)
  )
  @traffic.sent += outcome.traffic.sent
  @traffic.lost += outcome.traffic.lost
  @traffic.repeated += outcome.traffic.repeated
  @traffic.delayed += outcome.traffic.delayed
  for id, copies in outcome.lowest { @lowest[id] = min(@lowest[id], copies) }
  for id, _ in outcome.ticks_under { count_run(edit @dipped, id, seed) }
  for id in outcome.ended_under { count_run(edit @ended_under, id, seed) }
  for id in outcome.down_after_cancel() { count_run(edit @down_after_cancel, id, seed) }

  for id, machine in outcome.machines {
    holdup = machine.holdup() else continue
    edit by_machine = match holdup {
      :waiting_for(_) => @left_waiting
      :never_back => @never_back
    }

    count_run(edit by_machine, id, seed)
  }
}

fn count_run(edit by_id: Map<Size, Occurrences>, id: Size, seed: Int) {
  by_id.get_or_insert(id, Occurrences { first_seed: seed }).runs += 1
}
