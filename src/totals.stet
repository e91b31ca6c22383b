// Adds up the outcomes of one or more runs.
import ./fleet { Fleet }
import ./network { Traffic }
import ./outcome { Outcome }

pub data Totals {
  runs: Size = 0,
  ticks: Size = 0,
  reboots: Int = 0,
  leaders: Size = 0,
  inherited: Size = 0,  // approvals that were in flight when a leader took office
  crashes: Size = 0,
  splits: Size = 0,
  traffic: Traffic = Traffic {},
  lowest: List<Int>,  // each service's fewest healthy copies, in any run
}

pub fn Totals.new(fleet: Fleet) -> Totals { Totals { lowest: fleet.copies } }

pub fn Totals.add(edit self, outcome: Outcome) {
  elections = outcome.elections()
  @runs += 1
  @ticks += outcome.ticks
  @reboots += outcome.reboots()
  @leaders += elections.size
  @inherited += elections.sum(election => election.in_flight)
  @crashes += outcome.events.count(event => event.what is :crashed(_))
  @splits += outcome.events.count(event => event.what is :split(_))
  @traffic.sent += outcome.traffic.sent
  @traffic.lost += outcome.traffic.lost
  @traffic.repeated += outcome.traffic.repeated
  @traffic.delayed += outcome.traffic.delayed
  for id, copies in outcome.lowest { @lowest[id] = min(@lowest[id], copies) }
}
