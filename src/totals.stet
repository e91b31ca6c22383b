// Adds up the outcomes of one or more runs.
import ./fleet { Fleet }
import ./network { Traffic }
import ./outcome { Finding, Outcome }

pub data Totals {
  runs: Size = 0,
  unsettled: Size = 0,  // runs that ended before the network settled
  ticks: Size = 0,
  reboots: Int = 0,
  leaders: Size = 0,
  inherited: Size = 0,  // approvals that were in flight when a leader took office
  crashes: Size = 0,
  splits: Size = 0,
  outages: Size = 0,
  withdrawals: Size = 0,
  traffic: Traffic = Traffic {},
  lowest: List<Int>,  // each service's fewest healthy copies, in any run
  findings: Map<Finding, Occurrences> = Map(),
}

// The runs in which something happened.
pub data Occurrences { runs: Size = 0, first_seed: Int }

pub fn Totals.new(fleet: Fleet) -> Totals { Totals { lowest: fleet.copies } }

pub fn Totals.add(edit self, seed: Int, outcome: Outcome) {
  elections = outcome.elections()
  @runs += 1
  if not outcome.has_settled() { @unsettled += 1 }
  @ticks += outcome.ticks
  @reboots += outcome.reboots()
  @leaders += elections.size
  @inherited += elections.sum(election => election.in_flight)
  @crashes += outcome.events.count(event => event.what is :crashed(_))
  @splits += outcome.events.count(event => event.what is :split(_))
  @outages += outcome.events.count(event => event.what is :failed(_))
  @withdrawals += outcome.events.count(
    event => event.what is :committed(entry) and entry.decision is :withdraw(_)
  )
  @traffic.sent += outcome.traffic.sent
  @traffic.lost += outcome.traffic.lost
  @traffic.repeated += outcome.traffic.repeated
  @traffic.delayed += outcome.traffic.delayed
  for id, copies in outcome.lowest { @lowest[id] = min(@lowest[id], copies) }
  for finding in outcome.findings() {
    @findings.get_or_insert(finding, Occurrences { first_seed: seed }).runs += 1
  }
}
