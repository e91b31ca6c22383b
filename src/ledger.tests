import ./samples { failure, fleet_of, overlapping, repair }

fn after(decisions: [Decision]) -> Ledger {
  var ledger = Ledger(fleet_of(overlapping))
  for decision in decisions { ledger.apply(decision) }
  ledger
}

test "the oldest request goes first" {
  expect after([]).next_to_approve() is none
  expect after([:enqueue(2), :enqueue(0)]).next_to_approve() == 2
}

test "a machine counts as down from its approval until its recovery" {
  var ledger = after([:enqueue(0), :enqueue(2), :approve(0)])
  expect ledger.next_to_approve() is none
  ledger.apply(:take_office)
  expect ledger.next_to_approve() is none
  ledger.apply(:recover(0))
  expect ledger.next_to_approve() == 2
}

test "a request that has to wait doesn't hold up a safe one, and keeps its place" {
  var ledger = after([:enqueue(0), :approve(0), :enqueue(1), :enqueue(2), :enqueue(3)])
  expect ledger.next_to_approve() == 3
  for decision in [Decision.approve(3), :recover(3), :recover(0)] { ledger.apply(decision) }
  expect ledger.next_to_approve() == 1
}

test "a service with no copy to spare is never touched, and an idle machine may always go" {
  var ledger = Ledger(fleet_of("service dns 1\nmachine only dns\nmachine idle"))
  ledger.apply(:enqueue(0))
  expect ledger.next_to_approve() is none
  ledger.apply(:enqueue(1))
  expect ledger.next_to_approve() == 1
}

test "a machine counts as down from its failure until its repair" {
  var ledger = after([:mark(failure(0)), :enqueue(2)])
  expect ledger.next_to_approve() is none
  ledger.apply(:mark(repair(0)))
  expect ledger.next_to_approve() == 2
}

test "a marked machine isn't approved, and keeps its place while safe ones pass it" {
  var ledger = Ledger(fleet_of("machine a\nmachine b\nmachine c"))
  for decision in [Decision.enqueue(0), :mark(failure(0)), :enqueue(1), :enqueue(2)] {
    ledger.apply(decision)
  }

  expect ledger.next_to_approve() == 1
  for decision in [Decision.approve(1), :mark(repair(0))] { ledger.apply(decision) }
  expect ledger.next_to_approve() == 0
}

test "a machine that is both marked and cleared counts as down once, until both are over" {
  endings = [Decision.recover(0), :mark(repair(0))]
  first = each(0, 1)
  var ledger = after([:enqueue(0), :approve(0), :mark(failure(0))])
  expect ledger.healthy == [2, 2]
  ledger.apply(endings[first])
  expect ledger.healthy == [2, 2]
  ledger.apply(endings[1 - first])
  expect ledger.healthy == [3, 2]
}

test "the repair of one outage doesn't end a later one" {
  expect after([:mark(failure(0)), :mark(failure(0, 2)), :mark(repair(0))]).healthy == [2, 2]
  expect after([:mark(failure(0)), :mark(repair(0, 2))]).healthy == [3, 2]
  expect after([:mark(repair(0))]).healthy == [3, 2]
}

test "a withdrawn request leaves the queue, and the others keep their order" {
  gone: MachineId = each(0, 1, 2, 3)
  asked: List<MachineId> = [2, 0, 3, 1]
  ledger = after(asked.map(id => Decision.enqueue(id)) + [Decision.withdraw(gone)])
  expect ledger.queue == asked.filter(id => id != gone) and ledger.healthy == [3, 2]
  expect ledger.tallies[gone] == Tally { is_withdrawn: true }
}

test "a withdrawal is kept even if its request was never queued, and doesn't clear an outage" {
  ledger = after([:enqueue(2), :mark(failure(0)), :withdraw(0)])
  expect ledger.tallies[0].is_withdrawn and ledger.queue == [2] and ledger.healthy == [2, 2]
}
