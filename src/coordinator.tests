import ./samples { failure, fleet_of, overlapping, repair }

// Three coordinators, whose packets only reach those that a test names.
type Trio { members: List<Coordinator> }

fn Trio.led_by(leader: NodeId) -> Trio {
  fleet = fleet_of(overlapping)
  var trio = Trio { members: List.filled_by(3, id => Coordinator(fleet, id, 3)) }
  trio.elect(leader, [0, 1, 2])
  trio
}

fn Trio.exchange(edit self, packets: [Packet], reached: [Int]) {
  for packet in packets {
    if reached.has(packet.to) and @members[packet.to].receive(packet) is some(reply) {
      _ = @members[reply.to].receive(reply)
    }
  }
}

fn Trio.elect(edit self, candidate: NodeId, reached: [Int]) {
  requests = @members[candidate].stand_for_election()
  @exchange(requests, reached)
  @members[candidate].take_office()
  expect @members[candidate].replica.is_leader()
}

// The leader approves all that it can, and replicates. Returns what it then tells the machines.
fn Trio.work(edit self, leader: NodeId, reached: [Int]) -> List<Answer> {
  while @members[leader].approve_next() {}
  for _ in 0..3 {
    appends = @members[leader].replicate(true)
    @exchange(appends, reached)
  }

  @members[leader].commit()
  var answers = List<Answer>()
  while @members[leader].has_unapplied() {
    if @members[leader].apply_next() is some(answer) { answers.push(answer) }
  }

  answers
}

fn Trio.tell(edit self, node: NodeId, report: Report) { _ = @members[node].hear(report) }

fn nth(number: Size, machine: Size) -> Reboot { Reboot { machine, number } }

test "a machine isn't cleared until a majority has stored its approval" {
  var trio = Trio.led_by(0)
  trio.tell(0, :wants(nth(1, 0)))
  expect trio.work(0, []) == []
  expect trio.members[0].hear(:wants(nth(1, 0))) is none
  expect trio.work(0, [1]) == [Answer.go_ahead(nth(1, 0))]
  expect trio.members[0].hear(:wants(nth(1, 0))) == :go_ahead(nth(1, 0))
}

test "a new leader counts an approval that it doesn't know to be committed" {
  var trio = Trio.led_by(0)
  trio.tell(0, :wants(nth(1, 0)))
  expect trio.work(0, [1]) == [Answer.go_ahead(nth(1, 0))]

  trio.elect(1, [2])
  expect trio.members[1].replica.committed == 0
  trio.tell(1, :wants(nth(1, 2)))
  expect trio.work(1, [2]) == [Answer.go_ahead(nth(1, 0))]
  trio.tell(1, :healthy_after(nth(1, 0)))
  expect trio.work(1, [2]) == [Answer.noted(nth(1, 0)), :go_ahead(nth(1, 2))]
}

test "two leaders at once clear only one of two machines that share a spare copy" {
  var trio = Trio.led_by(0)
  trio.tell(0, :wants(nth(1, 0)))
  expect trio.work(0, []) == []
  trio.elect(1, [2])
  trio.tell(1, :wants(nth(1, 2)))
  expect trio.work(1, [2]) == [Answer.go_ahead(nth(1, 2))]
  expect trio.work(0, [1, 2]) == []
}

test "late reports about one reboot neither end the next nor start another" {
  var trio = Trio.led_by(0)
  trio.tell(0, :wants(nth(1, 0)))
  _ = trio.work(0, [1])
  trio.tell(0, :healthy_after(nth(1, 0)))
  trio.tell(0, :wants(nth(1, 0)))
  expect trio.work(0, [1]) == [Answer.noted(nth(1, 0))]

  trio.tell(0, :wants(nth(2, 0)))
  trio.tell(0, :wants(nth(1, 2)))
  expect trio.work(0, [1]) == [Answer.go_ahead(nth(2, 0))]
  trio.tell(0, :healthy_after(nth(1, 0)))
  expect trio.work(0, [1]) == []
}

test "requests keep their order through a change of leader, and a repeat doesn't move one" {
  var trio = Trio.led_by(0)
  for machine in [1, 2, 0, 2] { trio.tell(0, :wants(nth(1, machine))) }
  expect trio.work(0, [1]) == [Answer.go_ahead(nth(1, 1))]

  trio.members[1].restart()
  trio.elect(1, [2])
  for machine in [0, 2] { trio.tell(1, :wants(nth(1, machine))) }
  expect trio.members[1].planned.queue == [2, 0]
  _ = trio.work(1, [2])
  trio.tell(1, :healthy_after(nth(1, 1)))
  expect trio.work(1, [2]) == [Answer.noted(nth(1, 1)), :go_ahead(nth(1, 2))]
}

test "a failure blocks approvals once it's logged, and is answered once it's committed" {
  var trio = Trio.led_by(0)
  trio.tell(0, :observed(failure(0)))
  trio.tell(0, :wants(nth(1, 2)))
  expect trio.work(0, []) == []
  expect trio.members[0].hear(:observed(failure(0))) is none
  expect trio.work(0, [1]) == [Answer.marked(failure(0))]
  expect trio.members[0].hear(:observed(failure(0))) == :marked(failure(0))

  trio.tell(0, :observed(repair(0)))
  expect trio.work(0, [1]) == [Answer.marked(repair(0)), :go_ahead(nth(1, 2))]
}

test "a new leader counts an outage that it doesn't know to be committed" {
  var trio = Trio.led_by(0)
  trio.tell(0, :observed(failure(0)))
  _ = trio.work(0, [1])
  trio.members[1].restart()
  trio.elect(1, [2])
  trio.tell(1, :wants(nth(1, 2)))
  expect trio.work(1, [2]) == [Answer.marked(failure(0))]
}

test "late reports about one outage neither end the next nor start another" {
  var trio = Trio.led_by(0)
  for change in [failure(0), failure(0, 2), repair(0), failure(0), failure(0, 2)] {
    trio.tell(0, :observed(change))
  }

  trio.tell(0, :wants(nth(1, 2)))
  expect trio.work(0, [1]) == [Answer.marked(failure(0)), :marked(failure(0, 2))]
  for change in [repair(0, 3), failure(0, 3)] { trio.tell(0, :observed(change)) }
  expect trio.work(0, [1]) == [Answer.marked(repair(0, 3)), :go_ahead(nth(1, 2))]
}

test "a marked machine's recovery and next request are logged, and don't clear its outage" {
  var trio = Trio.led_by(0)
  trio.tell(0, :wants(nth(1, 0)))
  _ = trio.work(0, [1])
  trio.tell(0, :observed(failure(0)))
  for report in [Report.healthy_after(nth(1, 0)), :healthy_after(nth(1, 0)), :wants(nth(2, 0))] {
    trio.tell(0, report)
  }

  trio.tell(0, :wants(nth(1, 2)))
  expect trio.work(0, [1]) == [Answer.marked(failure(0)), :noted(nth(1, 0))]
  expect trio.members[0].planned.queue == [0, 2]
}

test "a withdrawal frees its place in the queue once it's logged, and is answered once committed" {
  var trio = Trio.led_by(0)
  for machine in [1, 2, 0] { trio.tell(0, :wants(nth(1, machine))) }
  expect trio.work(0, [1]) == [Answer.go_ahead(nth(1, 1))]
  for _ in 0..2 { expect trio.members[0].hear(:takes_back(nth(1, 2))) is none }
  trio.tell(0, :healthy_after(nth(1, 1)))
  expect trio.work(0, []) == []
  expect trio.work(0, [1]) == [Answer.withdrawn(2), :noted(nth(1, 1)), :go_ahead(nth(1, 0))]
  expect trio.members[0].hear(:takes_back(nth(1, 2))) == :withdrawn(2)
  expect trio.work(0, [1]) == []
}

test "a request that arrives after its withdrawal isn't approved, whoever leads" {
  leader: NodeId = each(0, 1)
  var trio = Trio.led_by(0)
  if each(false, true) { trio.tell(0, :wants(nth(1, 0))) }
  trio.tell(0, :takes_back(nth(1, 0)))
  expect trio.work(0, [1]) == [Answer.withdrawn(0)]

  trio.members[leader].restart()
  trio.elect(leader, [2])
  trio.tell(leader, :wants(nth(1, 0)))
  expect trio.work(leader, [2]) == [Answer.withdrawn(0)]
  expect trio.members[leader].hear(:wants(nth(1, 0))) is none
  expect trio.work(leader, [2]) == []
}

test "an approval that's logged before the withdrawal stands, and keeps its spare copy" {
  var trio = Trio.led_by(0)
  for machine in [0, 2] { trio.tell(0, :wants(nth(1, machine))) }
  expect trio.work(0, []) == []
  expect trio.members[0].hear(:takes_back(nth(1, 0))) is none
  expect trio.work(0, [1]) == [Answer.go_ahead(nth(1, 0))]
  expect trio.members[0].hear(:takes_back(nth(1, 0))) == :go_ahead(nth(1, 0))
  expect trio.work(0, [1]) == []

  trio.tell(0, :healthy_after(nth(1, 0)))
  trio.tell(0, :takes_back(nth(1, 0)))
  expect trio.work(0, [1]) == [Answer.noted(nth(1, 0)), :go_ahead(nth(1, 2))]
}

test "of an approval and a withdrawal by two leaders, only the later leader's counts" {
  var trio = Trio.led_by(0)
  trio.tell(0, :wants(nth(1, 0)))
  expect trio.work(0, []) == []
  trio.elect(1, [2])
  for leader in [0, 1] { trio.tell(leader, :takes_back(nth(1, 0))) }
  expect trio.work(1, [2]) == [Answer.withdrawn(0)]
  expect trio.work(0, [1, 2]) == []
}
