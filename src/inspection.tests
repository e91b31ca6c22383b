// These tests forge messages that break a rule. Each shows that the simulation takes what happened
// to an audit, and that the run's outcome tells of it.
import ./log
import ./samples { fleet_of, overlapping }

test "an approval that takes a service below its minimum is caught" {
  var world = silent_world()
  world.dictate([0, 1], [:approve(0), :approve(2)], 2)
  world.expect_caught(:minimum, "clearing m2 left web with 1 healthy")
}

test "a recovery that comes before the machine is back is caught" {
  var world = silent_world()
  world.dictate([0, 1], [:approve(0), :recover(0)], 2)
  world.expect_caught(:downtime, "m0 was logged as healthy before it said so")
}

test "an entry that's committed on a minority of disks is caught" {
  var world = silent_world()
  world.dictate([0, 1, 2], [:take_office], 1)
  world.wait(1)
  world.dictate([each(0, 1, 2)], [:take_office, :enqueue(0)], 2)
  world.expect_caught(:agreement, "entry 2 is committed, but only 1 of 3 have it")
}

test "two different decisions at one place in the log are caught" {
  var world = silent_world()
  world.dictate([0, 1], [:enqueue(0)], 1)
  world.dictate([2], [:enqueue(1)], 1)
  world.expect_caught(:agreement, "two different decisions were committed as entry 1")
}

test "disks that lose a committed entry are caught by the end of the run" {
  var world = silent_world()
  expect world.play_out().ending == :finished
  for id in [0, 1] {
    world.nodes[id] = Node(fleet_of(overlapping), id, 3, random.new(id))
  }

  world.expect_caught(:agreement, "entry 1 is committed, but only 1 of 3 have it")
}

test "two leaders in one term are caught" {
  var world = silent_world()
  world.rig_election(0, 101)
  world.rig_election(2, 101)
  world.expect_caught(:agreement, "term 101 had two leaders")
}

test "a new leader that lacks a committed entry is caught" {
  var world = silent_world()
  world.dictate([0, 1], [:enqueue(0)], 1)
  world.rig_election(2, 101)
  world.expect_caught(:agreement, "the leader of term 101 lacks a committed entry")
}

test "a new leader that doesn't count a cleared machine as down is caught" {
  var world = silent_world()
  world.dictate([0, 1], [:approve(0), :recover(0)], 1)
  world.rig_election(1, 101)
  world.expect_caught(:handover, "a new leader doesn't count m0 as down")
}

test "an approval that a leader makes as it takes office isn't one that it inherited" {
  var world = silent_world()
  world.dictate([0, 1], [:enqueue(0), :approve(0), :enqueue(3)], 2)
  world.rig_election(1, 101)
  world.wait(1)
  expect world.nodes[1].coordinator.replica.disk.log.last()?.decision == :approve(3)
  expect world.outcome(:finished).elections() == [Election { leader: 1, term: 101, in_flight: 1 }]
}

// How many of each machine's three entries, from its request to its recovery, a log has.
type Logged = Int where 0 <= it <= 3

test "a leader inherits just the approvals that its log had open before it took office" (
  logged: [Logged; 4],
) {
  var decisions = List<log.Decision>()
  for id, count in logged {
    decisions.extend([log.Decision.enqueue(id), :approve(id), :recover(id)][..count])
  }

  var world = silent_world()
  world.dictate([1], decisions, 0)
  world.rig_election(1, 101)
  world.wait(1)
  in_flight = logged.count(count => count == 2)
  expect world.outcome(:finished).elections() == [Election { leader: 1, term: 101, in_flight }]
}

test "approving a machine again doesn't hide that a new leader had lost count of it" {
  var world = silent_world()
  world.dictate([0, 1], [:approve(0), :recover(0), :enqueue(0)], 1)
  world.rig_election(1, 101)
  world.expect_caught(:handover, "a new leader doesn't count m0 as down")
}

test "a leader that late votes elect in an outdated term needn't know what came after" {
  var world = silent_world()
  world.dictate([0, 1], [:approve(0)], 1)
  world.rig_election(2, 99)
  expect world.step() succeeds
  expect world.nodes[2].is_leader()
}
