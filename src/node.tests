import random
import ./ledger
import ./machine { Reboot }
import ./samples { fleet_of, overlapping }

const first = Reboot { machine: 0, number: 1 }

fn node_in_cluster_of(size: Size, seed: u32) -> Node {
  Node(fleet_of(overlapping), 0, size, random.new(seed))
}

test "a lone node elects itself, and remembers its approvals after a crash" (seed: u32) {
  var node = node_in_cluster_of(1, seed)
  for now in 0..30 { expect node.tick(now) == [] }
  expect node.hear(:wants(first)) is none
  expect node.tick(30) == [Mail.answer(:go_ahead(first))]

  node.crash()
  for now in 31..100 {
    expect node.tick(now) == [] and node.hear(:wants(first)) is none
  }

  node.restart(100)
  for now in 100..130 { _ = node.tick(now) }
  _ = node.hear(:wants(Reboot { machine: 2, number: 1 }))
  expect node.tick(130) == []
  expect node.hear(:wants(first)) == :answer(:go_ahead(first))
}

test "a follower stands for election only once its leader goes quiet" (seed: u32) {
  var node = node_in_cluster_of(3, seed)
  empty = replica.Append {
    previous: replica.LogEnd { term: 0, size: 0 },
    entries: [],
    committed: 0,
  }

  for now in 0..=100 {
    if now % 10 == 0 {
      _ = node.receive(now, Packet { from: 1, to: 0, term: 1, message: :append(empty) })
    }

    expect node.tick(now) == []
  }

  var sent = 0
  for now in 101..135 { sent += node.tick(now).size }
  expect sent == 2 and node.coordinator.replica.disk.term == 2
}

test "a crash keeps the term, the vote and the log, and nothing else" (seed: u32) {
  var node = node_in_cluster_of(1, seed)
  for now in 0..30 { _ = node.tick(now) }
  _ = node.hear(:wants(first))
  _ = node.tick(30)
  before = node.coordinator
  expect before.replica.is_leader() and before.applied == 3

  node.crash()
  blank = ledger.Ledger(fleet_of(overlapping))
  after = node.coordinator
  expect after.replica == replica.Replica(0, 1, before.replica.disk)
  expect after.replica.role == :follower and after.replica.committed == 0
  expect after.applied == 0 and after.settled == blank and after.planned == blank
}

test "a crashed node takes in no packets until it's restarted" (seed: u32) {
  var node = node_in_cluster_of(3, seed)
  request = Packet {
    from: 1,
    to: 0,
    term: 1,
    message: :ask_for_vote(replica.LogEnd { term: 0, size: 0 }),
  }

  node.crash()
  expect node.receive(0, request) is none and node.coordinator.replica.disk.term == 0
  node.restart(1)
  expect node.receive(1, request) == :peer(Packet { from: 0, to: 1, term: 1, message: :vote })
}

test "a candidate that is refused doesn't keep a node from standing" (seed: u32) {
  var node = node_in_cluster_of(3, seed)
  start = replica.LogEnd { term: 0, size: 0 }
  expect node.receive(0, Packet { from: 1, to: 0, term: 1, message: :ask_for_vote(start) })
    is not none
  for now in 0..35 {
    expect node.receive(now, Packet { from: 2, to: 0, term: 1, message: :ask_for_vote(start) })
      is none
    _ = node.tick(now)
  }

  expect node.coordinator.replica.disk.term == 2
}
