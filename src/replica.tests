fn cluster(size: Size) -> List<Replica> {
  List.filled_by(size, id => Replica(id, size, Storage {}))
}

fn Replica.crash(edit self) { self = Replica(@id, @cluster_size, @disk) }

// Delivers the packets that are for the `reached` replicas, and their replies. The rest are lost.
fn exchange(edit replicas: [Replica], packets: [Packet], reached: [Int]) {
  for packet in packets {
    if reached.has(packet.to) and replicas[packet.to].receive(packet) is some(reply) {
      _ = replicas[reply.to].receive(reply)
    }
  }
}

fn campaign(edit replicas: [Replica], candidate: NodeId, reached: [Int]) -> Bool {
  requests = replicas[candidate].stand_for_election()
  exchange(edit replicas, requests, reached)
  replicas[candidate].take_office()
}

test "it takes more than half of the votes to lead" {
  size = each(1..7)
  for voters in 1..=size {
    var replicas = cluster(size)
    expect campaign(edit replicas, 0, List.filled_by(voters, id => id)) == (voters > size / 2)
  }
}

test "a repeated vote counts once" {
  var replicas = cluster(5)
  expect not campaign(edit replicas, 0, [1])
  _ = replicas[0].receive(Packet { from: 1, to: 0, term: 1, message: :vote })
  expect not replicas[0].take_office()
}

test "a vote from an earlier term doesn't count" {
  var replicas = cluster(3)
  requests = replicas[0].stand_for_election()
  _ = replicas[0].stand_for_election()
  exchange(edit replicas, requests, [1, 2])
  expect not replicas[0].take_office()
}

test "a crash doesn't let a replica vote twice in one term" {
  var replicas = cluster(3)
  expect campaign(edit replicas, 0, [1])
  replicas[1].crash()
  expect not campaign(edit replicas, 2, [0, 1])
}

test "a later term deposes a leader, who won't vote for a log that's behind its own" {
  var replicas = cluster(3)
  expect campaign(edit replicas, 0, [1, 2])
  expect not campaign(edit replicas, 1, [0])
  expect not replicas[0].is_leader() and replicas[0].disk.voted_for is none
}

// One heartbeat from the leader, with its replies.
fn beat(edit replicas: [Replica], leader: NodeId, reached: [Int]) {
  appends = replicas[leader].replicate(true)
  exchange(edit replicas, appends, reached)
  replicas[leader].commit()
}

test "an entry is committed once a majority has stored it, and followers then hear of it" {
  var replicas = cluster(5)
  expect campaign(edit replicas, 0, [1, 2])
  replicas[0].propose(:enqueue(7))
  beat(edit replicas, 0, [1])
  expect replicas[0].committed == 0

  // The first heartbeat finds the loss, and the second mends it.
  for _ in 0..2 { beat(edit replicas, 0, [2]) }
  expect replicas[0].committed == 2
  beat(edit replicas, 0, [1])
  expect replicas[1].committed == 2 and replicas[1].disk.log == replicas[0].disk.log
}

test "a late append doesn't cut off newer entries" {
  var replicas = cluster(3)
  expect campaign(edit replicas, 0, [1])
  first = replicas[0].replicate(false)
  exchange(edit replicas, first, [1])
  replicas[0].propose(:enqueue(7))
  beat(edit replicas, 0, [1])
  exchange(edit replicas, first, [1])
  expect replicas[1].disk.log.size == 2
}

test "a new leader replaces what only a minority stored, and brings a long log up to date" {
  var replicas = cluster(3)
  expect campaign(edit replicas, 0, [1, 2])
  beat(edit replicas, 0, [1, 2])
  for _ in 0..100 { replicas[0].propose(:enqueue(0)) }
  expect campaign(edit replicas, 1, [2])
  for _ in 0..200 { replicas[1].propose(:enqueue(1)) }
  for _ in 0..4 { beat(edit replicas, 1, [2]) }

  // It takes two round trips to find where the logs part, and then four batches.
  for _ in 0..6 { beat(edit replicas, 1, [0]) }
  expect replicas[0].disk.log == replicas[1].disk.log and replicas[0].committed == 202
}

// Figure 8 of the Raft paper.
test "an earlier term's entry isn't committed just because a majority has it" {
  var replicas = cluster(3)
  expect campaign(edit replicas, 0, [1, 2])
  for _ in 1..batch_size { replicas[0].propose(:enqueue(0)) }
  expect campaign(edit replicas, 2, [1])
  expect not campaign(edit replicas, 0, [1])
  expect campaign(edit replicas, 0, [1])

  for _ in 0..2 { beat(edit replicas, 0, [1]) }
  expect replicas[1].disk.log.size == batch_size and replicas[0].committed == 0

  // Replica 2 can still win and replace them all.
  expect not campaign(edit replicas, 2, [1])
  expect campaign(edit replicas, 2, [1])
  for _ in 0..2 { beat(edit replicas, 2, [1]) }
  expect replicas[1].disk.log.map(entry => entry.term) == [2, 4]
}
