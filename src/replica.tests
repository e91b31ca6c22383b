fn cluster(size: Size) -> List<Replica> {
  List.filled_by(size, id => Replica(id, size, Storage {}))
}

fn Replica.crash(edit self) { self = Replica(@id, @cluster_size, @disk) }

// Delivers the packets that are for the `reached` replicas, and their replies. The rest are lost.
fn exchange(edit replicas: [Replica], packets: [Packet], reached: [Int]) {
  for packet in packets {
    if reached.has(packet.to) and replicas[packet.to].receive(packet) is some(reply) {
      _ = replicas[reply.to].receive(reply)
    }
  }
}

fn campaign(edit replicas: [Replica], candidate: NodeId, reached: [Int]) -> Bool {
  requests = replicas[candidate].stand_for_election()
  exchange(edit replicas, requests, reached)
  replicas[candidate].take_office()
}

test "it takes more than half of the votes to lead" {
  size = each(1..7)
  for voters in 1..=size {
    var replicas = cluster(size)
    expect campaign(edit replicas, 0, List.filled_by(voters, id => id)) == (voters > size / 2)
  }
}

test "a repeated vote counts once" {
  var replicas = cluster(5)
  expect not campaign(edit replicas, 0, [1])
  _ = replicas[0].receive(Packet { from: 1, to: 0, term: 1, message: :vote })
  expect not replicas[0].take_office()
}

test "a vote from an earlier term doesn't count" {
  var replicas = cluster(3)
  requests = replicas[0].stand_for_election()
  _ = replicas[0].stand_for_election()
  exchange(edit replicas, requests, [1, 2])
  expect not replicas[0].take_office()
}

test "a crash doesn't let a replica vote twice in one term" {
  var replicas = cluster(3)
  expect campaign(edit replicas, 0, [1])
  replicas[1].crash()
  expect not campaign(edit replicas, 2, [0, 1])
}

test "a later term deposes a leader, who won't vote for a log that's behind its own" {
  var replicas = cluster(3)
  expect campaign(edit replicas, 0, [1, 2])
  expect not campaign(edit replicas, 1, [0])
  expect not replicas[0].is_leader() and replicas[0].disk.voted_for is none
}
