import random
import ./machine { Reboot }

fn vote(from: NodeId, to: NodeId) -> Mail { :peer(Packet { from, to, term: 1, message: :vote }) }

// Sends 1,000 messages at tick 0, and returns the tick of each arrival.
fn arrival_ticks(edit network: Network, mail: Mail) -> List<Int> {
  for _ in 0..1000 { network.send(0, mail) }
  var ticks = List<Int>()
  for now in 0..200 { ticks.grow_by(network.deliver(now).size, now) }
  ticks
}

test "a settled network delivers everything once, and soon" (seed: u32) {
  var network =
    Network(random.new(seed), Faults { lost: 50, repeated: 50, delayed: 50, max_delay: 99 })
  network.split([0])
  network.settle()
  ticks = arrival_ticks(edit network, vote(0, 1))
  expect ticks.size == 1000 and ticks.first() == 1 and ticks.last() == 3
}

test "a faulty network loses, repeats and delays as much as it reports" {
  var network =
    Network(random.new(1), Faults { lost: 30, repeated: 20, delayed: 10, max_delay: 99 })
  ticks = arrival_ticks(edit network, vote(0, 1))
  traffic = network.traffic
  expect ticks.size == traffic.sent - traffic.lost + traffic.repeated
  expect 250 < traffic.lost < 350 and 100 < traffic.repeated < 180 and 50 < traffic.delayed < 120
  expect traffic.delayed - 10 < ticks.count(tick => tick > 3) <= traffic.delayed
}

test "a split stops only the packets that would cross it" {
  var network = Network(random.new(1), Faults {})
  network.split([0, 1])
  expect arrival_ticks(edit network, vote(0, 2)).is_empty()
  expect arrival_ticks(edit network, vote(2, 1)).is_empty()
  expect arrival_ticks(edit network, vote(0, 1)).size == 1000
  request = Mail.report(0, :wants(Reboot { machine: 0, number: 1 }))
  expect arrival_ticks(edit network, request).size == 1000
}
