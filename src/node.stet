// A coordinator with its timers. They decide how soon things happen, and safety doesn't depend on
// them.
import random { Rng }
import ./coordinator { Coordinator }
import ./fleet { Fleet }
import ./machine { Report }
import ./network { Mail, Tick }
import ./replica { NodeId, Packet }

const heartbeat_interval = 4

// A follower waits at least this long for its leader, which is several heartbeats.
const min_election_timeout = 20

// The random part of that wait grows with the cluster, so that candidates seldom split the vote.
const timeout_spread_per_node = 5

pub type Node {
  pub readonly coordinator: Coordinator,
  pub readonly is_running: Bool = true,
  rng: Rng,
  election_due: Tick = 0,
}

pub fn Node.new(fleet: Frozen<Fleet>, id: NodeId, cluster_size: Size, rng: Rng) -> Node {
  var node = Node { coordinator: Coordinator(fleet, id, cluster_size), rng }
  node.put_off_election(0)
  node
}

pub fn Node.is_leader(self) -> Bool { @coordinator.replica.is_leader() }

// Forgets everything but what's on the disk, and does nothing until it's restarted.
pub fn Node.crash(edit self) {
  @coordinator.restart()
  @is_running = false
}

pub fn Node.restart(edit self, now: Tick) {
  @is_running = true
  @put_off_election(now)
}

pub fn Node.receive(edit self, now: Tick, packet: Packet) -> Mail? {
  if not @is_running { return none }
  reply = try @coordinator.receive(packet)

  // It has heard from its leader or given its vote. A candidate that it refuses doesn't put off the
  // election, or one that can't win could keep the others from standing.
  @put_off_election(now)
  :peer(reply)
}

pub fn Node.hear(edit self, report: Report) -> Mail? {
  if not @is_running { return none }
  :answer(try @coordinator.hear(report))
}

// Does all that's due, and returns the mail to send.
pub fn Node.tick(edit self, now: Tick) -> List<Mail> {
  var mail = List<Mail>()
  if not @is_running { return mail }

  @coordinator.take_office()
  if @is_leader() {
    @put_off_election(now)
  } else if now >= @election_due {
    @put_off_election(now)
    for packet in @coordinator.stand_for_election() { mail.push(:peer(packet)) }
  }

  while @coordinator.approve_next() {}
  for packet in @coordinator.replicate(now % heartbeat_interval == 0) { mail.push(:peer(packet)) }

  @coordinator.commit()
  while @coordinator.has_unapplied() {
    if @coordinator.apply_next() is some(answer) { mail.push(:answer(answer)) }
  }

  mail
}

fn Node.put_off_election(edit self, now: Tick) {
  spread = timeout_spread_per_node * @coordinator.replica.cluster_size
  @election_due = now + min_election_timeout + @rng.below(spread)
}
