// A coordinator with its timers. They decide how soon things happen, and safety doesn't depend on
// them.
import random { Rng }
import ./coordinator { Coordinator }
import ./fleet { Fleet }
import ./machine { Report }
import ./moves { Move, Run, can_become, makes }
import ./network { Mail, Tick }
import ./replica { NodeId, Packet }

const heartbeat_interval = 4

// A follower waits at least this long for its leader, which is several heartbeats.
const min_election_timeout = 20

// The random part of that wait grows with the cluster, so that candidates seldom split the vote.
const timeout_spread_per_node = 5

pub type Node {
  pub readonly coordinator: Coordinator,
  pub readonly is_running: Bool = true,
  rng: Rng,
  election_due: Tick = 0,
}
  // The coordinator only changes by the moves that the safety proofs cover.
  claim every method { can_become(old @coordinator, @coordinator) }

pub fn Node.new(fleet: Frozen<Fleet>, id: NodeId, cluster_size: Size, rng: Rng) -> Node {
  claim result.coordinator == Coordinator(fleet, id, cluster_size) and result.is_running

  var node = Node { coordinator: Coordinator(fleet, id, cluster_size), rng }
  node.put_off_election(0)
  node
}

pub fn Node.is_leader(self) -> Bool { @coordinator.replica.is_leader() }

// Forgets everything but what's on the disk, and does nothing until it's restarted.
pub fn Node.crash(edit self) {
  claim makes(old @coordinator, :restart, @coordinator, []) and not @is_running

  proof moves.one_move_is_a_run(@coordinator, :restart)
  @coordinator.restart()
  @is_running = false
}

pub fn Node.restart(edit self, now: Tick) {
  claim @coordinator == old @coordinator and @is_running

  @is_running = true
  @put_off_election(now)
}

pub fn Node.receive(edit self, now: Tick, packet: Packet) -> Mail? {
  claim @handled(old self, :receive(packet), result)

  if not @is_running { return none }
  proof moves.one_move_is_a_run(@coordinator, :receive(packet))
  reply = try @coordinator.receive(packet)

  // It has heard from its leader or given its vote. A candidate that it refuses doesn't put off the
  // election, or one that can't win could keep the others from standing.
  @put_off_election(now)
  :peer(reply)
}

pub fn Node.hear(edit self, report: Report) -> Mail? {
  claim @handled(old self, :hear(report), result)

  if not @is_running { return none }
  proof moves.one_move_is_a_run(@coordinator, :hear(report))
  :answer(try @coordinator.hear(report))
}

// A running node gives its coordinator the message, and sends its reply. A crashed one does
// nothing.
pub spec fn Node.handled(self, before: Node, move: Move, reply: Mail?) -> Bool {
  mail = if reply is some(sent) { [sent] } else { [] }
  @is_running == before.is_running
    and if @is_running {
      makes(before.coordinator, move, @coordinator, mail)
    } else {
      @coordinator == before.coordinator and reply is none
    }
}

// Does all that's due, and returns the mail to send.
pub fn Node.tick(edit self, now: Tick) -> List<Mail> {
  spec chores = [Move.take_office, :replicate(now % heartbeat_interval == 0), :commit]

  // It makes just the coordinator's own moves, which include the chores, and sends just their mail.
  claim any run: Run {
    run.explains(old @coordinator, @coordinator, result)
      and if @is_running {
        every move in chores { run.has(move) }
      } else {
        run.steps.is_empty()
      }
  }

  // A running node leaves nothing undone: it approves all that's safe, and applies all that's
  // committed. If its wait is over, it leads or stands for election.
  claim @is_running == old @is_running
  claim if @is_running { not @coordinator.has_unapplied() }
  claim if @is_running and @is_leader() { @coordinator.planned.next_to_approve() is none }
  claim if @is_running and now >= old @election_due {
    @is_leader() or @coordinator.replica.disk.term > old @coordinator.replica.disk.term
  }

  spec var run = Run { start: @coordinator }
  var mail = List<Mail>()
  if not @is_running { return mail }

  @coordinator.take_office()
  spec run = run.then(:take_office)
  if @is_leader() {
    @put_off_election(now)
  } else if now >= @election_due {
    @put_off_election(now)
    post(edit mail, @coordinator.stand_for_election())
    spec run = run.then(:stand_for_election)
  }

  spec (term, leads) = (@coordinator.replica.disk.term, @is_leader())
  prove now < old @election_due or leads or term > old @coordinator.replica.disk.term
  while @coordinator.approve_next() {
    invariant run.explains(old @coordinator, @coordinator, mail) and run.has(:take_office)
    invariant @coordinator.replica.disk.term == term and @is_leader() == leads

    spec run = run.then(:approve_next)
  }

  is_heartbeat = now % heartbeat_interval == 0
  post(edit mail, @coordinator.replicate(is_heartbeat))
  @coordinator.commit()
  spec run = run.then(:replicate(is_heartbeat)).then(:commit)
  while @coordinator.has_unapplied() {
    invariant run.explains(old @coordinator, @coordinator, mail)
    invariant @coordinator.replica.disk.term == term and @is_leader() == leads
    invariant run.has(:take_office) and run.has(:replicate(is_heartbeat)) and run.has(:commit)

    if @coordinator.apply_next() is some(answer) { mail.push(:answer(answer)) }
    spec run = run.then(:apply_next)
  }

  mail
}

fn post(edit mail: List<Mail>, take packets: List<Packet>) {
  claim mail == old mail + (old packets).map(packet => Mail.peer(packet))

  for packet in take packets { mail.push(:peer(packet)) }
}

fn Node.put_off_election(edit self, now: Tick) {
  spread = timeout_spread_per_node * @coordinator.replica.cluster_size
  @election_due = now + min_election_timeout + @rng.below(spread)
}
