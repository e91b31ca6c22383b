// Crashes coordinators and splits the network, until things settle.
part of simulation

// How long trouble lasts, in ticks.
const max_crash_time = 200
const max_split_time = 200

type Trouble {
  restarts: Map<NodeId, Tick> = Map(),
  heals_at: Tick? = none,
  is_ambush_set: Bool = false,  // a crash is waiting for the worst moment
}

fn World.make_trouble(edit self) {
  for id in 0..@nodes.size {
    if @trouble.restarts.get(id) == @now { @restart(id) }
  }

  if @trouble.heals_at == @now { @heal() }
  if @trouble.heals_at is none and @happens(@scenario.splits) { @split() }

  // Half of the crashes strike at random. The rest wait for a leader that has made an approval and
  // not yet committed it, and strike somewhere in that round trip.
  if @happens(@scenario.crashes) {
    if @rng.chance(0.5) {
      @crash_briefly(@rng.below(@nodes.size))
    } else {
      @trouble.is_ambush_set = true
    }
  }

  if @trouble.is_ambush_set
      and @nodes.find_where(is_approving) is some(leader)
      and @rng.chance(0.3) {
    @trouble.is_ambush_set = false
    @crash_briefly(leader)
  }
}

fn is_approving(node: Node) -> Bool {
  replica = node.coordinator.replica
  node.is_leader()
    and replica.disk.log[replica.committed..].any(entry => entry.decision is :approve(_))
}

// Ends all trouble, and leaves just a majority or more running. Leaders are the first to die.
fn World.settle(edit self) {
  if @trouble.heals_at is not none { @heal() }
  @network.settle()
  @record(:settled)
  @renew_deadline()

  for place, id in @shuffled_nodes().sorted_by(id => not @nodes[id].is_leader()) {
    if place < @scenario.dead { @crash(id) } else if not @nodes[id].is_running { @restart(id) }
  }
}

fn World.crash_briefly(edit self, id: NodeId) {
  @crash(id)
  @trouble.restarts[id] = @now + @rng.between(1, max_crash_time)
}

fn World.crash(edit self, id: NodeId) {
  if not @nodes[id].is_running { return }
  @nodes[id].crash()
  @leading[id] = false
  @record(:crashed(id))
}

fn World.restart(edit self, id: NodeId) {
  @nodes[id].restart(@now)
  @record(:restarted(id))
}

// Cuts off up to half of the coordinators.
fn World.split(edit self) {
  if @nodes.size < 2 { return }
  count = @rng.between(1, @nodes.size / 2)
  cut_off = @shuffled_nodes()[..count].sorted()
  @network.split(cut_off)
  @trouble.heals_at = @now + @rng.between(1, max_split_time)
  @record(:split(cut_off))
}

fn World.heal(edit self) {
  @network.split([])
  @trouble.heals_at = none
  @record(:healed)
}

fn World.shuffled_nodes(edit self) -> List<NodeId> {
  var ids: List<NodeId> = List.filled_by(@nodes.size, id => id)
  @rng.shuffle(edit ids)
  ids
}

fn World.happens(edit self, rate: PerThousand) -> Bool { @rng.below(1000) < rate }
