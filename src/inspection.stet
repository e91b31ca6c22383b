// Looks inside the coordinators, and shows the audits who leads and what is committed.
part of simulation

// Shows the audits what has changed in one node, before any mail that it sent can arrive.
fn World.inspect(edit self, id: NodeId) {
  is_leader = @nodes[id].is_leader()
  if is_leader != @leading[id] {
    @leading[id] = is_leader
    if is_leader { @inspect_new_leader(id) } else { @record(:deposed(id)) }
  }

  known = @log_audit.chosen.size
  replica = @nodes[id].coordinator.replica
  @log_audit.compare(id, replica.disk, replica.committed)
  if @log_audit.chosen.size > known { @check_stored(known) }
  for at in known..@log_audit.chosen.size {
    entry = @log_audit.chosen[at]
    if entry.decision != :take_office { @note_progress() }
    @record(:committed(entry))
    @fleet_audit.committed(entry.decision)
  }
}

fn World.inspect_new_leader(edit self, id: NodeId) {
  leader = @nodes[id].coordinator
  term = leader.replica.disk.term
  @log_audit.elected(leader.replica.disk)
  was_down = down_at_handover(leader)
  if not @log_audit.is_outdated(term) {
    @fleet_audit.handed_over(machine => was_down[machine])
    @fleet_audit.outages_handed_over(machine => leader.planned.tallies[machine].is_marked_failed())
  }

  @record(:elected(Election { leader: id, term, in_flight: was_down.count(is_down => is_down) }))
}

// Whether a new leader counted each machine as cleared when it took office. It has made approvals
// of its own since, in the same tick.
fn down_at_handover(leader: Coordinator) -> List<Bool> {
  disk = leader.replica.disk
  var was_down = leader.planned.tallies.map(tally => tally.is_cleared())
  for entry in disk.log[disk.log.partition_point(entry => entry.term < disk.term)..] {
    if entry.decision is :approve(machine) { was_down[machine] = false }
  }

  was_down
}

fn World.check_stored(self, start: Size) {
  @log_audit.check_stored(@nodes.map(node => node.coordinator.replica.disk.log[..]), start)
}
