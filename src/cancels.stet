// Tells machines to call off their reboots.
part of simulation

pub data Cancel { machine: MachineId, tick: Tick }

fn World.deliver_cancels(edit self) {
  while @cancels.get(@next_cancel) is some(cancel) and cancel.tick == @now {
    @next_cancel += 1
    @tell_to_cancel(cancel.machine)
  }
}

fn World.tell_to_cancel(edit self, id: MachineId) {
  if @machines[id].machine.is_told { return }  // Only its earliest cancel counts.
  @machines[id].machine.cancel()
  @record(:told_to_cancel(id))
  @fleet_audit.told_to_cancel(id)

  // It takes its request back as soon as it can. That's new work, even for a cluster that has long
  // had nothing to do.
  if @machines[id].machine.phase == :asking {
    @machines[id].due = @now
    @note_progress()
  }
}
