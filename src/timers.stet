// Wakes each machine when its timer is due, and gives it the coordinators' answers.
part of simulation

// How long machines take, in ticks.
const max_idle_time = 150
const min_reboot_time = 40
const max_reboot_time = 120
const retry_interval = 20

// A machine that will have no more reboots is next due then, so that no tick spends time on it.
const far_future = 1 << 50

// A machine, and when it next acts by itself.
type TimedMachine { machine: Machine, due: Tick }

fn World.wake(edit self, id: MachineId) {
  if @machines[id].machine.is_failed() { return }
  match @machines[id].machine.phase {
    :idle => {
      if @machines[id].machine.finished == @scenario.reboots or @machines[id].machine.is_told {
        @machines[id].due = far_future
        return
      }

      @machines[id].machine.ask()
      @record(:asked(id))
      @fleet_audit.asked(id)
    }
    :rebooting => {
      if @is_broken[id] {
        @machines[id].due = far_future
        return
      }

      @machines[id].machine.come_back()
      @record(:came_back(id))
      @fleet_audit.came_back(id)
    }
    :withdrawn => return
    :asking | :reporting => {}
  }

  report = @machines[id].machine.report() else panic("a machine that has woken has a report")
  @send_report(report)
  @machines[id].due = @now + retry_interval
}

fn World.deliver_answer(edit self, answer: machine.Answer) {
  id = answer.machine()
  before = @machines[id].machine.phase
  @machines[id].machine.hear(answer)
  if @machines[id].machine.phase == before { return }

  @note_progress()
  if @machines[id].machine.phase == :rebooting {
    @machines[id].due = @now + @rng.between(min_reboot_time, max_reboot_time)
    @record(:went_down(id))
    @fleet_audit.went_down(id)
  } else if @machines[id].machine.phase == :withdrawn {
    @machines[id].due = far_future
    @fleet_audit.stopped_withdrawing(id)
  } else {
    @machines[id].due = @now + @rng.below(max_idle_time)
    @fleet_audit.stopped_reporting(id)
  }
}
