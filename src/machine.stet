// The rules that a machine follows: ask, reboot when cleared, and report healthy. Once it's
// told to cancel, it asks no more and takes back any request. While it's failed, it does nothing.
import ./fleet { MachineId }

// A machine numbers its reboots from 1, so that a late or repeated message about one can't be
// taken for a message about the next.
pub data Reboot { machine: MachineId, number: Size }

// A machine's failure or repair. These alternate, and are numbered together from 1, so that late
// news of one can't be taken for news of a later one.
pub data Change { machine: MachineId, number: Size }

pub fn Change.is_failure(self) -> Bool { @number % 2 == 1 }

// To the coordinators. The last is from the monitor, and the rest are from a machine.
pub type Report = wants(Reboot) | healthy_after(Reboot) | takes_back(Reboot) | observed(Change)

pub spec fn Report.machine(self) -> MachineId {
  match self {
    :wants(reboot) | :healthy_after(reboot) | :takes_back(reboot) => reboot.machine
    :observed(change) => change.machine
  }
}

// From a coordinator, for each kind of report. A withdrawal is for good, so it needs no number.
pub type Answer = go_ahead(Reboot) | noted(Reboot) | withdrawn(MachineId) | marked(Change)

pub fn Answer.machine(self) -> MachineId {
  match self {
    :go_ahead(reboot) | :noted(reboot) => reboot.machine
    :withdrawn(machine) => machine
    :marked(change) => change.machine
  }
}

// A machine that's taking its request back is still asking, until it hears what became of it.
pub type Phase = idle | asking | rebooting | reporting | withdrawn

pub type Machine {
  pub readonly id: MachineId,
  pub readonly finished: Size = 0,  // how many reboots it has come back from
  pub readonly phase: Phase = :idle,
  pub readonly changes: Size = 0,      // how many times it has failed or been repaired
  pub readonly is_told: Bool = false,  // to cancel its reboots
}

pub fn Machine.new(id: MachineId) -> Machine { Machine { id } }

pub fn Machine.latest_change(self) -> Change { Change { machine: @id, number: @changes } }

pub fn Machine.is_failed(self) -> Bool { @latest_change().is_failure() }

pub fn Machine.break_down(edit self) {
  if not @is_failed() { @changes += 1 }
}

// It carries on where it was.
pub fn Machine.repair(edit self) {
  if @is_failed() { @changes += 1 }
}

// Even a failed machine is told.
pub fn Machine.cancel(edit self) { @is_told = true }

pub fn Machine.ask(edit self) {
  if @phase == :idle and not @is_failed() and not @is_told { @phase = :asking }
}

// The reboot is over, and the machine's services are healthy again.
pub fn Machine.come_back(edit self) {
  if @phase != :rebooting or @is_failed() { return }
  @finished += 1
  @phase = :reporting
}

// What the machine keeps saying until it gets an answer.
pub fn Machine.report(self) -> Report? {
  if @is_failed() { return none }
  match @phase {
    :asking if @is_told => :takes_back(@next_reboot())
    :asking => :wants(@next_reboot())
    :reporting => :healthy_after(@last_reboot())
    :idle | :rebooting | :withdrawn => none
  }
}

pub fn Machine.hear(edit self, answer: Answer) {
  if @is_failed() { return }
  if @phase == :asking and answer == :go_ahead(@next_reboot()) { @phase = :rebooting }
  if @phase == :asking and answer == :withdrawn(@id) { @phase = :withdrawn }
  if @phase == :reporting and answer == :noted(@last_reboot()) { @phase = :idle }
}

fn Machine.next_reboot(self) -> Reboot { Reboot { machine: @id, number: @finished + 1 } }
fn Machine.last_reboot(self) -> Reboot { Reboot { machine: @id, number: @finished } }
