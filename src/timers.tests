// These tests forge answers to machines, and expect the audit to see what the machines then do.
import ./log
import ./samples { fleet_of, overlapping }

test "a machine that goes down without a committed approval is caught" {
  var world = silent_world()
  world.dictate([0, 1, 2], [:approve(0)], 0)
  expect world.deliver(:answer(:go_ahead(machine.Reboot {
    machine: 0,
    number: 1,
  }))) fails Violation { rule: :downtime, detail: "m0 rebooted without a committed approval" }
}

test "a machine that stops reporting before its recovery is committed is caught" {
  var world = silent_world()
  reboot = machine.Reboot { machine: 0, number: 1 }
  world.dictate([0, 1], [:approve(0)], 1)
  world.wait(1)
  world.deliver(:answer(:go_ahead(reboot)))
  world.wait(max_reboot_time + 1)
  expect world.deliver(:answer(:noted(reboot))) fails Violation {
    rule: :agreement,
    detail: "m0 stopped reporting before its recovery was committed",
  }
}

test "at any point in a run, an answer is caught unless its decision is committed" (seed: u32) {
  var world = World(fleet_of(overlapping), stormy(3), seed)
  for _ in 0..100 {
    world.wait(10)
    for report in world.machines.filter_map(timed => timed.machine.report()) {
      (reboot, decision, answer) = match report {
        :wants(it) => (it, log.Decision.approve(it.machine), machine.Answer.go_ahead(it))
        :healthy_after(it) => (it, log.Decision.recover(it.machine), machine.Answer.noted(it))
        :takes_back(_) => panic("nobody is told to cancel")
        :observed(_) => panic("only the monitor reports outages")
      }

      var forged = copy world
      if world.log_audit.chosen.count(entry => entry.decision == decision) >= reboot.number {
        expect forged.deliver(:answer(answer)) succeeds
      } else {
        expect forged.deliver(:answer(answer)) fails Violation { .. }
      }
    }
  }
}
