const first = Reboot { machine: 4, number: 1 }
const second = Reboot { machine: 4, number: 2 }

fn after_one_reboot() -> Machine {
  var machine = Machine(4)
  machine.ask()
  machine.hear(:go_ahead(first))
  machine.come_back()
  machine.hear(:noted(first))
  machine
}

test "a machine asks, is silent while it reboots, and reports until that is noted" {
  var machine = Machine(4)
  expect machine.report() is none
  machine.ask()
  machine.come_back()
  expect machine.report() == :wants(first)
  machine.hear(:go_ahead(first))
  expect machine.phase == :rebooting and machine.report() is none
  machine.come_back()
  expect machine.report() == :healthy_after(first)
  machine.hear(:noted(first))
  expect machine.phase == :idle and machine.finished == 1
}

test "an old answer, or another machine's, changes nothing" {
  var machine = after_one_reboot()
  machine.ask()
  machine.hear(:go_ahead(first))
  machine.hear(:go_ahead(Reboot { machine: 3, number: 2 }))
  expect machine.report() == :wants(second)

  machine.hear(:go_ahead(second))
  machine.come_back()
  machine.hear(:noted(first))
  machine.hear(:go_ahead(second))
  expect machine.report() == :healthy_after(second)
}

test "a failed machine says and does nothing, and once repaired carries on where it was" {
  steps = each(0..4)
  var machine = Machine(4)
  if steps > 0 { machine.ask() }
  if steps > 1 { machine.hear(:go_ahead(first)) }
  if steps > 2 { machine.come_back() }
  before = machine

  machine.break_down()
  machine.ask()
  machine.hear(:go_ahead(first))
  machine.come_back()
  machine.hear(:noted(first))
  expect machine.is_failed() and machine.report() is none

  machine.repair()
  expect not machine.is_failed() and machine.report() == before.report()
  expect machine.phase == before.phase and machine.finished == before.finished
}

test "failures and repairs alternate, and each has the next number" {
  var machine = Machine(4)
  machine.repair()
  machine.break_down()
  machine.break_down()
  expect machine.latest_change() == Change { machine: 4, number: 1 }
  machine.repair()
  expect machine.latest_change() == Change { machine: 4, number: 2 }
}

test "a waiting machine that's told to cancel takes its request back, until that is answered" {
  var machine = after_one_reboot()
  machine.ask()
  machine.cancel()
  machine.hear(:go_ahead(first))
  machine.hear(:withdrawn(3))
  expect machine.report() == :takes_back(second)

  machine.hear(:withdrawn(4))
  machine.hear(:go_ahead(second))
  machine.ask()
  expect machine.phase == :withdrawn and machine.report() is none and machine.finished == 1
}

test "a machine that's told too late has that reboot, and asks for no other" {
  told_after = each(0..4)
  var machine = Machine(4)
  machine.ask()
  for step in 0..4 {
    if step == told_after { machine.cancel() }
    match step {
      0 => machine.hear(:go_ahead(first))
      1 => machine.come_back()
      2 => {
        expect machine.report() == :healthy_after(first)
        machine.hear(:noted(first))
      }
      else => machine.ask()
    }
  }

  expect machine.phase == :idle and machine.finished == 1
}

test "a failed machine is told all the same, and acts on it once repaired" {
  var machine = Machine(4)
  machine.ask()
  machine.break_down()
  machine.cancel()
  expect machine.report() is none
  machine.repair()
  expect machine.report() == :takes_back(first)
}
