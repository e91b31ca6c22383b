const first = Reboot { machine: 4, number: 1 }
const second = Reboot { machine: 4, number: 2 }

fn after_one_reboot() -> Machine {
  var machine = Machine(4)
  machine.ask()
  machine.hear(:go_ahead(first))
  machine.come_back()
  machine.hear(:noted(first))
  machine
}

test "a machine asks, is silent while it reboots, and reports until that is noted" {
  var machine = Machine(4)
  expect machine.report() is none
  machine.ask()
  machine.come_back()
  expect machine.report() == :wants(first)
  machine.hear(:go_ahead(first))
  expect machine.phase == :rebooting and machine.report() is none
  machine.come_back()
  expect machine.report() == :healthy_after(first)
  machine.hear(:noted(first))
  expect machine.phase == :idle and machine.finished == 1
}

test "an old answer, or another machine's, changes nothing" {
  var machine = after_one_reboot()
  machine.ask()
  machine.hear(:go_ahead(first))
  machine.hear(:go_ahead(Reboot { machine: 3, number: 2 }))
  expect machine.report() == :wants(second)

  machine.hear(:go_ahead(second))
  machine.come_back()
  machine.hear(:noted(first))
  machine.hear(:go_ahead(second))
  expect machine.report() == :healthy_after(second)
}
