import ./wild { wreck }

test "after any wild schedule, a bare majority gives each machine another reboot" (seed: u32) {
  var (system, running) = wreck(each(1, 2, 3, 4, 5), seed)
  ids: List<MachineId> = [0, 1, 2, 3]
  for id in ids { system.machine_moves(id, :come_back) }
  settle(edit system, running)
  for id in ids { system.machine_moves(id, :ask) }
  expected = system.machines.map(machine => machine.finished + 1)

  // Machines 0, 1 and 2 share one spare copy, so they go one at a time.
  for _ in 0..3 {
    settle(edit system, running)
    expect system.machines[..3].count(machine => machine.phase == :rebooting) == 1
    for id in ids { system.machine_moves(id, :come_back) }
  }

  settle(edit system, running)
  expect system.machines.map(machine => machine.finished) == expected
}
