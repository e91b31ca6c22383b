import /src/machine { Phase }
import ./wild { wreck }

test "after any wild schedule, a bare majority gives each machine another reboot" (seed: u32) {
  var (system, running) = wreck(each(1, 2, 3, 4, 5), seed)
  ids: List<MachineId> = [0, 1, 2, 3]
  for id in ids { system.machine_moves(id, :come_back) }
  settle(edit system, running)
  for id in ids { system.machine_moves(id, :ask) }
  expected = system.machines.map(machine => machine.finished + 1)

  // Machines 0, 1 and 2 share one spare copy, so they go one at a time.
  for _ in 0..3 {
    settle(edit system, running)
    expect system.machines[..3].count(machine => machine.phase == :rebooting) == 1
    for id in ids { system.machine_moves(id, :come_back) }
  }

  settle(edit system, running)
  expect system.machines.map(machine => machine.finished) == expected
}

test "after any wild outages, a bare majority makes just the reboots that are then safe" (
  seed: u32,
) {
  var (system, running) = wreck(each(1, 3, 4), seed, has_outages: true)
  ids: List<MachineId> = [0, 1, 2, 3]
  for id in ids {
    system.set_failed(id, false)
    system.machine_moves(id, :come_back)
  }

  // Machine 0 takes web's spare copy with it, which leaves only machine 3 free to go.
  system.set_failed(0, true)
  for _ in 0..2 {
    settle(edit system, running)
    for id in ids { system.machine_moves(id, :come_back) }
  }

  settle(edit system, running)
  for id in ids { system.machine_moves(id, :ask) }
  settle(edit system, running)
  expect system.machines[1..].map(machine => machine.phase) == [Phase.asking, :asking, :rebooting]

  system.set_failed(0, false)
  settle(edit system, running)
  expect system.machines[..3].count(machine => machine.phase == :rebooting) == 1
}
