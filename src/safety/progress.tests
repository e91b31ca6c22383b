import random
import /src/machine { Phase }
import ./wild { move_at_random, wreck }

test "after any wild schedule, a bare majority gives each machine another reboot" (seed: u32) {
  var (system, running) = wreck(each(1, 2, 3, 4, 5), seed)
  ids: List<MachineId> = [0, 1, 2, 3]
  for id in ids { system.machine_moves(id, :come_back) }
  settle(edit system, running)
  for id in ids { system.machine_moves(id, :ask) }
  expected = system.machines.map(machine => machine.finished + 1)

  // Machines 0, 1 and 2 share one spare copy, so they go one at a time.
  for _ in 0..3 {
    settle(edit system, running)
    expect system.machines[..3].count(machine => machine.phase == :rebooting) == 1
    for id in ids { system.machine_moves(id, :come_back) }
  }

  settle(edit system, running)
  expect system.machines.map(machine => machine.finished) == expected
}

test "after any wild outages, a bare majority makes just the reboots that are then safe" (
  seed: u32,
) {
  var (system, running) = wreck(each(1, 3, 4), seed, has_outages: true)
  ids: List<MachineId> = [0, 1, 2, 3]
  for id in ids {
    system.set_failed(id, false)
    system.machine_moves(id, :come_back)
  }

  // Machine 0 takes web's spare copy with it, which leaves only machine 3 free to go.
  system.set_failed(0, true)
  for _ in 0..2 {
    settle(edit system, running)
    for id in ids { system.machine_moves(id, :come_back) }
  }

  settle(edit system, running)
  for id in ids { system.machine_moves(id, :ask) }
  settle(edit system, running)
  expect system.machines[1..].map(machine => machine.phase) == [Phase.asking, :asking, :rebooting]

  system.set_failed(0, false)
  settle(edit system, running)
  expect system.machines[..3].count(machine => machine.phase == :rebooting) == 1
}

test "after any wild cancels, a bare majority leaves no told machine waiting" (seed: u32) {
  var (system, running) = wreck(each(1, 3, 4), seed), rng = random.new(seed)
  for id in [0, 1] {
    system.machine_moves(id, :cancel)
    for _ in 0..rng.below(500) { move_at_random(edit system, edit rng) }
  }

  ids: List<MachineId> = [0, 1, 2, 3]
  for _ in 0..4 {
    settle(edit system, running)
    for id in ids { system.machine_moves(id, :come_back) }
  }

  // Neither of them asks again, or holds a copy that the others need.
  settle(edit system, running)
  for id in ids { system.machine_moves(id, :ask) }
  settle(edit system, running)
  expect system.machines[..2].all(machine => machine.phase is :idle | :withdrawn)
  expect system.machines[2..].all(machine => machine.phase == :rebooting)
}
