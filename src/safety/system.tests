// Runs the System that the proofs are about, with a check that shares nothing with them.
import random
import /src/samples { fleet_of, overlapping }
import ./wild { move_at_random }

// Returns how many reboots were finished.
fn wild_run(cluster_size: Size, seed: Int) -> Int {
  var system = System(fleet_of(overlapping), cluster_size), rng = random.new(seed)
  for _ in 0..5000 {
    move_at_random(edit system, edit rng)
    is_down = system.machines.map(machine => machine.phase == :rebooting)
    expect is_down[..3].count(down => down) <= 1 and not (is_down[1] and is_down[3])
  }

  system.machines.sum(machine => machine.finished)
}

test "no schedule panics or takes a service below its minimum" (seed: u32) {
  _ = wild_run(each(2, 3, 5), seed)
}

test "wild schedules get far enough to reboot machines" {
  expect [1, 2, 3, 4, 5].sum(seed => wild_run(3, seed)) >= 10
}
