// The proofs say nothing of a step that panics, so these tests try wild schedules too.
import random { Rng }
import /src/samples { fleet_of, overlapping }

// Usually one of the latest messages, so that the cluster gets somewhere.
fn pick<T: Copy>(edit rng: Rng, sent: [T]) -> T? {
  rng.choice(if rng.chance(0.9) { sent.last_items(4) } else { sent })
}

fn System.move_at_random(edit self, edit rng: Rng) {
  node = rng.below(@coordinators.size)
  machine = rng.below(@machines.size)
  match rng.below(200) {
    0 => _ = @coordinator_moves(node, :restart)
    1..=2 => _ = @coordinator_moves(node, :stand_for_election)
    3..=69 => if pick(edit rng, @packets) is some(packet) {
      _ = @coordinator_moves(packet.to, :receive(packet))
    }
    70..=89 => if pick(edit rng, @reports) is some(report) {
      _ = @coordinator_moves(node, :hear(report))
    }
    90..=99 => if pick(edit rng, @answers) is some(answer) {
      @machine_moves(answer.reboot().machine, :hear(answer))
    }
    100..=119 => @machine_moves(machine, [MachineMove.ask, :come_back, :report][rng.below(3)])
    else => {
      chores = [Move.take_office, :replicate(rng.chance(0.5)), :commit, :approve_next, :apply_next]
      _ = @coordinator_moves(node, chores[rng.below(chores.size)])
    }
  }
}

// Returns how many reboots were finished.
fn wild_run(cluster_size: Size, seed: Int) -> Int {
  var system = System(fleet_of(overlapping), cluster_size), rng = random.new(seed)
  for _ in 0..5000 {
    system.move_at_random(edit rng)
    is_down = system.machines.map(machine => machine.phase == :rebooting)
    expect is_down[..3].count(down => down) <= 1 and not (is_down[1] and is_down[3])
  }

  system.machines.sum(machine => machine.finished)
}

test "no schedule panics or takes a service below its minimum" (seed: u32) {
  _ = wild_run(each(2, 3, 5), seed)
}

test "wild schedules get far enough to reboot machines" {
  expect [1, 2, 3, 4, 5].sum(seed => wild_run(3, seed)) >= 10
}
