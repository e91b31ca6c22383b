// Schedules that no real network would follow, for the tests in this folder.
import random { Rng }
import /src/moves { Move }
import /src/samples { fleet_of, overlapping }
import ./system { MachineMove, System }

// Usually one of the latest messages, so that the cluster gets somewhere.
fn pick<T: Copy>(edit rng: Rng, sent: [T]) -> T? {
  rng.choice(if rng.chance(0.9) { sent.last_items(4) } else { sent })
}

// Fails or repairs a machine, or has the monitor report on it. Most machines work most of the time.
pub fn disturb_at_random(edit system: System, edit rng: Rng) {
  machine = rng.below(system.machines.size)
  match rng.below(100) {
    0 => system.set_failed(machine, rng.chance(0.3))
    1..=2 => system.machine_moves(machine, :observe)
    else => {}
  }
}

pub fn move_at_random(edit system: System, edit rng: Rng) {
  node = rng.below(system.coordinators.size)
  machine = rng.below(system.machines.size)
  match rng.below(200) {
    0 => _ = system.coordinator_moves(node, :restart)
    1..=2 => _ = system.coordinator_moves(node, :stand_for_election)
    3..=69 => if pick(edit rng, system.packets) is some(packet) {
      _ = system.coordinator_moves(packet.to, :receive(packet))
    }
    70..=89 => if pick(edit rng, system.reports) is some(report) {
      _ = system.coordinator_moves(node, :hear(report))
    }
    90..=99 => if pick(edit rng, system.answers) is some(answer) {
      system.machine_moves(answer.machine(), :hear(answer))
    }
    100..=119 => system.machine_moves(machine, [MachineMove.ask, :come_back, :report][rng.below(3)])
    else => {
      chores = [Move.take_office, :replicate(rng.chance(0.5)), :commit, :approve_next, :apply_next]
      _ = system.coordinator_moves(node, chores[rng.below(chores.size)])
    }
  }
}

// A cluster at some point in a wild schedule, and a bare majority of it.
pub fn wreck(cluster_size: Size, seed: Int, has_outages: Bool = false) -> (System, List<Bool>) {
  var system = System(fleet_of(overlapping), cluster_size), rng = random.new(seed)
  for _ in 0..rng.below(4000) {
    move_at_random(edit system, edit rng)
    if has_outages { disturb_at_random(edit system, edit rng) }
  }

  var running = List.filled_by(cluster_size, id => id <= cluster_size / 2)
  rng.shuffle(edit running)
  (system, running)
}
