// A simulated network that loses, delays and repeats messages, and can be split in two.
import random { Rng }
import ./machine { Answer, Report }
import ./replica { NodeId, Packet }

// Simulated time.
pub type Tick = Size

pub type Percent = Int where 0 <= it <= 100

// A message that isn't delayed takes from 1 to this many ticks, so any two may swap places.
pub const usual_latency = 3

pub type Mail = peer(Packet) | report(NodeId, Report) | answer(Answer)

pub data Faults {
  lost: Percent = 0,
  repeated: Percent = 0,
  delayed: Percent = 0,
  max_delay: u32 = 0,
}

pub data Traffic { sent: Size = 0, lost: Size = 0, repeated: Size = 0, delayed: Size = 0 }

pub type Network {
  rng: Rng,
  faults: Faults,
  arrivals: Map<Tick, List<Mail>> = Map(),
  pub readonly cut_off: List<NodeId> = [],
  pub readonly traffic: Traffic = Traffic {},
}

// This mail is on its way.
pub spec fn Network.carries(self, mail: Mail) -> Bool {
  any _, batch in @arrivals { batch.has(mail) }
}

pub fn Network.new(rng: Rng, faults: Faults) -> Network {
  claim every mail: Mail { not result.carries(mail) }

  Network { rng, faults }
}

// Parts these coordinators from the others. Machines still reach both sides, so a leader that has
// been cut off goes on getting requests.
pub fn Network.split(edit self, cut_off: [NodeId]) {
  claim @arrivals == old @arrivals

  @cut_off = cut_off
}

// Ends all faults. Messages that are already delayed still arrive late.
pub fn Network.settle(edit self) {
  claim @arrivals == old @arrivals

  @faults = Faults {}
  @cut_off = []
}

pub fn Network.send(edit self, now: Tick, mail: Mail) {
  // The safety proofs assume that no message is forged or altered.
  claim every other: Mail {
    if @carries(other) { other == mail or (old self).carries(other) }
  }

  @traffic.sent += 1
  is_parted = mail is :peer(packet) and @cut_off.has(packet.from) != @cut_off.has(packet.to)
  if is_parted or @happens(@faults.lost) {
    @traffic.lost += 1
    return
  }

  @schedule(now, mail)
  if @happens(@faults.repeated) {
    @traffic.repeated += 1
    @schedule(now, mail)
  }
}

// Removes and returns the mail that arrives at this tick.
pub fn Network.deliver(edit self, now: Tick) -> List<Mail> {
  claim every mail: Mail {
    if result.has(mail) or @carries(mail) { (old self).carries(mail) }
  }

  @arrivals.swap_remove(now) else []
}

fn Network.schedule(edit self, now: Tick, mail: Mail) {
  var arrival = now + @rng.between(1, usual_latency)
  if @faults.max_delay > 0 and @happens(@faults.delayed) {
    @traffic.delayed += 1
    arrival += @rng.between(1, @faults.max_delay)
  }

  @arrivals.get_or_insert(arrival, []).push(mail)
}

fn Network.happens(edit self, chance: Percent) -> Bool { @rng.below(100) < chance }
