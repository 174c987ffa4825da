// The order in which levels go on the air.
//
// A pass takes one level from each step of the chain. It doesn't take them in order, but hops round
// the chain so that each step is sent about 0.618 of a pass after its neighbor. That's the golden
// ratio, which spreads any few neighbors evenly in time. So part of a pass leaves no long run of
// steps unheard, and nor does a fade.
//
// Each pass joins that round at a point that's picked by a hash of its number. If the starting
// points had a pattern, loss that repeated in time with it would take the same steps forever.

part proofs/schedule

import splitmix

// A level's place in the endless stream. Like a sequence number, it wraps around.
pub type Position = u64

// Compares two positions the short way round.
pub fn is_before(position: Position, other: Position) -> Bool { position -% other >= 1 << 63 }

pub type Schedule { pub readonly steps: Size, hop: Int } where steps >= 1 and hop >= 0
  claim @hop.gcd(@steps) == 1

// Which step of the chain a level comes from, and in which pass.
pub data Slot { step: Int, pass: u64 }

pub fn Schedule.new(steps: Size) -> Schedule {
  require steps >= 1
  claim result.steps == steps
  claim never panics
  claim terminates

  // It's the spacing that has to be golden. A golden hop would leave the spacing to luck.
  Schedule { steps, hop: hop_for(spacing_for(steps), steps) }
}

// Returns how many levels apart to send neighboring steps. If that shared a factor with the number
// of steps, some would have to share a position. This looks on both sides of the golden ratio, as
// one side alone strays further, and a long frame is spread badly near a simple fraction like 3/5.
fn spacing_for(steps: Size) -> Size {
  require steps >= 1
  claim result.gcd(steps) == 1

  var below = Int(i128(steps) * 618_034 / 1_000_000), above = below + 1
  while below > 1 and below.gcd(steps) != 1 {
    invariant above < steps or below <= 1  // It stops at `steps - 1`, if not before.

    if above.gcd(steps) == 1 { return above }
    (below, above) = (below - 1, above + 1)
  }

  below
}

// Returns how far to hop so that `spacing` hops end on the next step. This is the extended form of
// Euclid's algorithm, so it's quick for any number of steps.
fn hop_for(spacing: Size, steps: Size) -> Size {
  proved require steps >= 1, spacing.gcd(steps) == 1
  claim (spacing * result - 1) % steps == 0
  claim result.gcd(steps) == 1

  // `spacing` hops of `near_hop` end `near` steps ahead, after some laps, and likewise for `far`.
  // Taking the one from the other brings them nearer, until `far` is 1.
  var near = spacing, near_hop: Size = 1, far = steps, far_hop: Size = 0
  spec var near_laps = 0
  spec var far_laps = -1
  while near > 0 {
    invariant far > 0 and near.gcd(far) == 1
    invariant spacing * near_hop == near_laps * steps + near
    invariant spacing * far_hop == far_laps * steps + far
    decreases near

    hop = far_hop - i128(far / near) * near_hop
    spec laps = far_laps - far / near * near_laps - spacing * hop.floor_div(steps)
    spec far_laps = near_laps
    spec near_laps = laps
    (near, near_hop, far, far_hop) = (far % near, Size(hop.floor_mod(steps)), near, near_hop)
  }

  proof next_step_shares_no_factor(spacing, far_hop, far_laps, steps)
  far_hop
}

pub fn Schedule.slot(self, position: Position) -> Slot {
  claim 0 <= result.step < @steps
  claim result.pass == position / @steps
  claim never panics

  pass = position / u64(@steps)
  start = splitmix.mix(pass).mul_high(u64(@steps))  // This scales the hash to 0..steps.
  hops = Int(start + position % u64(@steps))
  Slot { step: Int(i128(hops) * @hop % @steps), pass }
}
