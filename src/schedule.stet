// The order in which levels go on the air.
//
// A pass takes one level from each step of the chain. It doesn't take them in order, but hops
// about 0.618 of the way round each time. That spreads any run of its levels along the whole
// message, so part of a pass helps everywhere, and a fade doesn't wipe out neighboring steps.
//
// Each pass joins that round at a point that's picked by a hash of its number. If the starting
// points had a pattern, loss that repeated in time with it would take the same steps forever.

part proofs/schedule

import splitmix

// A level's place in the endless stream. Like a sequence number, it wraps around.
pub type Position = u64

// Compares two positions the short way round.
pub fn is_before(position: Position, other: Position) -> Bool { position -% other >= 1 << 63 }

pub type Schedule { pub readonly steps: Size, hop: Int } where steps >= 1 and hop >= 0
  claim @hop.gcd(@steps) == 1

// Which step of the chain a level comes from, and in which pass.
pub data Slot { step: Int, pass: u64 }

pub fn Schedule.new(steps: Size) -> Schedule {
  require steps >= 1
  claim result.steps == steps
  claim never panics
  claim terminates

  // A hop that shared a factor with the number of steps would miss some of them.
  var hop = Int(i128(steps) * 618_034 / 1_000_000)
  while hop > 1 and hop.gcd(steps) != 1 { hop -= 1 }
  Schedule { steps, hop }
}

pub fn Schedule.slot(self, position: Position) -> Slot {
  claim 0 <= result.step < @steps
  claim result.pass == position / @steps
  claim never panics

  pass = position / u64(@steps)
  start = splitmix.mix(pass).mul_high(u64(@steps))  // This scales the hash to 0..steps.
  hops = Int(start + position % u64(@steps))
  Slot { step: Int(i128(hops) * @hop % @steps), pass }
}
