// Checks that no size of message wastes a clear signal. This samples the sizes, and
// slow/every_size.stet goes through them all.
import spinal { NoiseFigure }

import /tests/transfer

const trials = 20

// The most levels that messages of one size may take on average. Without `decibels`, there's no
// noise.
data Bound { message_size: Size, decibels: Int? = none, figure: NoiseFigure? = none, most: F64 }

data TooManyLevels { bound: Bound, mean: F64 }

const examples = [
  Bound { message_size: 0, most: 6 },
  Bound { message_size: 32, most: 59 },
  Bound { message_size: 62, most: 108 },
  Bound { message_size: 64, most: 112 },
  Bound { message_size: 92, most: 158 },
  Bound { message_size: 200, most: 336 },
  Bound { message_size: 1013, most: 1678 },
  Bound { message_size: 221, decibels: 25, most: 551 },
  Bound { message_size: 234, decibels: 25, most: 583 },
  Bound { message_size: 1013, decibels: 25, most: 2491 },
  Bound { message_size: 62, figure: 1, most: 108 },
  Bound { message_size: 221, decibels: 25, figure: 4, most: 551 },
  Bound { message_size: 1013, decibels: 25, figure: 4, most: 2491 },
]

fn check(bound: Bound) {
  mean = transfer.mean_levels(bound.message_size, bound.decibels, trials, bound.figure)
  if mean > bound.most { fail TooManyLevels { bound, mean } }
}

// Checks the two figures that README.md gives.
pub fn check_size(message_size: Size) {
  check(Bound { message_size, most: 1.65 * F64(message_size + 4) })
  check(Bound { message_size, decibels: 25, most: 2.45 * F64(message_size + 4) })
}

fn main() {
  for bound in examples { check(bound) }
  for message_size in 0..=50 { check_size(message_size) }
  for message_size in [100, 150, 256, 500, 1500] { check_size(message_size) }
}
