// Checks that no size of message wastes a clear signal. This samples the sizes, and
// slow/every_size.stet goes through them all.
import spinal { NoiseFigure }

import /tests/transfer

const trials = 20

// Without `decibels`, there's no noise.
data Setting { message_size: Size, decibels: Int? = none, figure: NoiseFigure? = none }

fn check(setting: Setting, most: F64) {
  transfer.check_mean("{setting}", trials, most, seed => {
    transfer.of_random_message(setting.message_size, setting.decibels, seed, setting.figure)
  })
}

// Checks the two bounds that README.md gives.
pub fn check_size(message_size: Size) {
  check(Setting { message_size }, most: 1.65 * F64(message_size + 4))
  check(Setting { message_size, decibels: 25 }, most: 2.45 * F64(message_size + 4))
}

fn main() {
  check(Setting { message_size: 0 }, most: 6)
  check(Setting { message_size: 32 }, most: 59)
  check(Setting { message_size: 62 }, most: 108)
  check(Setting { message_size: 64 }, most: 112)
  check(Setting { message_size: 92 }, most: 158)
  check(Setting { message_size: 200 }, most: 336)
  check(Setting { message_size: 1013 }, most: 1678)
  check(Setting { message_size: 221, decibels: 25 }, most: 551)
  check(Setting { message_size: 234, decibels: 25 }, most: 583)
  check(Setting { message_size: 1013, decibels: 25 }, most: 2491)
  check(Setting { message_size: 62, figure: 1 }, most: 108)
  check(Setting { message_size: 221, decibels: 25, figure: 4 }, most: 551)
  check(Setting { message_size: 1013, decibels: 25, figure: 4 }, most: 2491)
  for message_size in 0..=50 { check_size(message_size) }
  for message_size in [100, 150, 256, 500, 1500] { check_size(message_size) }
}
