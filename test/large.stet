// Runs long messages, a wide beam and a very weak signal through the built package, with and
// without a noise figure. Each also comes after a bad start, which a window has to leave behind.
import random
import spinal { GuessLimit, Level, NoiseFigure, Receiver, Sender }

import /demo/air { Air }

data Undelivered { message_size: Size, figure: NoiseFigure?, has_window: Bool }

fn check_transfer(message_size: Size, limit: GuessLimit, decibels: Int, passes: Size) {
  var rng = random.new(message_size), link = Air(decibels, seed: 1)
  message = rng.bytes(message_size)
  levels = link.carry(Sender(message).levels(0, passes * 2 * (message_size + 4)))
  figures: List<NoiseFigure?> = [none, link.figure()]
  for figure in figures {
    for has_window in [false, true] {
      var receiver =
        Receiver(message_size, limit, window: if has_window { levels.size } else { none })
      if has_window { receiver.receive(0, List.filled(1_000_000, Level(32_767))) }
      receiver.receive(0, levels, figure)
      is_delivered = receiver.decode() is :delivered(bytes) and bytes == message
      if not is_delivered { fail Undelivered { message_size, figure, has_window } }
    }
  }
}

fn main() {
  check_transfer(1500, limit: 256, decibels: 15, passes: 3)
  check_transfer(65_536, limit: 16, decibels: 25, passes: 3)
  check_transfer(8, limit: 100_000, decibels: 15, passes: 2)
  check_transfer(8, limit: 256, decibels: -25, passes: 3000)
}
