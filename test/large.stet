// Runs long messages, a wide beam and a very weak signal through the built package, with and
// without a noise figure, and as a mix that needs a second try. Each also comes after a bad start,
// which a window has to leave behind.
import random
import spinal { GuessLimit, Level, Receiver, Sender, WindowSize }

import /demo/air { Air }

type Figures = no_figures | true_figure | mixed

data Undelivered { message_size: Size, figures: Figures, has_window: Bool }

fn check_transfer(message_size: Size, limit: GuessLimit, decibels: Int, passes: Size) {
  var rng = random.new(message_size), link = Air(decibels, seed: 1)
  message = rng.bytes(message_size)
  levels = link.carry(Sender(message).levels(0, passes * 2 * (message_size + 4)))
  for figures in Figures.all {
    // With so low a figure, a few levels of silence spoil the first try.
    silence = List.filled(if figures is :mixed { 8 } else { 0 }, Level(0))
    for has_window in [false, true] {
      window = if has_window { WindowSize(silence.size + levels.size) } else { none }
      var receiver = Receiver(message_size, limit, window: window)
      if has_window { receiver.receive(0, List.filled(1_000_000, Level(32_767))) }
      receiver.receive(0, silence, figure: 1)
      receiver.receive(0, levels, if figures is :true_figure { link.figure() } else { none })
      is_delivered = receiver.decode() is :delivered(bytes) and bytes == message
      if not is_delivered { fail Undelivered { message_size, figures, has_window } }
    }
  }
}

fn main() {
  check_transfer(1500, limit: 256, decibels: 15, passes: 3)
  check_transfer(65_536, limit: 16, decibels: 25, passes: 3)
  check_transfer(8, limit: 100_000, decibels: 15, passes: 2)
  check_transfer(8, limit: 256, decibels: -25, passes: 3000)
}
