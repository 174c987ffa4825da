// Checks how many levels a message takes at 15 dB when the receiver has a window. Nothing is lost,
// and each request is answered as asked.
import random
import spinal { Level, NoiseFigure, Receiver }

import /demo/air { Air }
import /tests/transfer

const trials = 100
const message_size = 32
const window = 200

type Start = good | loud_at_20 | flipped_until(Int)

data Setting { start: Start, usual_figure: NoiseFigure? = none }

fn Start.heard_as(self, level: Level, position: Int) -> Level {
  match self {
    :loud_at_20 if position == 20 => 30_000
    :flipped_until(end) if position < end => -level
    else => level
  }
}

fn send(setting: Setting, seed: Int) -> Receiver {
  var rng = random.stream(seed, 1), link = Air(15, seed)
  fresh = Receiver(message_size, usual_figure: setting.usual_figure, window: window)
  transfer.run(rng.bytes(message_size), fresh, (request, sender, edit receiver) => {
    var levels = link.carry(sender.levels(request.from, request.count))
    for offset, edit level in levels {
      level = setting.start.heard_as(level, Int(request.from) + offset)
    }

    receiver.receive(request.from, levels)
  })
}

fn check(setting: Setting, most: F64) {
  transfer.check_mean("{setting}", trials, most, seed => send(setting, seed))
}

fn main() {
  check(Setting { start: :good }, most: 140)
  check(Setting { start: :loud_at_20 }, most: 235)
  check(Setting { start: :flipped_until(1000), usual_figure: 13 }, most: 1230)
}
