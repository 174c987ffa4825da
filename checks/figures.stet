// Checks how many levels a message takes when the link gives noise figures. Nothing is lost, and
// each request is answered as asked.
import random
import spinal { Level, NoiseFigure, Receiver }

import /demo/air { Air }
import /tests/transfer

const trials = 100
const message_size = 32
const first_burst = message_size + 4
const spark = 30_000

// The levels before position `end` that come through the same noise.
data Stretch { end: Int = Int.max_value(), decibels: Int, figure: NoiseFigure? = none }

type Signal = steady(Int) | bad_until(Int) | in_turns | figure_at_first
type Sparks = no_sparks | at_position_20 | one_in_20

data Setting { signal: Signal, usual_figure: NoiseFigure? = none, sparks: Sparks = :no_sparks }

fn Signal.stretch_at(self, position: Int) -> Stretch {
  end_of_turn = (position + 1).round_up(20)
  match self {
    :steady(decibels) => Stretch { decibels }
    :bad_until(end) if position < end => Stretch { end, decibels: -15, figure: 416 }
    :bad_until(_) => Stretch { decibels: 25, figure: 4 }
    :in_turns if position % 40 < 20 => Stretch { end: end_of_turn, decibels: 20, figure: 7 }
    :in_turns => Stretch { end: end_of_turn, decibels: -10, figure: 234 }
    :figure_at_first if position < first_burst => {
      Stretch { end: first_burst, decibels: 15, figure: 13 }
    }
    :figure_at_first => Stretch { decibels: 15 }
  }
}

fn Sparks.strike(self, from: Int, edit levels: [Level], edit rng: random.Rng) {
  for offset in 0..levels.size {
    match self {
      :no_sparks => {}
      :at_position_20 => if from + offset == 20 { levels[offset] = spark }
      :one_in_20 => if rng.chance(0.05) {
        levels[offset] = if rng.chance(0.5) { spark } else { -spark }
      }
    }
  }
}

fn send(setting: Setting, seed: Int) -> Receiver {
  var rng = random.stream(seed, 1), link = Air(0, seed)
  message = rng.bytes(message_size)
  fresh = Receiver(message_size, usual_figure: setting.usual_figure)
  transfer.run(message, fresh, (request, sender, edit receiver) => {
    var from = Int(request.from)
    end = from + request.count
    while from < end {
      stretch = setting.signal.stretch_at(from)
      link.set_ratio(stretch.decibels)
      var levels = link.carry(sender.levels(u64(from), min(end, stretch.end) - from))
      setting.sparks.strike(from, edit levels, edit rng)
      receiver.receive(u64(from), levels, stretch.figure)
      from += levels.size
    }
  })
}

fn check(setting: Setting, most: F64) {
  transfer.check_mean("{setting}", trials, most, seed => send(setting, seed))
}

fn main() {
  check(Setting { signal: :bad_until(100) }, most: 200)
  check(Setting { signal: :bad_until(500) }, most: 625)
  check(Setting { signal: :in_turns }, most: 260)
  check(Setting { signal: :figure_at_first }, most: 140)
  check(Setting { signal: :steady(15), usual_figure: 13, sparks: :at_position_20 }, most: 140)
  check(Setting { signal: :steady(15), usual_figure: 13, sparks: :one_in_20 }, most: 150)
  check(Setting { signal: :steady(15), usual_figure: 7 }, most: 140)
  check(Setting { signal: :steady(15), usual_figure: 13 }, most: 140)
  check(Setting { signal: :steady(15), usual_figure: 26 }, most: 140)
  check(Setting { signal: :steady(25), usual_figure: 2 }, most: 88)
  check(Setting { signal: :steady(25), usual_figure: 4 }, most: 88)
  check(Setting { signal: :steady(25), usual_figure: 8 }, most: 88)
}
