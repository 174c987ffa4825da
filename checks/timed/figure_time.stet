// Checks that an attempt takes at most twice as long with noise figures as it does without them,
// on the same levels, or three times as long if only some of them have one.
import random
import spinal { GuessLimit, NoiseFigure, Receiver, Sender }

import /demo/air { Air }

const message_size = 32

// Without a `figure`, each level gets a random one. In a mix, one level in six has none.
data Hearing { decibels: Int, count: Size, figure: NoiseFigure?, is_mix: Bool = false }

data TooSlow { hearing: Hearing, limit: GuessLimit, with_figures: Duration, without: Duration }
data Inconsistent { hearing: Hearing }

const hearings = [
  Hearing { decibels: 25, count: 78, figure: 4 },
  Hearing { decibels: 5, count: 330, figure: 42 },
  // With so many levels, pricing them takes nearly all of the time.
  Hearing { decibels: -15, count: 18_000, figure: 416 },
  Hearing { decibels: -15, count: 18_000, figure: none },
  // A figure that's far too small clips most gaps, and then most guesses tie.
  Hearing { decibels: 25, count: 36, figure: 1 },
  Hearing { decibels: -15, count: 44, figure: 1 },
  Hearing { decibels: -60, count: 720, figure: 13 },
  // Those two have too many sparks for a search to start, and these have just few enough.
  Hearing { decibels: -15, count: 180, figure: 1 },
  Hearing { decibels: -30, count: 720, figure: 13 },
  // These are too noisy for the first try to deliver, so there's a second.
  Hearing { decibels: 5, count: 78, figure: 42, is_mix: true },
  Hearing { decibels: -15, count: 18_000, figure: none, is_mix: true },
  Hearing { decibels: -30, count: 18_000, figure: 2337, is_mix: true },
]

fn time_to_decode(receiver: Receiver, hearing: Hearing) -> Duration {
  start = Clock.monotonic()
  outcomes = List.filled_by(5, _ => receiver.decode())
  if outcomes.any(outcome => outcome != outcomes[0]) { fail Inconsistent { hearing } }
  Clock.monotonic() - start
}

fn check_time(hearing: Hearing, limit: GuessLimit) {
  var rng = random.new(1), link = Air(hearing.decibels, seed: 1)
  var plain = Receiver(message_size, limit), weighted = Receiver(message_size, limit)
  levels = link.carry(Sender(rng.bytes(message_size)).levels(0, hearing.count))
  plain.receive(0, levels)
  for position, level in levels {
    figure = hearing.figure else NoiseFigure(rng.between(0, 5000))
    is_bare = hearing.is_mix and rng.below(6) == 0
    weighted.receive(u64(position), [level], if is_bare { none } else { figure })
  }

  // A busy machine can slow either side, so this compares the best of many turns.
  var with_figures = 1h, without = 1h
  for _ in 0..20 {
    with_figures = min(with_figures, time_to_decode(weighted, hearing))
    without = min(without, time_to_decode(plain, hearing))
  }

  most = without * if hearing.is_mix { 3 } else { 2 }
  if with_figures > most { fail TooSlow { hearing, limit, with_figures, without } }
}

fn main() {
  for hearing in hearings {
    for limit in [1, 16, 256] { check_time(hearing, GuessLimit(limit)) }
  }
}
