// Checks that an attempt takes at most twice as long with noise figures as it does without them,
// on the same levels, or three times as long if only some of them have one.
import random
import spinal { GuessLimit, NoiseFigure, Receiver, Sender }

import /demo/air { Air }
import /src/trust

const message_size = 32

// Every level gets the same figure, or each gets a random one.
type Figures = fixed(NoiseFigure) | random

// In a mix, one level in six has no figure.
data Hearing { decibels: Int, count: Size, figures: Figures, is_mix: Bool = false }

data TooSlow { hearing: Hearing, limit: GuessLimit, with_figures: Duration, without: Duration }
data Inconsistent { hearing: Hearing }
data InWrongList { hearing: Hearing, non_sparks: Int }

// Each of these has enough levels that aren't sparks to start a search.
const searched = [
  Hearing { decibels: 25, count: 78, figures: :fixed(4) },
  Hearing { decibels: 5, count: 330, figures: :fixed(42) },
  // With so many levels, pricing them takes nearly all of the time.
  Hearing { decibels: -15, count: 18_000, figures: :fixed(416) },
  Hearing { decibels: -15, count: 18_000, figures: :random },
  // A figure that's far too small clips most gaps, and then most guesses tie.
  Hearing { decibels: 25, count: 37, figures: :fixed(1) },
  Hearing { decibels: -15, count: 180, figures: :fixed(1) },
  Hearing { decibels: -30, count: 720, figures: :fixed(13) },
  // These are too noisy for the first try to deliver, so there's a second.
  Hearing { decibels: 5, count: 78, figures: :fixed(42), is_mix: true },
  Hearing { decibels: -15, count: 18_000, figures: :random, is_mix: true },
  Hearing { decibels: -30, count: 18_000, figures: :fixed(2337), is_mix: true },
]

// Each of these has too many sparks, so it only times an attempt that gives up without a search.
const unsearched = [
  Hearing { decibels: 25, count: 36, figures: :fixed(1) },
  Hearing { decibels: -15, count: 44, figures: :fixed(1) },
  Hearing { decibels: -60, count: 720, figures: :fixed(13) },
]

fn Hearing.next_figure(self, edit rng: random.Rng) -> NoiseFigure? {
  figure = match @figures {
    :fixed(given) => given
    :random => NoiseFigure(rng.between(0, 5000))
  }

  if @is_mix and rng.below(6) == 0 { none } else { figure }
}

fn time_to_decode(receiver: Receiver, hearing: Hearing) -> Duration {
  start = Clock.monotonic()
  outcomes = List.filled_by(5, _ => receiver.decode())
  if outcomes.any(outcome => outcome != outcomes[0]) { fail Inconsistent { hearing } }
  Clock.monotonic() - start
}

fn check_time(hearing: Hearing, limit: GuessLimit, starts_search: Bool) {
  var rng = random.new(1), link = Air(hearing.decibels, seed: 1), non_sparks = 0
  var unweighted = Receiver(message_size, limit), weighted = Receiver(message_size, limit)
  levels = link.carry(Sender(rng.bytes(message_size)).levels(0, hearing.count))
  unweighted.receive(0, levels)
  for position, level in levels {
    figure = hearing.next_figure(edit rng)
    weighted.receive(u64(position), [level], figure)
    if not trust.is_spark(level, trust.noise_of(figure)) { non_sparks += 1 }
  }

  // A hearing that no longer started a search would pass without timing one.
  if starts_search != (non_sparks >= message_size + 4) { fail InWrongList { hearing, non_sparks } }

  // A busy machine can slow either side, so this compares the best of many turns.
  var with_figures = 1h, without = 1h
  for _ in 0..20 {
    with_figures = min(with_figures, time_to_decode(weighted, hearing))
    without = min(without, time_to_decode(unweighted, hearing))
  }

  most = without * if hearing.is_mix { 3 } else { 2 }
  if with_figures > most { fail TooSlow { hearing, limit, with_figures, without } }
}

fn main() {
  for limit in [GuessLimit(1), 16, 256] {
    for hearing in searched { check_time(hearing, limit, starts_search: true) }
    for hearing in unsearched { check_time(hearing, limit, starts_search: false) }
  }
}
