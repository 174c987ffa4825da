// What a receiver has heard, and where each level has to be filed. The functions are only for
// claims.

part proofs/arrivals

import ./beam { Sample }
import ./chain { State }
import ./schedule { Position, Schedule }
import ./trust { Figure, Noise }

// A level as it was heard, the position that it was sent at, and the noise that it met.
pub data Arrival { position: Position, level: i16, noise: Noise }

// The levels of a burst, each with its own position and the burst's figure.
pub spec fn arrivals_of(from: Position, levels: [i16], figure: Figure?) -> List<Arrival> {
  spec noise = trust.noise_of(figure)
  claim result.size == levels.size
  claim every offset, arrival in result {
    arrival == Arrival { position: from +% u64.wrap(offset), level: levels[offset], noise }
  }

  range_list(0, levels.size).map(offset => {
    Arrival {
      position: from +% u64.wrap(offset),
      level: levels[offset],
      noise: trust.noise_of(figure),
    }
  })
}

// Whether `next` comes straight after a level that arrived, and after the furthest if there is one.
pub spec fn follows_furthest(next: Position, arrivals: [Arrival]) -> Bool {
  (arrivals.is_empty() or any arrival in arrivals { next == arrival.position +% 1 })
    and every arrival in arrivals {
      if is_furthest(arrival.position, arrivals) { next == arrival.position +% 1 }
    }
}

// Whether every level is from this position, or less than half way round behind it.
spec fn is_furthest(position: Position, arrivals: [Arrival]) -> Bool {
  every arrival in arrivals { position -% arrival.position < 1 << 63 }
}

// How many of these levels aren't sparks. A spark has a figure, and is at least six figures outside
// the sender's range.
pub spec fn non_sparks(arrivals: [Arrival]) -> Int {
  arrivals.count(arrival => {
    arrival.noise == trust.no_figure
      or -128 - 6 * arrival.noise < arrival.level < 127 + 6 * arrival.noise
  })
}

pub spec fn figures_in(arrivals: [Arrival]) -> Int {
  arrivals.count(arrival => arrival.noise != trust.no_figure)
}

// Whether some of these levels have a figure, and some have none.
pub spec fn is_mix(arrivals: [Arrival]) -> Bool {
  opaque

  claim result == (0 < figures_in(arrivals) < arrivals.size)

  (any arrival in arrivals { arrival.noise != trust.no_figure })
    and any arrival in arrivals { arrival.noise == trust.no_figure }
}

// The same levels at the same positions, as though none had a figure.
pub spec fn without_figures(arrivals: [Arrival]) -> List<Arrival> {
  arrivals.map(arrival => Arrival { ..arrival, noise: trust.no_figure })
}

// The most that these levels could make a guess cost.
pub spec fn ceiling_of(arrivals: [Arrival]) -> Int {
  opaque

  claim (1 << 14) * arrivals.size <= result <= 32_896 * 32_896 * arrivals.size

  arrivals.sum(arrival => beam.worst_cost(arrival.level, arrival.noise))
}

// Whether every cost from these levels fits in 62 bits, in a second try too if there'd be one.
pub spec fn costs_fit(arrivals: [Arrival]) -> Bool {
  claim if arrivals.size <= 4_000_000_000 { result }

  ceiling_of(arrivals) < 1 << 62
    and (not is_mix(arrivals) or ceiling_of(without_figures(arrivals)) < 1 << 62)
}

// What's kept after one more level. If a cost could no longer fit, that's just the new one.
pub spec fn after_hearing(kept: [Arrival], next: Arrival) -> List<Arrival> {
  if costs_fit(kept + [next]) { kept + [next] } else { [next] }
}

// Whether what's kept is the newest of these levels, and is all of them if their costs fit, as
// those of 4 billion always do.
pub spec fn keeps_newest(kept: [Arrival], all: [Arrival]) -> Bool {
  kept.size <= all.size
    and kept == all[all.size - kept.size..]
    and if all.size <= 4_000_000_000 or costs_fit(all) { kept == all }
}

// The levels that were sent from one step of the chain, each with the key of its own pass.
pub spec fn samples_of(step: Int, arrivals: [Arrival], order: Schedule) -> List<Sample> {
  opaque
  arrivals.filter(arrival => order.slot(arrival.position).step == step).map(arrival => {
    Sample {
      key: chain.pass_key(order.slot(arrival.position).pass),
      level: arrival.level,
      noise: arrival.noise,
    }
  })
}

// The samples of every step.
pub spec fn filed(arrivals: [Arrival], order: Schedule) -> List<List<Sample>> {
  range_list(0, order.steps).map(step => samples_of(step, arrivals, order))
}

// Whether this arrival is from this step, and isn't what the state would have sent in its pass.
pub spec fn differs(arrival: Arrival, step: Int, state: State, order: Schedule) -> Bool {
  slot = order.slot(arrival.position)
  slot.step == step and arrival.level != chain.level(state, chain.pass_key(slot.pass))
}
