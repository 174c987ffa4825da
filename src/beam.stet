// The decoder's best guesses at how a frame starts, which grow by one chunk at each step.

part proofs/beam

import cpu/simd512

import ./chain { State }
import ./cheapest { Cost }
import ./frame { Chunk, chunk_values }
import ./trust { Noise }

// The most guesses to hold. Beyond 2^28, their branches couldn't be numbered in 32 bits.
pub type Limit = Int where 1 <= it <= 1 << 28

// A level as it was heard, the key of the pass that it was sent in, and the noise that it met.
pub data Sample { key: u32, level: i16, noise: Noise }

// The most that a level can add to a guess's cost, whatever the guess would have sent.
pub fn worst_cost(level: i16, noise: Noise) -> Int {
  claim result == trust.cost(Int(level).abs() + 128, noise)
  claim 1 << 14 <= result <= 32_896 * 32_896

  trust.price(level.abs() + 128, noise)
}

// One way to continue a guess: 16 times the guess's position, plus the next chunk. Guesses are
// kept in the order of their branches, which is the dictionary order of their bits.
pub type Branch = u32

pub data Guess { state: State, cost: Cost }

pub type Beam {
  pub readonly limit: Limit,
  pub readonly guesses: List<Guess>,
  // What each branch cost in the latest step. It's only kept so that its memory is reused.
  pub readonly prices: List<Cost>,
}
  claim 1 <= @guesses.size <= @limit
  claim @prices.size <= chunk_values * @guesses.size

pub fn Beam.new(limit: Limit) -> Beam {
  claim result.limit == limit and result.guesses == [Guess { state: chain.start, cost: 0 }]

  Beam { limit, guesses: [Guess { state: chain.start, cost: 0 }], prices: [] }
}

// Takes one step, given all that was heard of it. Returns the branch that led to each new guess.
pub fn Beam.advance(edit self, samples: [Sample]) -> List<Branch> {
  proved require have_room(@guesses, samples)
  claim never panics
  claim terminates
  claim @limit == old @limit
  claim @guesses.size == result.size and result.size == min(@limit, 16 * old @guesses.size)
  claim are_prices(@prices, old @guesses, samples) and cheapest.are_cheapest(result, @prices)
  claim every at, branch in result {
    @guesses[at].cost == @prices[branch]
      and @guesses[at].state == chain.advance((old @guesses)[branch / 16].state, Chunk(branch % 16))
  }

  @prices.grow_to(chunk_values * @guesses.size, 0)
  price_branches(@guesses, samples, edit @prices)

  var kept = List.filled(min(@limit, @prices.size), Branch(0))
  cheapest.pick(@prices, edit kept)
  @guesses = kept.map(branch => {
    state = chain.advance(@guesses[parent_of(branch)].state, chunk_of(branch))
    Guess { state, cost: @prices[branch] }
  })

  kept
}

pub fn parent_of(branch: Branch) -> Int { branch / chunk_values }

pub fn chunk_of(branch: Branch) -> Chunk { Chunk(branch % chunk_values) }

// Sets each branch's price to its guess's cost, plus what each sample adds. The 16 branches of a
// guess run side by side, one in each lane.
simd fn price_branches(guesses: [Guess], samples: [Sample], edit prices: [Cost]) {
  require prices.size == chunk_values * guesses.size
  proved require have_room(guesses, samples)
  claim are_prices(prices, guesses, samples)
  claim never panics
  claim terminates

  simd512.enable()
  proof within_ceiling(samples)
  shared_energy = energy_without_figures(samples)
  proof if shared_energy is not none { squares_expand(samples) }
  for parent, guess in guesses {
    var states = [State(0); chunk_values]
    for lane in 0..chunk_values { states[lane] = chain.advance(guess.state, Chunk(lane)) }
    totals = match shared_energy {
      some(energy) => add_cross_terms(guess.cost + energy, states, samples)
      none => add_by_trust(guess.cost, states, samples)
    }

    // Either way, the totals are exact.
    prove every lane in 0..16 { totals[lane] == guess.cost + distance(states[lane], samples) }

    for lane in 0..chunk_values { prices[chunk_values * parent + lane] = totals[lane] }
  }
}

// Any three samples' prices fit in a 32-bit lane, which saves widening each of them. The sums are
// proved exact, and only have wrapping operators since guards would more than double the time.
inline fn add_by_trust(
  base: Int,
  states: [State; chunk_values],
  samples: [Sample],
) -> [Int; chunk_values] {
  proved require 0 <= base < 1 << 62, ceiling(samples) < 1 << 62
  claim never panics
  claim terminates
  claim every lane in 0..16 { result[lane] == base + distance(states[lane], samples) }

  var totals = [base; chunk_values], at: Size = 0
  while at + 3 <= samples.size {
    invariant at <= samples.size
    invariant every lane in 0..16 { totals[lane] == base + distance(states[lane], samples[..at]) }
    decreases samples.size - at

    proof one_more_sample(samples, at)
    proof one_more_sample(samples, at + 1)
    proof one_more_sample(samples, at + 2)
    for lane in 0..chunk_values {
      three = samples[at].price(states[lane])
        +% samples[at + 1].price(states[lane])
        +% samples[at + 2].price(states[lane])
      totals[lane] +%= three
    }

    at += 3
  }

  for last in at..samples.size {
    invariant every lane in 0..16 {
      totals[lane] == base + distance(states[lane], samples[..last])
    }

    proof one_more_sample(samples, last)
    for lane in 0..chunk_values { totals[lane] +%= samples[last].price(states[lane]) }
  }

  totals
}

// What this sample adds to the cost of a guess that has this state.
inline fn Sample.price(self, state: State) -> u32 {
  claim result == trust.cost(@level - chain.level(state, @key), @noise)
  claim result <= 32_896 * 32_896

  trust.price((i32(@level) - chain.level(state, @key)).abs(), @noise)
}

// Samples that have no figures add their squared distances, and there's a quicker way to sum those.
// A squared distance is heard^2 + sent * (sent - 2 * heard). The first term, the energy, is the
// same for every branch. The second, the cross term, is under 2^24, so this many of them can be
// summed in 32-bit lanes.
const batch_size = 128

// Returns the samples' energy, or none if any of them has a figure. One pass finds out both, so
// that a narrow beam pays nothing for asking.
inline fn energy_without_figures(samples: [Sample]) -> Int? {
  proved require ceiling(samples) < 1 << 62
  claim (result is not none) == have_no_figures(samples)
  claim if result is some(energy) { energy == energy_of(samples) }

  var energy = 0, all_noise = u16(0)
  for at, sample in samples {
    invariant (all_noise == trust.no_figure) == have_no_figures(samples[..at])
    invariant if all_noise == trust.no_figure { energy == energy_of(samples[..at]) }

    proof if all_noise == trust.no_figure and sample.noise == trust.no_figure {
      squares_expand(samples[..at + 1])
    }

    energy +%= i32(sample.level) * sample.level
    all_noise |= sample.noise
  }

  if all_noise == trust.no_figure { energy } else { none }
}

inline fn add_cross_terms(
  base: Int,
  states: [State; chunk_values],
  samples: [Sample],
) -> [Int; chunk_values] {
  proved require 0 <= base < 1 << 62, ceiling(samples) < 1 << 62, have_no_figures(samples)
  claim never panics
  claim every lane in 0..16 { result[lane] == base + cross_terms(states[lane], samples) }

  var totals = [base; chunk_values], start: Size = 0
  while start < samples.size {
    proof cross_terms_fit(samples, min(start + batch_size, samples.size))

    end = min(start + batch_size, samples.size)
    sums = sum_batch(states, samples[start..end])
    for lane in 0..chunk_values { totals[lane] += sums[lane] }

    start = end
  }

  totals
}

inline fn sum_batch(states: [State; chunk_values], batch: [Sample]) -> [i32; chunk_values] {
  require batch.size <= batch_size
  claim every lane in 0..16 { result[lane] == cross_terms(states[lane], batch) }

  var sums = [i32(0); chunk_values]
  for sample in batch {
    for lane in 0..chunk_values {
      sent = chain.level(states[lane], sample.key)
      sums[lane] += sent * (sent - 2 * i32(sample.level))
    }
  }

  sums
}

// Whether these are the prices of all the branches of these guesses.
pub spec fn are_prices(prices: [Cost], guesses: [Guess], samples: [Sample]) -> Bool {
  prices.size == 16 * guesses.size
    and every branch in 0..prices.size { prices[branch] == price(guesses, branch, samples) }
}

spec fn price(guesses: [Guess], branch: Int, samples: [Sample]) -> Int {
  require 0 <= branch < 16 * guesses.size

  parent = guesses[branch / 16]
  parent.cost + distance(chain.advance(parent.state, Chunk(branch % 16)), samples)
}

pub spec fn distance(state: State, samples: [Sample]) -> Int {
  claim result >= 0

  samples.sum(sample => trust.cost(sample.level - chain.level(state, sample.key), sample.noise))
}

// The most that a step's samples can add to a guess's cost.
pub spec fn ceiling(samples: [Sample]) -> Int {
  claim result >= 0

  samples.sum(sample => worst_cost(sample.level, sample.noise))
}

pub spec fn ceiling_of_steps(heard: [List<Sample>]) -> Int {
  claim result >= 0

  heard.sum(samples => ceiling(samples))
}

// Whether these guesses' costs will still fit their type, whatever they go on to send.
pub spec fn have_room(guesses: [Guess], samples: [Sample]) -> Bool {
  ceiling(samples) < 1 << 62 and every guess in guesses { guess.cost + ceiling(samples) < 1 << 62 }
}
