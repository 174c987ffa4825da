// The decoder's best guesses at how a frame starts, which grow by one chunk at each step.

import ./chain { State }
import ./cheapest { Cost }
import ./frame { Chunk, chunk_values }

// The most guesses to hold. Beyond 2^28, their branches couldn't be numbered in 32 bits.
pub type Limit = Int where 1 <= it <= 1 << 28

// A level as it was heard, and the key of the pass that it was sent in.
pub data Sample { key: u32, level: i16 }

// One way to continue a guess: 16 times the guess's position, plus the next chunk. Guesses are
// kept in the order of their branches, which is the dictionary order of their bits.
pub type Branch = u32

pub data Guess { state: State, cost: Cost }

pub type Beam {
  pub readonly limit: Limit,
  pub readonly guesses: List<Guess>,
  // What each branch cost in the latest step. It's only kept so that its memory is reused.
  prices: List<Cost>,
}
  claim 1 <= @guesses.size <= @limit

pub fn Beam.new(limit: Limit) -> Beam {
  Beam { limit, guesses: [Guess { state: chain.start, cost: 0 }], prices: [] }
}

// Takes one step, given all that was heard of it. Returns the branch that led to each new guess.
pub fn Beam.advance(edit self, samples: [Sample]) -> List<Branch> {
  @prices.grow_to(chunk_values * @guesses.size, 0)
  price_branches(@guesses, samples, edit @prices)

  var kept = List.filled(min(@limit, @prices.size), Branch(0))
  cheapest.pick(@prices, edit kept)
  @guesses = kept.map(branch => {
    state = chain.advance(@guesses[parent_of(branch)].state, chunk_of(branch))
    Guess { state, cost: @prices[branch] }
  })

  kept
}

pub fn parent_of(branch: Branch) -> Int { branch / chunk_values }

pub fn chunk_of(branch: Branch) -> Chunk { Chunk(branch % chunk_values) }

// A squared distance is heard^2 + sent * (sent - 2 * heard). The first term is the same for every
// branch. The second is under 2^24, so this many of them can be summed in 32-bit lanes.
const batch_size = 128

// Sets each branch's price to its guess's cost, plus the squared distance from its levels to the
// samples. The 16 branches of a guess run side by side, one in each lane.
simd fn price_branches(guesses: [Guess], samples: [Sample], edit prices: [Cost]) {
  require prices.size == chunk_values * guesses.size

  energy = samples.sum(sample => Int(sample.level) * sample.level)
  for parent, guess in guesses {
    var states = [State(0); chunk_values], totals = [guess.cost + energy; chunk_values]
    for lane in 0..chunk_values { states[lane] = chain.advance(guess.state, Chunk(lane)) }

    for batch in samples.chunks(batch_size) {
      var sums = [i32(0); chunk_values]
      for sample in batch {
        for lane in 0..chunk_values {
          sent = chain.level(states[lane], sample.key)
          sums[lane] += sent * (sent - 2 * i32(sample.level))
        }
      }

      for lane in 0..chunk_values { totals[lane] += sums[lane] }
    }

    for lane in 0..chunk_values { prices[chunk_values * parent + lane] = totals[lane] }
  }
}
