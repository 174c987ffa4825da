// What the decoder has to do, in the plainest terms. Only claims use this, so it's never built.
//
// A guess here is the whole list of its chunks, and `heard` has the samples of each step.

part proofs/plain

import ./beam { Branch, Guess, Sample }
import ./chain { State }
import ./cheapest { Cost }
import ./frame { Chunk }

// The guesses that are held after some steps, in dictionary order. A guess is kept exactly when
// fewer than `limit` of its rivals beat it.
pub spec fn kept(heard: [List<Sample>], limit: Int, steps: Int) -> List<List<Chunk>> {
  opaque

  decreases steps
  claim every guess in result { guess.size == max(steps, 0) }

  if steps <= 0 { return [[]] }
  rivals = continuations(kept(heard, limit, steps - 1))
  rivals.filter(guess => rivals.count(rival => beats(rival, guess, heard)) < limit)
}

// Each of these guesses, followed by each of the 16 chunks.
pub spec fn continuations(guesses: [List<Chunk>]) -> List<List<Chunk>> {
  opaque

  claim result.size == 16 * guesses.size
  claim every at, longer in result { longer == guesses[at / 16] + [Chunk(at % 16)] }

  range_list(0, 16 * guesses.size).map(at => guesses[at / 16] + [Chunk(at % 16)])
}

// The cheaper guess wins. A tie goes to the one whose bits come first in dictionary order.
pub spec fn beats(one: [Chunk], other: [Chunk], heard: [List<Sample>]) -> Bool {
  cost(one, heard) < cost(other, heard)
    or (cost(one, heard) == cost(other, heard) and comes_first(one, other))
}

// Whether `one` has the lower chunk at the first place where the two differ.
pub spec fn comes_first(one: [Chunk], other: [Chunk]) -> Bool {
  opaque
  any at in 0..min(one.size, other.size) {
    one[at] < other[at] and every earlier in 0..at { one[earlier] == other[earlier] }
  }
}

// The sum of the squared gaps between what was heard and what a guess would have sent. If a level
// has a figure, its gap is clipped at six figures, and is weighted by it, as `trust.cost` says.
pub spec fn cost(guess: [Chunk], heard: [List<Sample>]) -> Int {
  opaque

  claim result >= 0

  if guess.is_empty() or guess.size > heard.size { return 0 }
  step = guess.size - 1
  cost(guess[..step], heard) + beam.distance(chain.state_after(guess), heard[step])
}
