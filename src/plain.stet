// What the decoder has to do, in the plainest terms. Only claims use this, so it's never built.
//
// An attempt is one call of `decode`. It makes up to four tries, and each may make one search. A
// guess here is the whole list of its chunks, and `heard` has the samples of each step.

part proofs/plain

import ./arrivals { Arrival, filed, is_mix, non_sparks, without_figures }
import ./beam { Branch, Guess, Sample }
import ./chain { State }
import ./cheapest { Cost }
import ./frame { Chunk }
import ./schedule { Schedule }

// The guesses that are held after some steps, in dictionary order. A guess is kept exactly when
// fewer than `limit` of its rivals beat it.
pub spec fn kept(heard: [List<Sample>], limit: Int, steps: Int) -> List<List<Chunk>> {
  opaque

  decreases steps
  claim every guess in result { guess.size == max(steps, 0) }

  if steps <= 0 { return [[]] }
  rivals = continuations(kept(heard, limit, steps - 1))
  rivals.filter(guess => rivals.count(rival => beats(rival, guess, heard)) < limit)
}

// Each of these guesses, followed by each of the 16 chunks.
pub spec fn continuations(guesses: [List<Chunk>]) -> List<List<Chunk>> {
  opaque

  claim result.size == 16 * guesses.size
  claim every at, longer in result { longer == guesses[at / 16] + [Chunk(at % 16)] }

  range_list(0, 16 * guesses.size).map(at => guesses[at / 16] + [Chunk(at % 16)])
}

// The cheaper guess wins. A tie goes to the one whose bits come first in dictionary order.
pub spec fn beats(one: [Chunk], other: [Chunk], heard: [List<Sample>]) -> Bool {
  cost(one, heard) < cost(other, heard)
    or (cost(one, heard) == cost(other, heard) and comes_first(one, other))
}

// Whether `one` has the lower chunk at the first place where the two differ.
pub spec fn comes_first(one: [Chunk], other: [Chunk]) -> Bool {
  opaque
  any at in 0..min(one.size, other.size) {
    one[at] < other[at] and every earlier in 0..at { one[earlier] == other[earlier] }
  }
}

// The sum of the squared gaps between what was heard and what a guess would have sent. If a level
// has a figure, its gap is clipped at six figures, and is weighted by it, as `trust.cost` says.
pub spec fn cost(guess: [Chunk], heard: [List<Sample>]) -> Int {
  opaque

  claim result >= 0

  if guess.is_empty() or guess.size > heard.size { return 0 }
  step = guess.size - 1
  cost(guess[..step], heard) + beam.distance(chain.state_after(guess), heard[step])
}

// All that one try goes by. `levels` leaves out sparks, and `heard` has the samples of each step.
pub spec data Try { levels: Int, heard: List<List<Sample>>, limit: Int }

spec fn try_on(levels: [Arrival], order: Schedule, limit: Int) -> Try {
  Try { levels: non_sparks(levels), heard: filed(levels, order), limit }
}

// Whether there are enough levels to try, and this message, with its checksum, is among the guesses
// that are kept to the end.
pub spec fn Try.can_deliver(self, message: [u8]) -> Bool {
  message.size == @heard.size / 2 - frame.checksum_size
    and @levels >= message.size + 4
    and kept(@heard, @limit, @heard.size).has(frame.chunks_for(message))
}

// Whether this message can be delivered, and no other that can beats it.
pub spec fn Try.picks(self, message: [u8]) -> Bool {
  @can_deliver(message) and every other: List<u8> {
    not (@can_deliver(other) and beats(frame.chunks_for(other), frame.chunks_for(message), @heard))
  }
}

pub spec fn Try.finds_nothing(self) -> Bool {
  every message: List<u8> { not @can_deliver(message) }
}

// Whether this is the frame of the message that's picked, or none if there isn't one.
pub spec fn Try.gives(self, found: List<u8>?) -> Bool {
  bytes = found else return @finds_nothing()
  frame.passes(bytes) and @picks(bytes[..bytes.size - 4])
}

// The two tries that some levels get. Unless they're a mix, the second has nothing to go by.
pub spec data Tries { first: Try, second: Try }

pub spec fn tries_on(levels: [Arrival], order: Schedule, limit: Int) -> Tries {
  Tries {
    first: try_on(levels, order, limit),
    second: try_on(if is_mix(levels) { without_figures(levels) } else { [] }, order, limit),
  }
}

// Any message from the first try comes before all those from the second.
pub spec fn Tries.picks(self, message: [u8]) -> Bool {
  @first.picks(message) or (@first.finds_nothing() and @second.picks(message))
}

pub spec fn Tries.finds_nothing(self) -> Bool { @first.finds_nothing() and @second.finds_nothing() }

// All the tries of one call of `decode`. With no window, the first two have nothing to go by.
pub spec data Attempt { window: Tries, all: Tries }

pub spec fn attempt_on(window: [Arrival], all: [Arrival], order: Schedule, limit: Int) -> Attempt {
  Attempt { window: tries_on(window, order, limit), all: tries_on(all, order, limit) }
}

// Whether this is the message to deliver. Any from the window comes before all the rest.
pub spec fn Attempt.picks(self, message: [u8]) -> Bool {
  @window.picks(message) or (@window.finds_nothing() and @all.picks(message))
}

pub spec fn Attempt.finds_nothing(self) -> Bool { @window.finds_nothing() and @all.finds_nothing() }
