// The lemmas behind the laws in proved.stet.
part of spinal

proof fn last_step_adds(all: [Arrival], guess: [Chunk], order: Schedule) {
  spec step = guess.size - 1

  require 0 < guess.size <= order.steps
  decreases all.size

  claim all.sum(arrival => added_by(arrival, guess, order))
    == all.sum(arrival => added_by(arrival, guess[..step], order))
      + beam.distance(chain.state_after(guess), arrivals.samples_of(step, all, order))

  if all.last() is some(last) {
    earlier = all[..all.size - 1]
    last_step_adds(earlier, guess, order)
  }
}

proof fn only_one_is_best(tried: plain.Tries, one: [u8], other: [u8]) {
  require tried.picks(one), tried.picks(other)
  claim one == other

  plain.kept_in_order(tried.first.heard, tried.first.limit, tried.first.heard.size)
  plain.kept_in_order(tried.second.heard, tried.second.limit, tried.second.heard.size)
  frame.chunks_tell_frames_apart(frame.sealed(one), frame.sealed(other))
}

proof fn nearest_is_kept(chunks: [Chunk], heard: [List<Sample>], limit: Int, steps: Int) {
  require limit >= 1, 0 <= steps <= chunks.size <= 1 << 48
  require every size in 0..=chunks.size { is_nearest(chunks[..size], heard) }
  decreases steps
  claim plain.kept(heard, limit, steps).has(chunks[..steps])

  if steps > 0 {
    nearest_is_kept(chunks, heard, limit, steps - 1)
    parents = plain.kept(heard, limit, steps - 1)
    rivals = plain.continuations(parents)
    parent = parents.find_where(guess => guess == chunks[..steps - 1]) else 0
    prove rivals[16 * parent + chunks[steps - 1]] == chunks[..steps]
    plain.order_is_strict(chunks[..steps], chunks[..steps])
  }
}

// Whether this step's chunk fits its samples exactly, and no other in its place does.
spec fn only_fit(chunks: [Chunk], heard: [List<Sample>], step: Int) -> Bool {
  require 0 <= step < chunks.size <= heard.size

  beam.distance(chain.state_after(chunks[..step + 1]), heard[step]) == 0 and every chunk in 0..16 {
    chunk == chunks[step]
      or beam.distance(chain.state_after(chunks[..step] + [Chunk(chunk)]), heard[step]) > 0
  }
}

proof fn only_fit_is_nearest(chunks: [Chunk], heard: [List<Sample>], steps: Int) {
  require 0 <= steps <= chunks.size <= heard.size
  require every step in 0..chunks.size { only_fit(chunks, heard, step) }
  claim is_nearest(chunks[..steps], heard)

  prove every other: List<Chunk> {
    if other.size == steps and other != chunks[..steps] { plain.cost(other, heard) > 0 }
  } by {
    free_only_if_right(chunks, heard, other)
  }
}

proof fn free_only_if_right(chunks: [Chunk], heard: [List<Sample>], guess: [Chunk]) {
  require guess.size <= chunks.size <= heard.size
  require every step in 0..chunks.size { only_fit(chunks, heard, step) }
  decreases guess.size
  claim (plain.cost(guess, heard) == 0) == (guess == chunks[..guess.size])

  if guess.size > 0 {
    step = guess.size - 1
    free_only_if_right(chunks, heard, guess[..step])
    prove only_fit(chunks, heard, step)
    if plain.cost(guess, heard) == 0 {
      prove plain.cost(guess[..step], heard) == 0 and guess[..step] == chunks[..step]
      prove beam.distance(
        chain.state_after(chunks[..step] + [Chunk(Int(guess[step]))]),
        heard[step],
      ) == 0
      prove guess[step] == chunks[step]
    }
  }
}
