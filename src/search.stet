// One attempt at decoding: replays the chain against what was heard, and checks the guesses that
// are left at its end.

part proofs/search

import ./beam { Beam, Branch, Guess, Limit, Sample }
import ./frame { Chunk }
import ./plain

// Returns the cheapest of the final guesses whose checksum passes, if there is one. `heard` has the
// samples of each step.
pub fn find_frame(heard: [List<Sample>], limit: Limit) -> List<u8>? {
  require heard.size % 2 == 0
  proved require beam.ceiling_of_steps(heard) < 1 << 62
  claim never panics
  spec finalists = plain.kept(heard, limit, heard.size)
  claim if result is some(found) {
    frame.passes(found) and finalists.has(frame.chunks_of(found))
  }

  claim every other: List<u8> {
    if frame.passes(other) and finalists.has(frame.chunks_of(other)) {
      result is some(found)
        and not plain.beats(frame.chunks_of(other), frame.chunks_of(found), heard)
    }
  }

  (best, trail) = replay(heard, limit)
  ranking = rank(best.guesses)
  proof best_come_first(ranking, best.guesses, heard, limit)
  for tried, guess in ranking {
    invariant every at in 0..tried { not can_pass(finalists[ranking[at]]) }

    candidate = frame.from_chunks(trace_back(trail, guess))
    proof only_candidate(candidate, finalists[guess])
    if frame.open(candidate) is not none { return candidate }
  }

  none
}

// Returns the guesses' positions, cheapest first. Those that cost the same stay in order.
fn rank(guesses: [Guess]) -> List<Int> {
  claim is_ranking(result, guesses)
  claim never panics

  var ranking = List.filled_by(guesses.size, guess => guess)
  ranking.sort_by_int(guess => guesses[guess].cost)
  ranking
}

// Takes a beam through every step. Returns it, and the trail of branches that each step kept.
fn replay(heard: [List<Sample>], limit: Limit) -> (Beam, List<List<Branch>>) {
  proved require beam.ceiling_of_steps(heard) < 1 << 62
  claim never panics
  claim result.1.size == heard.size and has_kept(result.0, result.1, heard, limit)

  var best = Beam(limit), trail = List<List<Branch>>()
  for step, samples in heard {
    invariant trail.size == step and has_kept(best, trail, heard, limit)
    invariant every guess in best.guesses { guess.cost <= beam.ceiling_of_steps(heard[..step]) }

    proof beam.within_ceiling(samples)
    prove beam.ceiling_of_steps(heard[..step]) + beam.ceiling(samples)
      == beam.ceiling_of_steps(heard[..step + 1])
    prove beam.ceiling_of_steps(heard[..step + 1]) <= beam.ceiling_of_steps(heard)
    spec parents = best.guesses
    spec before = trail
    branches = best.advance(samples)
    proof plain.prices_are_costs(heard, step, plain.kept(heard, limit, step), parents, best.prices)
    proof plain.picks_are_kept(heard, limit, step, best.prices, branches)
    trail.push(branches)
    prove trail[..step] == before
  }

  (best, trail)
}

// Returns the chunks of one of the final guesses. `trail` has the branches that each step kept.
fn trace_back(trail: [List<Branch>], final_guess: Int) -> List<Chunk> {
  proved require leads_back(trail, final_guess)
  claim path(trail, final_guess) == result[..]
  claim never panics

  var chunks = List.filled(trail.size, Chunk(0)), guess = final_guess
  for step, branches in reverse trail {
    invariant path(trail, final_guess) == path(trail[..step], guess) + chunks[step..]

    chunks[step] = beam.chunk_of(branches[guess])
    guess = beam.parent_of(branches[guess])
  }

  chunks
}
