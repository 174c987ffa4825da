// One search: replays the chain against what was heard, and checks the guesses that are left at its
// end.

part proofs/search

import ./beam { Beam, Branch, Guess, Limit, Sample }
import ./cheapest { Cost }
import ./frame { Chunk }
import ./plain

// The best final guess so far whose checksum passes.
data Winner { frame: List<u8>, cost: Cost }

// Returns the cheapest of the final guesses whose checksum passes, if there is one. `heard` has the
// samples of each step.
pub fn find_frame(heard: [List<Sample>], limit: Limit) -> List<u8>? {
  require heard.size % 2 == 0
  proved require beam.ceiling_of_steps(heard) < 1 << 62
  claim never panics
  claim Beam.new.calls.size == 1
  spec finalists = plain.kept(heard, limit, heard.size)
  claim if result is some(found) {
    frame.passes(found) and finalists.has(frame.chunks_of(found))
  }

  claim every other: List<u8> {
    if frame.passes(other) and finalists.has(frame.chunks_of(other)) {
      result is some(found)
        and not plain.beats(frame.chunks_of(other), frame.chunks_of(found), heard)
    }
  }

  (best, trail) = replay(heard, limit)
  proof plain.kept_in_order(heard, limit, heard.size)
  var chunks = List.filled(trail.size, Chunk(0)), winner: Winner? = none
  for at, guess in best.guesses {
    invariant chunks.size == trail.size and (at == 0 or chunks == finalists[at - 1])
    invariant is_best_so_far(winner, finalists[..at], heard)

    trace_back(trail, at, edit chunks)
    candidate = frame.from_chunks(chunks)
    proof only_candidate(candidate, finalists[at])
    proof comes_after_the_rest(finalists, at)

    // The guesses are in dictionary order, so a tie stays with the earlier one.
    is_cheaper = winner is not some(earlier) or guess.cost < earlier.cost
    if is_cheaper and frame.open(candidate) is not none {
      winner = Winner { frame: candidate, cost: guess.cost }
    }
  }

  winner?.frame
}

// Takes a beam through every step. Returns it, and the trail of branches that each step kept.
fn replay(heard: [List<Sample>], limit: Limit) -> (Beam, List<List<Branch>>) {
  proved require beam.ceiling_of_steps(heard) < 1 << 62
  claim never panics
  claim result.1.size == heard.size and has_kept(result.0, result.1, heard, limit)

  var best = Beam(limit), trail = List<List<Branch>>()
  for step, samples in heard {
    invariant trail.size == step and has_kept(best, trail, heard, limit)
    invariant every guess in best.guesses { guess.cost <= beam.ceiling_of_steps(heard[..step]) }

    proof beam.within_ceiling(samples)
    prove beam.ceiling_of_steps(heard[..step]) + beam.ceiling(samples)
      == beam.ceiling_of_steps(heard[..step + 1])
    prove beam.ceiling_of_steps(heard[..step + 1]) <= beam.ceiling_of_steps(heard)
    spec parents = best.guesses
    spec before = trail
    branches = best.advance(samples)
    proof plain.prices_are_costs(heard, step, plain.kept(heard, limit, step), parents, best.prices)
    proof plain.picks_are_kept(heard, limit, step, best.prices, branches)
    trail.push(branches)
    prove trail[..step] == before
  }

  (best, trail)
}

// Changes `chunks` from those of the final guess before this one, if any, to this one's. `trail`
// has the branches that each step kept.
//
// Neighbors differ only near the end, so this stops where their paths meet. Following each of them
// back to the start would take several times as long as the replay, for a long message.
fn trace_back(trail: [List<Branch>], final_guess: Size, edit chunks: [Chunk]) {
  proved require leads_back(trail, final_guess), chunks.size == trail.size
  proved require final_guess == 0
    or (leads_back(trail, final_guess - 1) and path(trail, final_guess - 1) == chunks)
  claim path(trail, final_guess) == chunks
  claim never panics

  var guess: Int = final_guess, neighbor: Int = max(final_guess - 1, 0)
  for step, branches in reverse trail {
    invariant path(trail, final_guess) == path(trail[..step], guess) + chunks[step..]
    invariant leads_back(trail[..step], guess) and leads_back(trail[..step], neighbor)
    invariant final_guess == 0 or path(trail[..step], neighbor) == chunks[..step]

    if final_guess > 0 and guess == neighbor { return }
    chunks[step] = beam.chunk_of(branches[guess])
    guess = beam.parent_of(branches[guess])
    neighbor = beam.parent_of(branches[neighbor])
  }
}
