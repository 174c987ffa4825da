// One attempt at decoding: replays the chain against what was heard, and checks the guesses that
// are left at its end.

import ./beam { Beam, Branch, Limit, Sample }
import ./frame { Chunk }

// Returns the cheapest of the final guesses whose checksum passes, if there is one. `heard` has the
// samples of each step.
pub fn find_frame(heard: [List<Sample>], limit: Limit) -> List<u8>? {
  require heard.size % 2 == 0
  claim if result is some(found) { frame.passes(found) }

  var best = Beam(limit), trail = List<List<Branch>>()
  for samples in heard { trail.push(best.advance(samples)) }

  var ranking = List.filled_by(best.guesses.size, guess => guess)
  ranking.sort_by_int(guess => best.guesses[guess].cost)
  for guess in ranking {
    candidate = frame.from_chunks(trace_back(trail, guess))
    if frame.open(candidate) is not none { return candidate }
  }

  none
}

// Returns the chunks of one of the final guesses. `trail` has the branches that each step kept.
fn trace_back(trail: [List<Branch>], final_guess: Int) -> List<Chunk> {
  var chunks = List.filled(trail.size, Chunk(0)), guess = final_guess
  for step, branches in reverse trail {
    chunks[step] = beam.chunk_of(branches[guess])
    guess = beam.parent_of(branches[guess])
  }

  chunks
}
