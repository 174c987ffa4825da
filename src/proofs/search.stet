// The terms and lemmas that tie a search to the plain account of what it should keep.
part of search

// Whether the beam and its trail hold just the guesses that they should, after the trail's steps.
spec fn has_kept(best: Beam, trail: [List<Branch>], heard: [List<Sample>], limit: Int) -> Bool {
  whole = plain.kept(heard, limit, trail.size)
  best.limit == limit
    and plain.stand_for(best.guesses, whole, heard)
    and every at, guess in whole { leads_back(trail, at) and path(trail, at) == guess }
}

// Whether a guess of the last step has a parent in each step before it.
spec fn leads_back(trail: [List<Branch>], guess: Int) -> Bool {
  branches = trail.last() else return true
  0 <= guess < branches.size and leads_back(trail[..trail.size - 1], branches[guess] / 16)
}

// The chunks that led to a guess of the last step.
spec fn path(trail: [List<Branch>], guess: Int) -> List<Chunk> {
  branches = trail.last() else return []
  branch = branches.get(guess) else return []
  path(trail[..trail.size - 1], branch / 16) + [Chunk(branch % 16)]
}

spec fn is_ranking(ranking: [Int], guesses: [Guess]) -> Bool {
  (every guess in ranking { 0 <= guess < guesses.size })
    and (every guess in 0..guesses.size { ranking.has(guess) })
    and every later, worse in ranking {
      every better in ranking[..later] {
        (guesses[better].cost, better) <= (guesses[worse].cost, worse)
      }
    }
}

proof fn best_come_first(ranking: [Int], guesses: [Guess], heard: [List<Sample>], limit: Int) {
  spec finalists = plain.kept(heard, limit, heard.size)

  require is_ranking(ranking, guesses), plain.stand_for(guesses, finalists, heard)

  claim every guess in finalists {
    any at in 0..ranking.size { finalists[ranking[at]] == guess }
  }

  claim every later in 0..ranking.size {
    every earlier in 0..=later {
      not plain.beats(finalists[ranking[later]], finalists[ranking[earlier]], heard)
    }
  } by {
    plain.kept_in_order(heard, limit, heard.size)
    plain.order_is_strict(finalists[ranking[later]], finalists[ranking[earlier]])
  }
}

// Whether these are the chunks of a frame that passes.
spec fn can_pass(chunks: [Chunk]) -> Bool {
  any other: List<u8> { frame.passes(other) and frame.chunks_of(other) == chunks }
}

proof fn only_candidate(candidate: List<u8>, chunks: [Chunk]) {
  require frame.chunks_of(candidate) == chunks
  claim frame.passes(candidate) or not can_pass(chunks)

  prove every other: List<u8> {
    if frame.chunks_of(other) == chunks { other == candidate }
  } by {
    frame.chunks_tell_frames_apart(other, candidate)
  }
}
