// The terms and lemmas that tie a search to the plain account of what it should keep.
part of search

// Whether the beam and its trail hold just the guesses that they should, after the trail's steps.
spec fn has_kept(best: Beam, trail: [List<Branch>], heard: [List<Sample>], limit: Int) -> Bool {
  whole = plain.kept(heard, limit, trail.size)
  best.limit == limit
    and plain.stand_for(best.guesses, whole, heard)
    and every at, guess in whole { leads_back(trail, at) and path(trail, at) == guess }
}

// Whether a guess of the last step has a parent in each step before it.
spec fn leads_back(trail: [List<Branch>], guess: Int) -> Bool {
  branches = trail.last() else return true
  0 <= guess < branches.size and leads_back(trail[..trail.size - 1], branches[guess] / 16)
}

// The chunks that led to a guess of the last step.
spec fn path(trail: [List<Branch>], guess: Int) -> List<Chunk> {
  branches = trail.last() else return []
  branch = branches.get(guess) else return []
  path(trail[..trail.size - 1], branch / 16) + [Chunk(branch % 16)]
}

// Whether the winner is the best of these guesses that can pass, or is none if none can.
spec fn is_best_so_far(winner: Winner?, tried: [List<Chunk>], heard: [List<Sample>]) -> Bool {
  found = winner else return every guess in tried { not can_pass(guess) }
  chunks = frame.chunks_of(found.frame)
  frame.passes(found.frame)
    and tried.has(chunks)
    and found.cost == plain.cost(chunks, heard)
    and every guess in tried { not (can_pass(guess) and plain.beats(guess, chunks, heard)) }
}

proof fn comes_after_the_rest(guesses: [List<Chunk>], at: Int) {
  require plain.in_dictionary_order(guesses), 0 <= at < guesses.size
  claim every earlier in 0..=at { not plain.comes_first(guesses[at], guesses[earlier]) }
}

// Whether these are the chunks of a frame that passes.
spec fn can_pass(chunks: [Chunk]) -> Bool {
  any other: List<u8> { frame.passes(other) and frame.chunks_of(other) == chunks }
}

proof fn only_candidate(candidate: List<u8>, chunks: [Chunk]) {
  require frame.chunks_of(candidate) == chunks
  claim frame.passes(candidate) or not can_pass(chunks)

  prove every other: List<u8> {
    if frame.chunks_of(other) == chunks { other == candidate }
  } by {
    frame.chunks_tell_frames_apart(other, candidate)
  }
}
