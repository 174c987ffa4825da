type SmallLimit = Int where 1 <= it <= 20
type FewSteps = List<List<Sample>> where it.size <= 4

// Every way to continue these guesses, in order, priced one at a time.
fn plain_branches(guesses: [Guess], samples: [Sample]) -> List<Guess> {
  guesses.flat_map(guess => List.filled_by(16, chunk => {
    state = chain.advance(guess.state, Chunk(chunk))
    distance = samples.sum(sample => (Int(sample.level) - chain.level(state, sample.key)).pow(2))
    Guess { state, cost: guess.cost + distance }
  }))
}

fn check_step(edit beam: Beam, samples: [Sample]) {
  branches = plain_branches(beam.guesses, samples)
  ranked = List.filled_by(branches.size, at => u32(at)).sorted_by(at => (branches[at].cost, at))
  best = ranked.first_items(beam.limit).sorted()
  expect beam.advance(samples) == best
  expect beam.guesses == best.map(at => branches[at])
}

test "each step keeps the cheapest guesses that fit" (limit: SmallLimit, steps: FewSteps) {
  var beam = Beam(limit)
  for samples in steps { check_step(edit beam, samples) }
}

test "when nothing is heard, the first guesses in dictionary order are kept" {
  var beam = Beam(20)
  expect beam.advance([]) == List.filled_by(16, at => u32(at))
  expect beam.advance([]) == List.filled_by(20, at => u32(at))
}

test "long runs of the loudest samples are priced exactly" {
  sample = Sample { key: 7, level: each(-32_768, 32_767) }
  samples = List.filled(each(127, 128, 129, 600), sample)
  var beam = Beam(3)
  for _ in 0..2 { check_step(edit beam, samples) }
}
