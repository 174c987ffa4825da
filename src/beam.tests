type SmallLimit = Int where 1 <= it <= 20
type FewSteps = List<List<Sample>> where it.size <= 4

fn model_cost(sample: Sample, state: State) -> Int {
  gap = (Int(sample.level) - chain.level(state, sample.key)).abs()
  if sample.noise == trust.no_figure { return gap.pow(2) }
  (1 << 24) / Int(sample.noise).pow(2) * min(gap, 6 * Int(sample.noise)).pow(2)
}

// Every way to continue these guesses, in order, priced one at a time.
fn model_branches(guesses: [Guess], samples: [Sample]) -> List<Guess> {
  guesses.flat_map(guess => List.filled_by(16, chunk => {
    state = chain.advance(guess.state, Chunk(chunk))
    Guess { state, cost: guess.cost + samples.sum(sample => model_cost(sample, state)) }
  }))
}

fn check_step(edit beam: Beam, samples: [Sample]) {
  branches = model_branches(beam.guesses, samples)
  ranked = List.filled_by(branches.size, at => u32(at)).sorted_by(at => (branches[at].cost, at))
  best = ranked.first_items(beam.limit).sorted()
  expect beam.advance(samples) == best
  expect beam.guesses == best.map(at => branches[at])
}

test "each step keeps the cheapest guesses that fit" (limit: SmallLimit, steps: FewSteps) {
  var beam = Beam(limit)
  for samples in steps { check_step(edit beam, samples) }
}

test "so does each step that has no figures" (limit: SmallLimit, steps: FewSteps) {
  var beam = Beam(limit)
  for samples in steps {
    check_step(edit beam, samples.map(sample => Sample { ..sample, noise: trust.no_figure }))
  }
}

test "when nothing is heard, the first guesses in dictionary order are kept" {
  var beam = Beam(20)
  expect beam.advance([]) == List.filled_by(16, at => u32(at))
  expect beam.advance([]) == List.filled_by(20, at => u32(at))
}

test "long runs of the loudest samples are priced exactly" {
  sample = Sample { key: 7, level: each(-32_768, 32_767), noise: each(0, 1, 13, 4096) }
  samples = List.filled(each(127, 128, 129, 600), sample)
  var beam = Beam(3)
  for _ in 0..2 { check_step(edit beam, samples) }
}

test "the loudest samples with no figure aren't clipped beside one that has a figure" {
  loud = List.filled(9, Sample { key: 7, level: each(-32_768, 32_767), noise: trust.no_figure })
  var beam = Beam(3)
  for _ in 0..2 {
    check_step(edit beam, loud + [Sample { key: 8, level: 100, noise: 13 }])
  }
}

test "a level that's six figures outside the sender's range favors no guess" (key: u32) {
  noise = each(Noise(1), 13, 416, 4096)
  level = i16(each(127 + 6 * Int(noise), -128 - 6 * Int(noise)))
  var beam = Beam(256)
  for _ in 0..2 { _ = beam.advance([Sample { key, level, noise }]) }
  expect beam.guesses.all(guess => guess.cost == beam.guesses[0].cost)
}
