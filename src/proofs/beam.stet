// Why a guess's cost stays under its ceiling, and why the quick ways of summing it are exact.
part of beam

pub proof fn within_ceiling(samples: [Sample]) {
  claim every state: State { 0 <= distance(state, samples) <= ceiling(samples) }

  prove every state: State {
    every sample in samples {
      trust.cost(sample.level - chain.level(state, sample.key), sample.noise)
        <= worst_cost(sample.level, sample.noise)
    }
  } by {
    trust.wider_costs_no_less(
      sample.level - chain.level(state, sample.key),
      sample.level.abs() + 128,
      sample.noise,
    )
  }
}

proof fn one_more_sample(samples: [Sample], at: Int) {
  require 0 <= at < samples.size
  claim every state: State {
    distance(state, samples[..at + 1])
        == distance(state, samples[..at])
          + trust.cost(samples[at].level - chain.level(state, samples[at].key), samples[at].noise)
      and distance(state, samples[..at + 1]) <= ceiling(samples)
  }

  within_ceiling(samples[..at + 1])
}

spec fn have_no_figures(samples: [Sample]) -> Bool {
  every sample in samples { sample.noise == trust.no_figure }
}

spec fn energy_of(samples: [Sample]) -> Int {
  samples.sum(sample => Int(sample.level) * sample.level)
}

spec fn cross_terms(state: State, samples: [Sample]) -> Int {
  samples.sum(sample => {
    sent = chain.level(state, sample.key)
    sent * (sent - 2 * sample.level)
  })
}

proof fn squares_expand(samples: [Sample]) {
  require have_no_figures(samples)
  claim 0 <= energy_of(samples) <= ceiling(samples)
  claim every state: State {
    distance(state, samples) == energy_of(samples) + cross_terms(state, samples)
  }
}

proof fn cross_terms_fit(samples: [Sample], end: Int) {
  require 0 <= end <= samples.size, have_no_figures(samples)
  claim every state: State {
    -ceiling(samples) <= cross_terms(state, samples[..end]) <= ceiling(samples)
  }
}
