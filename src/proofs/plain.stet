// Why a step of the beam, which only knows branch numbers, keeps the guesses that `kept` does.
part of plain

// Whether the beam's guesses have the states and costs of these whole ones.
pub spec fn stand_for(guesses: [Guess], whole: [List<Chunk>], heard: [List<Sample>]) -> Bool {
  guesses.size == whole.size and every at, guess in guesses {
    guess.state == chain.state_after(whole[at]) and guess.cost == cost(whole[at], heard)
  }
}

pub spec fn in_dictionary_order(guesses: [List<Chunk>]) -> Bool {
  every later in 0..guesses.size {
    every earlier in 0..later { comes_first(guesses[earlier], guesses[later]) }
  }
}

// Each parent's branches cost what the whole guesses that they lead to do.
pub proof fn prices_are_costs(
  heard: [List<Sample>],
  step: Int,
  whole: [List<Chunk>],
  parents: [Guess],
  prices: [Cost],
) {
  require 0 <= step < heard.size, every guess in whole { guess.size == step }
  require stand_for(parents, whole, heard), beam.are_prices(prices, parents, heard[step])
  claim every branch, longer in continuations(whole) {
    prices[branch] == cost(longer, heard)
      and chain.state_after(longer) == chain.advance(parents[branch / 16].state, Chunk(branch % 16))
  }
}

// Picking the cheapest branches, with ties to the lower number, is keeping the best whole guesses.
pub proof fn picks_are_kept(
  heard: [List<Sample>],
  limit: Int,
  step: Int,
  prices: [Cost],
  picks: [Branch],
) {
  spec rivals = continuations(kept(heard, limit, step))

  require step >= 0, limit >= 1, prices.size == rivals.size
  require every branch, rival in rivals { prices[branch] == cost(rival, heard) }
  require cheapest.are_cheapest(picks, prices), picks.size == min(limit, prices.size)

  claim kept(heard, limit, step + 1).size == picks.size
  claim every at, branch in picks { kept(heard, limit, step + 1)[at] == rivals[branch] }

  kept_in_order(heard, limit, step)
  continuations_in_order(kept(heard, limit, step), step)

  // The rivals are in dictionary order, so a tie between them goes to the lower branch.
  prove every one in 0..rivals.size {
    every other in 0..rivals.size {
      beats(rivals[one], rivals[other], heard) == wins(prices, one, other)
    }
  }

  prove every at, guess in rivals {
    (rivals.count(rival => beats(rival, guess, heard)) < limit) == cheapest.is_listed(picks, at)
  } by {
    count_by_position(rivals, rival => beats(rival, guess, heard), other => wins(prices, other, at))
    picks_rank_first(prices, picks, at)
  }

  filter_by_position(
    rivals,
    guess => rivals.count(rival => beats(rival, guess, heard)) < limit,
    picks,
  )
}

spec fn wins(prices: [Cost], one: Int, other: Int) -> Bool {
  0 <= one < prices.size
    and 0 <= other < prices.size
    and (prices[one] < prices[other] or (prices[one] == prices[other] and one < other))
}

// A pick only loses to other picks, and a branch that's left out loses to all of them.
proof fn picks_rank_first(prices: [Cost], picks: [Branch], branch: Int) {
  require cheapest.are_cheapest(picks, prices), 0 <= branch < prices.size
  claim (range_list(0, prices.size).count(other => wins(prices, other, branch)) < picks.size)
    == cheapest.is_listed(picks, branch)

  branches = range_list(0, prices.size)
  filter_by_position(branches, other => cheapest.is_listed(picks, other), picks)
  prove branches.count(other => cheapest.is_listed(picks, other)) == picks.size
  if cheapest.is_listed(picks, branch) {
    count_differs_at(
      branches,
      branch,
      other => cheapest.is_listed(picks, other),
      other => cheapest.is_listed(picks, other) and other != branch,
    )
  }
}

pub proof fn kept_in_order(heard: [List<Sample>], limit: Int, steps: Int) {
  require steps >= 0
  decreases steps
  claim in_dictionary_order(kept(heard, limit, steps))

  if steps > 0 {
    kept_in_order(heard, limit, steps - 1)
    continuations_in_order(kept(heard, limit, steps - 1), steps - 1)
    rivals = continuations(kept(heard, limit, steps - 1))
    filter_in_order(rivals, guess => rivals.count(rival => beats(rival, guess, heard)) < limit)
  }
}

proof fn continuations_in_order(guesses: [List<Chunk>], size: Int) {
  require in_dictionary_order(guesses), every guess in guesses { guess.size == size }
  claim in_dictionary_order(continuations(guesses))
}

pub proof fn order_is_strict(one: [Chunk], other: [Chunk]) {
  claim not (comes_first(one, other) and comes_first(other, one))
}

proof fn filter_in_order(guesses: [List<Chunk>], keeps: fn(List<Chunk>) -> Bool) {
  require in_dictionary_order(guesses)
  claim in_dictionary_order(guesses.filter(keeps))
}

proof fn filter_by_position<T: Exact>(items: [T], keeps: fn(T) -> Bool, positions: [u32]) {
  require cheapest.is_rising(positions), every at in positions { at < items.size }
  require every at, item in items { keeps(item) == cheapest.is_listed(positions, at) }
  decreases items.size
  claim items.filter(keeps).size == positions.size
  claim every at, position in positions { identical(items.filter(keeps)[at], items[position]) }

  if items.size > 0 {
    last = items.size - 1
    rest = if keeps(items[last]) { positions[..positions.size - 1] } else { positions }
    filter_by_position(items[..last], keeps, rest)
  }
}

proof fn count_by_position<T: Exact>(
  items: [T],
  counts: fn(T) -> Bool,
  counts_at: fn(Int) -> Bool,
) {
  require every at, item in items { counts(item) == counts_at(at) }
  claim items.count(counts) == range_list(0, items.size).count(counts_at)
}
