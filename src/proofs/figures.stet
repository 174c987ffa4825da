// What each level that a receiver has heard does to the cost of a whole guess.
part of spinal

// A guess costs the sum of what each level adds, with the figure that it came with.
internal proof fn cost_is_sum_of_arrivals(receiver: Receiver, guess: List<Chunk>) {
  require guess.size <= receiver.heard.size
  decreases guess.size
  claim plain.cost(guess, receiver.heard)
    == receiver.arrivals.sum(arrival => added_by(arrival, guess, receiver.schedule))

  if guess.size > 0 {
    cost_is_sum_of_arrivals(receiver, guess[..guess.size - 1])
    last_step_adds(receiver.arrivals, guess, receiver.schedule)
  }
}

internal proof fn order_changes_no_cost(one: Receiver, other: Receiver, guess: List<Chunk>) {
  require guess.size <= one.heard.size, one.heard.size == other.heard.size
  require is_permutation(one.arrivals, other.arrivals)
  claim plain.cost(guess, one.heard) == plain.cost(guess, other.heard)

  cost_is_sum_of_arrivals(one, guess)
  cost_is_sum_of_arrivals(other, guess)  // The two sums have the same terms.
}

// However loud a level is, its harm is bounded if it has a figure.
internal proof fn a_figure_bounds_the_harm(
  before: Receiver,
  after: Receiver,
  level: Arrival,
  guess: List<Chunk>,
) {
  require after.arrivals == before.arrivals + [level], level.noise != trust.no_figure
  require guess.size <= before.heard.size, before.heard.size == after.heard.size

  claim 0 <= plain.cost(guess, after.heard) - plain.cost(guess, before.heard) <= 36 * (1 << 24)

  cost_is_sum_of_arrivals(before, guess)
  cost_is_sum_of_arrivals(after, guess)
}

// A spark adds the same to any two rivals.
internal proof fn a_spark_favors_no_guess(
  before: Receiver,
  after: Receiver,
  spark: Arrival,
  guess: List<Chunk>,
  rival: List<Chunk>,
) {
  require after.arrivals == before.arrivals + [spark], spark.noise != trust.no_figure
  require spark.level >= 127 + 6 * spark.noise or spark.level <= -128 - 6 * spark.noise
  require guess.size == rival.size, guess.size <= before.heard.size
  require before.heard.size == after.heard.size

  claim plain.cost(guess, after.heard) - plain.cost(guess, before.heard)
    == plain.cost(rival, after.heard) - plain.cost(rival, before.heard)

  cost_is_sum_of_arrivals(before, guess)
  cost_is_sum_of_arrivals(after, guess)
  cost_is_sum_of_arrivals(before, rival)
  cost_is_sum_of_arrivals(after, rival)
}

// Giving figures for only some levels never costs a message. That goes for the levels in a window,
// and for all that were heard.
internal proof fn a_mix_holds_nothing_back(
  receiver: Receiver,
  without: Receiver,
  levels: [Arrival],
) {
  require levels == receiver.in_window() or levels == receiver.arrivals
  require is_mix(levels)
  require is_like_but_for_window(without, receiver), without.arrivals == without_figures(levels)

  claim if without.decode() is :delivered(_) { receiver.decode() is :delivered(_) }
}

// A level adds nothing to a guess that hasn't yet reached its step.
spec fn added_by(arrival: Arrival, guess: [Chunk], order: Schedule) -> Int {
  slot = order.slot(arrival.position)
  if slot.step >= guess.size { return 0 }
  sent = chain.level(chain.state_after(guess[..slot.step + 1]), chain.pass_key(slot.pass))
  trust.cost(arrival.level - sent, arrival.noise)
}

proof fn last_step_adds(all: [Arrival], guess: [Chunk], order: Schedule) {
  spec step = guess.size - 1

  require 0 < guess.size <= order.steps
  decreases all.size

  claim all.sum(arrival => added_by(arrival, guess, order))
    == all.sum(arrival => added_by(arrival, guess[..step], order))
      + beam.distance(chain.state_after(guess), samples_of(step, all, order))

  if all.last() is some(last) {
    earlier = all[..all.size - 1]
    last_step_adds(earlier, guess, order)
  }
}
