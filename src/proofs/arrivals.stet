// How the totals and the samples of some levels follow from those of fewer.
part of arrivals

// Some levels in a row can't cost more than all of the levels could.
pub proof fn part_fits(arrivals: [Arrival], from: Int, count: Int) {
  require 0 <= from, 0 <= count, from + count <= arrivals.size
  claim if costs_fit(arrivals) { costs_fit(arrivals[from..][..count]) }

  part_of_ceiling(arrivals, from, count)
}

proof fn part_of_ceiling(arrivals: [Arrival], from: Int, count: Int) {
  require 0 <= from, 0 <= count, from + count <= arrivals.size
  claim ceiling_of(arrivals[from..][..count]) <= ceiling_of(arrivals)
}

pub proof fn still_keeps_newest(kept: [Arrival], all: [Arrival], next: Arrival) {
  require keeps_newest(kept, all)
  claim keeps_newest(after_hearing(kept, next), all + [next])

  part_fits(all + [next], 0, all.size)
}

// What one more level does to each of the totals that a receiver keeps.
pub proof fn one_more(arrivals: [Arrival], next: Arrival) {
  spec all = arrivals + [next]
  claim ceiling_of(all) == ceiling_of(arrivals) + beam.worst_cost(next.level, next.noise)
  claim ceiling_of(without_figures(all))
    == ceiling_of(without_figures(arrivals)) + beam.worst_cost(next.level, trust.no_figure)
  claim figures_in(all) == figures_in(arrivals) + if next.noise == trust.no_figure { 0 } else { 1 }
}

// A new level joins the samples of its own step, and of no other.
pub proof fn filed_once(arrivals: [Arrival], next: Arrival, order: Schedule) {
  spec slot = order.slot(next.position)
  spec sample = Sample { key: chain.pass_key(slot.pass), level: next.level, noise: next.noise }
  claim every step in 0..order.steps {
    samples_of(step, arrivals + [next], order)
      == samples_of(step, arrivals, order) + if step == slot.step { [sample] } else { [] }
  }
}

// Filing levels doesn't change the most that they could cost.
pub proof fn filed_ceiling(arrivals: [Arrival], order: Schedule) {
  decreases arrivals.size
  claim beam.ceiling_of_steps(filed(arrivals, order)) == ceiling_of(arrivals)

  if arrivals.last() is some(last) {
    earlier = arrivals[..arrivals.size - 1]
    step = order.slot(last.position).step
    filed_ceiling(earlier, order)
    filed_once(earlier, last, order)
    one_more(earlier, last)
    prove arrivals == earlier + [last]
    before = filed(earlier, order)
    after = filed(arrivals, order)
    prove after == before[..step] + [after[step]] + before[step + 1..]
    prove before == before[..step] + [before[step]] + before[step + 1..]
    prove beam.ceiling(after[step])
      == beam.ceiling(before[step]) + beam.worst_cost(last.level, last.noise)
  }
}

// Figures can be taken off before the levels are filed, or after.
pub proof fn filed_without_figures(arrivals: [Arrival], step: Int, order: Schedule) {
  require 0 <= step < order.steps
  decreases arrivals.size
  claim samples_of(step, without_figures(arrivals), order)
    == samples_of(step, arrivals, order).map(sample => Sample { ..sample, noise: trust.no_figure })

  if arrivals.last() is some(last) {
    earlier = arrivals[..arrivals.size - 1]
    last_without = Arrival { ..last, noise: trust.no_figure }
    filed_without_figures(earlier, step, order)
    filed_once(earlier, last, order)
    filed_once(without_figures(earlier), last_without, order)
    prove without_figures(arrivals) == without_figures(earlier) + [last_without]
  }
}

pub proof fn no_distance_unless_one_differs(
  arrivals: [Arrival],
  step: Int,
  state: State,
  order: Schedule,
) {
  require 0 <= step < order.steps
  decreases arrivals.size

  spec distance = beam.distance(state, samples_of(step, arrivals, order))
  claim (distance > 0) == any arrival in arrivals { differs(arrival, step, state, order) }

  if arrivals.last() is some(last) {
    earlier = arrivals[..arrivals.size - 1]
    no_distance_unless_one_differs(earlier, step, state, order)
  }
}
