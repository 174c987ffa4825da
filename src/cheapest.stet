// Picks the cheapest few from a list of costs, without sorting it.
//
// Counting the costs below some number is quick with vector instructions. So this bisects for the
// cutoff that lets just enough in, and then collects them in a single pass. A long list is
// first cut down to a shortlist, by a bound that's estimated from a sample.

import masks

// A sum of squared gaps. The gap of a level that has a figure is clipped at six figures, and its
// square is weighted by how far the level is trusted.
pub type Cost = Int where 0 <= it < 1 << 62

// Every cost below `cost` is let in, and so are the first `ties` of those that equal it.
data Cutoff { cost: Int, ties: Int }

// Fills `picks` with the positions of the cheapest costs, in rising order. The earlier of two equal
// costs wins.
pub fn pick(costs: [Cost], edit picks: [u32]) {
  require picks.size <= costs.size <= 1 << 32
  claim are_cheapest(picks, costs)
  claim never panics
  claim terminates

  // Costs that equal the bound are kept off the shortlist. Clipped gaps can make nearly all of them
  // tie, and then the bound is the cutoff.
  bound = estimate_bound(costs, picks.size)
  shortlist = if bound == 0 { List<u32>() } else { positions_below(costs, bound) }
  if shortlist.size >= picks.size {
    proof rising_positions_fit(shortlist, costs.size)
    short_costs = shortlist.map(at => costs[at])
    pick_by_cutoff(short_costs, edit picks)
    spec inner = picks
    for edit kept in picks { kept = shortlist[kept] }
    proof shortlist_loses_nothing(costs, bound, shortlist, short_costs, inner, picks)
  } else if count_below(costs, bound + 1) >= picks.size {
    proof listing_counts(shortlist, costs, bound, costs.size)
    collect(costs, Cutoff { cost: bound, ties: picks.size - shortlist.size }, edit picks)
  } else {
    pick_by_cutoff(costs, edit picks)
  }
}

// This is odd, so that the sample doesn't keep meeting the same branch of each guess.
const sample_spacing = 17

// Returns a number that about twice the wanted costs are at or below. A bad estimate only costs
// time.
fn estimate_bound(costs: [Cost], wanted: Size) -> Int {
  sample = List.filled_by(costs.size / sample_spacing, at => costs[at * sample_spacing])
  find_cutoff(sample, min(sample.size, 2 * wanted / sample_spacing + 1)).cost
}

simd fn positions_below(costs: [Cost], bound: Int) -> List<u32> {
  require costs.size <= 1 << 32
  claim lists_all_below(result, costs, bound, costs.size)

  var positions = List<u32>(), start: Size = 0
  positions.reserve(costs.size / 4)
  while start + 64 <= costs.size {
    var found = masks.bitmask_x64(lane => costs[start + lane] < bound)
    spec var visited = 0
    while found != 0 {
      invariant 0 <= visited <= 64 and lists_all_below(positions, costs, bound, start + visited)
      invariant every lane in 0..64 {
        has_bit(found, lane) == (lane >= visited and costs[start + lane] < bound)
      }

      spec visited = masks.first_set_bit(found) + 1
      positions.push(u32(start + masks.first_set_bit(found)))
      found = masks.clear_first_set_bit(found)
    }

    start += 64
  }

  for at in start..costs.size {
    if costs[at] < bound { positions.push(u32(at)) }
  }

  positions
}

fn pick_by_cutoff(costs: [Cost], edit picks: [u32]) {
  require picks.size <= costs.size <= 1 << 32
  claim are_cheapest(picks, costs)

  collect(costs, find_cutoff(costs, picks.size), edit picks)
}

simd fn find_cutoff(costs: [Cost], wanted: Size) -> Cutoff {
  require wanted <= costs.size
  claim lets_in(result, costs, wanted)

  var low = 1 << 62, high = 0
  for at, cost in costs {
    invariant every seen in costs[..at] { low <= seen < high }

    low = min(low, cost)
    high = max(high, cost + 1)
  }

  if wanted == costs.size { return Cutoff { cost: high, ties: 0 } }

  var below_low = 0
  while below_low < wanted and high - low > 1 {
    invariant low < high and below_low == costs.count(cost => cost < low)
    invariant below_low <= wanted < costs.count(cost => cost < high)

    middle = low + (high - low) / 2
    below_middle = count_below(costs, middle)
    if below_middle <= wanted { (low, below_low) = (middle, below_middle) } else { high = middle }
  }

  Cutoff { cost: low, ties: wanted - below_low }
}

inline fn count_below(costs: [Cost], bound: Int) -> Int {
  claim result == costs.count(cost => cost < bound)

  var count = 0
  for cost in costs { count += Int(cost < bound) }
  count
}

fn collect(costs: [Cost], cutoff: Cutoff, edit picks: [u32]) {
  require costs.size <= 1 << 32
  proved require lets_in(cutoff, costs, picks.size)
  claim are_cheapest(picks, costs)

  var count = 0, ties = cutoff.ties
  for at, cost in costs {
    invariant lets_in(Cutoff { cost: cutoff.cost, ties }, costs[at..], picks.size - count)
    invariant is_rising(picks[..count])
    invariant every kept in picks[..count] { kept < at and costs[kept] <= cutoff.cost }
    invariant every other in 0..at {
      is_listed(picks[..count], other)
        or costs[other] > cutoff.cost
        or (costs[other] == cutoff.cost
          and ties == 0
          and every kept in picks[..count] { costs[kept] < cutoff.cost or kept < other })
    }

    if count == picks.size { return }

    // A position that loses is overwritten, which saves a branch that can't be predicted.
    picks[count] = u32(at)
    count += Int(cost < cutoff.cost)
    if cost == cutoff.cost and ties > 0 { (count, ties) = (count + 1, ties - 1) }
  }
}

// Whether these are distinct positions in rising order, each of which beats all that were left out.
pub spec fn are_cheapest(picks: [u32], costs: [Cost]) -> Bool {
  is_rising(picks)
    and (every kept in picks { kept < costs.size })
    and every other in 0..costs.size {
      is_listed(picks, other) or every kept in picks {
        costs[kept] < costs[other] or (costs[kept] == costs[other] and kept < other)
      }
    }
}

pub spec fn is_rising(positions: [u32]) -> Bool {
  every later in 0..positions.size {
    every earlier in 0..later { positions[earlier] < positions[later] }
  }
}

pub spec fn is_listed(positions: [u32], position: Int) -> Bool {
  any at in 0..positions.size { positions[at] == position }
}

spec fn lets_in(cutoff: Cutoff, costs: [Cost], wanted: Int) -> Bool {
  costs.count(cost => cost < cutoff.cost) + cutoff.ties == wanted
    and 0 <= cutoff.ties <= costs.count(cost => cost == cutoff.cost)
}

// Whether these are just the positions before `end` whose costs are below the bound, in order.
spec fn lists_all_below(positions: [u32], costs: [Cost], bound: Int, end: Int) -> Bool {
  end <= costs.size
    and is_rising(positions)
    and (every at in positions { at < end and costs[at] < bound })
    and every at in 0..end { costs[at] >= bound or is_listed(positions, at) }
}

proof fn shortlist_loses_nothing(
  costs: [Cost],
  bound: Int,
  shortlist: [u32],
  short_costs: [Cost],
  inner: [u32],
  picks: [u32],
) {
  require lists_all_below(shortlist, costs, bound, costs.size)
  require short_costs.size == shortlist.size,
    every at, position in shortlist { short_costs[at] == costs[position] }
  require are_cheapest(inner, short_costs)
  require picks.size == inner.size, every at, kept in picks { kept == shortlist[inner[at]] }
  claim are_cheapest(picks, costs)
}

proof fn listing_counts(positions: [u32], costs: [Cost], bound: Int, end: Int) {
  require end >= 0, lists_all_below(positions, costs, bound, end)
  decreases end
  claim positions.size == costs[..end].count(cost => cost < bound)

  if end > 0 {
    earlier = if costs[end - 1] < bound { positions[..positions.size - 1] } else { positions }
    listing_counts(earlier, costs, bound, end - 1)
  }
}

proof fn rising_positions_fit(positions: [u32], end: Int) {
  require end >= 0, is_rising(positions), every at in positions { at < end }
  claim positions.size <= end

  pigeonhole_in_range(positions, at => at, 0, end)
}
