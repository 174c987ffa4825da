// Picks the cheapest few from a list of costs, without sorting it.
//
// Counting the costs below some number is quick with vector instructions. So this bisects for the
// cutoff that lets just enough in, and then collects them in a single pass. A long list is
// first cut down to a shortlist, by a bound that's estimated from a sample.

import masks

// A sum of squared distances.
pub type Cost = Int where 0 <= it < 1 << 62

// Every cost below `cost` is let in, and so are the first `ties` of those that equal it.
data Cutoff { cost: Int, ties: Int }

// Fills `picks` with the positions of the cheapest costs, in rising order. The earlier of two equal
// costs wins.
pub fn pick(costs: [Cost], edit picks: [u32]) {
  require picks.size <= costs.size <= 1 << 32
  tested claim are_cheapest(picks, costs)

  shortlist = positions_below(costs, estimate_bound(costs, picks.size))
  if shortlist.size < picks.size {
    pick_by_cutoff(costs, edit picks)
  } else {
    pick_by_cutoff(shortlist.map(at => costs[at]), edit picks)
    for edit kept in picks { kept = shortlist[kept] }
  }
}

// This is odd, so that the sample doesn't keep meeting the same branch of each guess.
const sample_spacing = 17

// Returns a number that about twice the wanted costs are below. A bad estimate only costs time.
fn estimate_bound(costs: [Cost], wanted: Size) -> Int {
  sample = List.filled_by(costs.size / sample_spacing, at => costs[at * sample_spacing])
  find_cutoff(sample, min(sample.size, 2 * wanted / sample_spacing + 1)).cost + 1
}

simd fn positions_below(costs: [Cost], bound: Int) -> List<u32> {
  var positions = List<u32>(), start: Size = 0
  positions.reserve(costs.size / 4)
  while start + 64 <= costs.size {
    var found = masks.bitmask_x64(lane => costs[start + lane] < bound)
    while found != 0 {
      positions.push(u32(start + masks.first_set_bit(found)))
      found = masks.clear_first_set_bit(found)
    }

    start += 64
  }

  for at in start..costs.size {
    if costs[at] < bound { positions.push(u32(at)) }
  }

  positions
}

fn pick_by_cutoff(costs: [Cost], edit picks: [u32]) {
  collect(costs, find_cutoff(costs, picks.size), edit picks)
}

simd fn find_cutoff(costs: [Cost], wanted: Size) -> Cutoff {
  var low = 1 << 62, high = 0
  for cost in costs {
    low = min(low, cost)
    high = max(high, cost + 1)
  }

  if wanted == costs.size { return Cutoff { cost: high, ties: 0 } }

  var below_low = 0
  while below_low < wanted and high - low > 1 {
    middle = low + (high - low) / 2
    below_middle = count_below(costs, middle)
    if below_middle <= wanted { (low, below_low) = (middle, below_middle) } else { high = middle }
  }

  Cutoff { cost: low, ties: wanted - below_low }
}

inline fn count_below(costs: [Cost], bound: Int) -> Int {
  var count = 0
  for cost in costs { count += Int(cost < bound) }
  count
}

fn collect(costs: [Cost], cutoff: Cutoff, edit picks: [u32]) {
  var count = 0, ties = cutoff.ties
  for at, cost in costs {
    if count == picks.size { return }

    // A position that loses is overwritten, which saves a branch that can't be predicted.
    picks[count] = u32(at)
    count += Int(cost < cutoff.cost)
    if cost == cutoff.cost and ties > 0 { (count, ties) = (count + 1, ties - 1) }
  }
}

// Whether these are distinct positions in rising order, each of which beats all that were left out.
pub spec fn are_cheapest(picks: [u32], costs: [Cost]) -> Bool {
  (every kept in picks { kept < costs.size })
    and (every later in 0..picks.size {
      every earlier in 0..later { picks[earlier] < picks[later] }
    })
    and every other in 0..costs.size {
      (any kept in picks { kept == other }) or every kept in picks {
        costs[kept] < costs[other] or (costs[kept] == costs[other] and kept < other)
      }
    }
}
