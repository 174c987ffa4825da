// Picks the cheapest few from a list of costs, without sorting it.
//
// Counting the costs below some number is quick with vector instructions. So this bisects for the
// cutoff that lets just enough in, and then collects them in a single pass.

// A sum of squared distances.
pub type Cost = Int where 0 <= it < 1 << 62

// Every cost below `cost` is let in, and so are the first `ties` of those that equal it.
data Cutoff { cost: Int, ties: Int }

// Fills `picks` with the positions of the cheapest costs, in rising order. The earlier of two equal
// costs wins.
pub fn pick(costs: [Cost], edit picks: [u32]) {
  require picks.size <= costs.size <= 1 << 32
  tested claim are_cheapest(picks, costs)

  collect(costs, find_cutoff(costs, picks.size), edit picks)
}

simd fn find_cutoff(costs: [Cost], wanted: Size) -> Cutoff {
  var low = 1 << 62, high = 0
  for cost in costs {
    low = min(low, cost)
    high = max(high, cost + 1)
  }

  if wanted == costs.size { return Cutoff { cost: high, ties: 0 } }

  var below_low = 0
  while below_low < wanted and high - low > 1 {
    middle = low + (high - low) / 2
    below_middle = count_below(costs, middle)
    if below_middle <= wanted { (low, below_low) = (middle, below_middle) } else { high = middle }
  }

  Cutoff { cost: low, ties: wanted - below_low }
}

inline fn count_below(costs: [Cost], bound: Int) -> Int {
  var count = 0
  for cost in costs { count += Int(cost < bound) }
  count
}

fn collect(costs: [Cost], cutoff: Cutoff, edit picks: [u32]) {
  var count = 0, ties = cutoff.ties
  for at, cost in costs {
    if count == picks.size { return }

    // A position that loses is overwritten, which saves a branch that can't be predicted.
    picks[count] = u32(at)
    count += Int(cost < cutoff.cost)
    if cost == cutoff.cost and ties > 0 { (count, ties) = (count + 1, ties - 1) }
  }
}

// Whether these are distinct positions in rising order, each of which beats all that were left out.
pub spec fn are_cheapest(picks: [u32], costs: [Cost]) -> Bool {
  (every kept in picks { kept < costs.size })
    and (every later in 0..picks.size {
      every earlier in 0..later { picks[earlier] < picks[later] }
    })
    and every other in 0..costs.size {
      (any kept in picks { kept == other }) or every kept in picks {
        costs[kept] < costs[other] or (costs[kept] == costs[other] and kept < other)
      }
    }
}
