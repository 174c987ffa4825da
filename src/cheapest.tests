import random

fn picked(costs: [Cost], count: Size) -> List<u32> {
  var picks = List.filled(count, u32(0))
  pick(costs, edit picks)
  picks
}

fn picked_by_sorting(costs: [Cost], count: Size) -> List<u32> {
  List.filled_by(costs.size, at => u32(at)).sorted_by(at => (costs[at], at))[..count].sorted()
}

test picked {
  [], 0                    => []
  [9, 2, 7, 1], 2          => [1, 3]
  [9, 2, 7, 1], 4          => [0, 1, 2, 3]
  [5, 5, 5, 5], 3          => [0, 1, 2]
  [5, 8, 5, 5, 0], 3       => [0, 2, 4]
  [(1 << 62) - 1, 0, 1], 2 => [1, 2]
}

test "it picks what a sort would" (costs: List<Cost>, share: u8) {
  count = costs.size * share / 255
  expect picked(costs, count) == picked_by_sorting(costs, count)
}

test "it breaks every pattern of ties as a sort would" {
  for pattern in 0..243 {
    costs = List.filled_by(5, at => Cost(pattern / 3.pow(at) % 3))
    for count in 0..=5 {
      expect picked(costs, count) == picked_by_sorting(costs, count)
    }
  }
}

test "it picks what a sort would from a long list" (seed: u16) {
  var rng = random.new(seed)
  spread = 1 << rng.below(40)
  costs = List.filled_by(rng.between(60, 600), _ => Cost(rng.below(spread)))
  count = rng.below(costs.size / 4)
  expect picked(costs, count) == picked_by_sorting(costs, count)
}

test "a sample that's misleadingly cheap loses nothing" {
  costs = List.filled_by(512, at => Cost(if at % sample_spacing == 0 { at } else { 9000 - at }))
  expect positions_below(costs, estimate_bound(costs, 40)).size < 40
  expect picked(costs, 40) == picked_by_sorting(costs, 40)
}

test "it picks what a sort would when nearly all of a long list ties" (seed: u16) {
  var rng = random.new(seed)
  tied = each(0, 1, 603_979_776)
  costs =
    List.filled_by(600, _ => Cost(if rng.chance(0.95) { tied } else { rng.below(2 * tied + 2) }))
  count = rng.below(60)
  expect picked(costs, count) == picked_by_sorting(costs, count)
}
