fn levels_of(state: State, count: Size) -> List<Int> {
  List.filled_by(count, pass => Int(level(state, pass_key(u64(pass)))))
}

test "different chunks lead to different states" (state: u32) {
  expect Set.of(List.filled_by(16, chunk => advance(state, Chunk(chunk)))).size == 16
}

test "a chunk changes its own state and every later one, but none before it" {
  (one, other) = (spine([1, 2, 3, 4, 5]), spine([1, 2, 7, 4, 5]))
  for step in 0..5 { expect (one[step] == other[step]) == (step < 2) }
}

test "a run of zeros doesn't stall the chain" {
  expect Set.of(spine(List.filled(1000, Chunk(0)))).size == 1000
}

test "a state's levels are spread evenly" {
  var counts = [0; 256]
  for value in levels_of(each(0, 1, 0xffff_ffff), 25_600) { counts[value + 128] += 1 }

  // Each count should be 100, with a standard deviation of 10.
  expect counts.all(count => 55 <= count <= 145)
}

test "states that differ in one bit have unrelated levels" {
  (one, other) = (levels_of(0, 4096), levels_of(u32(1) << each(0..32), 4096))
  var product = 0
  for pass in 0..4096 { product += one[pass] * other[pass] }

  // Equal levels would give 5461. Unrelated ones give 0, with a standard deviation of 85.
  expect (product / 4096).abs() < 340
}
