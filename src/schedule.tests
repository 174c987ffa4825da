fn steps_visited(schedule: Schedule, from: Size, count: Size) -> List<Int> {
  List.filled_by(count, offset => schedule.slot(u64(from + offset)).step)
}

expect steps_visited(Schedule(8), 0, 10) == [0, 3, 6, 1, 4, 7, 2, 5, 6, 1]

test "a pass visits every step once" {
  (steps, pass) = (each(1..=150), each(0, 7))
  schedule = Schedule(steps)
  expect steps_visited(schedule, pass * steps, steps).sorted() == List.filled_by(steps, at => at)
  for at in 0..steps {
    expect schedule.slot(u64(pass * steps + at)).pass == u64(pass)
  }
}

test "an eighth of a pass reaches every quarter of the message" {
  visited = steps_visited(Schedule(136), each(0..136), 17)
  expect Set.of(visited.map(step => step / 34)).size == 4
}

type Steps = Int where 1 <= it <= 1000

// Any loss that repeats, and lets something through, leaves one such series of positions. Periods
// that are close to a whole number of passes are the likeliest to keep meeting the same steps.
test "one level in every period reaches every step" (
  steps: Steps,
  passes: u16,
  extra: u8,
  first: Position,
) {
  (schedule, period) = (Schedule(steps), max(1, passes * steps + extra))
  visited = List.filled_by(32 * steps, turn => schedule.slot(first +% u64(turn * period)).step)
  expect Set.of(visited).size == steps
}

test is_before {
  3, 4               => true
  4, 4               => false
  5, 4               => false
  u64.max_value(), 0 => true
  0, u64.max_value() => false
}
