fn steps_visited(schedule: Schedule, from: Size, count: Size) -> List<Int> {
  List.filled_by(count, offset => schedule.slot(u64(from + offset)).step)
}

expect steps_visited(Schedule(8), 0, 10) == [0, 3, 6, 1, 4, 7, 2, 5, 0, 3]

test "a pass visits every step once" {
  (steps, pass) = (each(1..=150), each(0, 7))
  schedule = Schedule(steps)
  expect steps_visited(schedule, pass * steps, steps).sorted() == List.filled_by(steps, at => at)
  for at in 0..steps {
    expect schedule.slot(u64(pass * steps + at)).pass == u64(pass)
  }
}

test "an eighth of a pass reaches every quarter of the message" {
  visited = steps_visited(Schedule(136), each(0..136), 17)
  expect Set.of(visited.map(step => step / 34)).size == 4
}

test is_before {
  3, 4               => true
  4, 4               => false
  5, 4               => false
  u64.max_value(), 0 => true
  0, u64.max_value() => false
}
