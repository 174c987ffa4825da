fn steps_visited(schedule: Schedule, from: Size, count: Size) -> List<Int> {
  List.filled_by(count, offset => schedule.slot(u64(from + offset)).step)
}

expect steps_visited(Schedule(8), 0, 10) == [0, 5, 2, 7, 4, 1, 6, 3, 2, 7]

test "a pass visits every step once" {
  (steps, pass) = (each(1..=150), each(0, 7))
  schedule = Schedule(steps)
  expect steps_visited(schedule, pass * steps, steps).sorted() == List.filled_by(steps, at => at)
  for at in 0..steps {
    expect schedule.slot(u64(pass * steps + at)).pass == u64(pass)
  }
}

test "an eighth of a pass reaches every quarter of the message" {
  visited = steps_visited(Schedule(136), each(0..136), 17)
  expect Set.of(visited.map(step => step / 34)).size == 4
}

// The most neighboring steps that these levels leave unheard.
fn longest_gap(schedule: Schedule, from: Size, count: Size) -> Int {
  var is_heard = List.filled(schedule.steps, false), gap = 0, longest = 0
  for step in steps_visited(schedule, from, count) { is_heard[step] = true }
  for heard in is_heard {
    gap = if heard { 0 } else { gap + 1 }
    longest = max(longest, gap)
  }

  longest
}

// The sizes of message, up to 1,500 bytes, at which this much of a pass leaves a longer gap.
fn uneven_sizes(pass: Size, percent: Size, allowed_gap: Size) -> List<Int> {
  List.filled_by(1501, size => size).filter(size => {
    steps = 2 * (size + 4)
    longest_gap(Schedule(steps), pass * steps, (steps * percent).ceil_div(100)) > allowed_gap
  })
}

// One long gap holds up the whole message, however well the rest was heard. With no noise, a
// message is delivered about two thirds into its first pass, and at 25 dB, early in its second.
test "part of a pass leaves no long gap, whatever the size" {
  pass = each(0, 1)
  expect uneven_sizes(pass, percent: 66, allowed_gap: 1).is_empty()
  expect uneven_sizes(pass, percent: 50, allowed_gap: 2).is_empty()
  expect uneven_sizes(pass, percent: 25, allowed_gap: 8).is_empty()
  expect uneven_sizes(pass, percent: 16, allowed_gap: 18).is_empty()
}

type Steps = Int where 1 <= it <= 1000

// Any loss that repeats, and lets something through, leaves one such series of positions. Periods
// that are close to a whole number of passes are the likeliest to keep meeting the same steps.
test "one level in every period reaches every step" (
  steps: Steps,
  passes: u16,
  extra: u8,
  first: Position,
) {
  (schedule, period) = (Schedule(steps), max(1, passes * steps + extra))
  visited = List.filled_by(32 * steps, turn => schedule.slot(first +% u64(turn * period)).step)
  expect Set.of(visited).size == steps
}

test is_before {
  3, 4               => true
  4, 4               => false
  5, 4               => false
  u64.max_value(), 0 => true
  0, u64.max_value() => false
}
