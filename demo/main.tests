test "the message reaches the kitchen in under two passes" {
  var link = Air(15, seed: 1)
  (bytes, levels) = send(edit link)
  expect bytes == message.bytes
  expect levels < 212
}

test "on the walk, figures save over half of the levels" {
  (without, with_figures) = (send_on_walk(has_figures: false), send_on_walk(has_figures: true))
  expect without.0 == message.bytes and with_figures.0 == message.bytes
  expect levels_in_basement < with_figures.1 < without.1 / 2
}

test "the radio measures the figures that README.md gives" {
  expect [25, 15, -15].map(decibels => Air(decibels, seed: 1).figure()) == [4, 13, 416]
}
