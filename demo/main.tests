test "the message reaches the kitchen in under two passes" {
  var link = Air(15, seed: 1)
  (bytes, levels) = send(edit link)
  expect bytes == message.bytes
  expect levels < 212
}
