test "levels are the same however they're split into bursts" (
  message: List<u8>,
  from: u64,
  first: u8,
  second: u8,
) {
  bursts = Sender(message).levels(from, first) + Sender(message).levels(from +% u64(first), second)
  expect bursts == Sender(message).levels(from, Int(first) + second)
}

test "the stream carries on past the last position" {
  sender = Sender("boiler")
  expect sender.levels(u64.max_value(), 5)[1..] == sender.levels(0, 4)
}

// These come from a separate implementation, in Python. If they change, old handsets can't be
// heard.
test "the levels on the air stay the same from one release to the next" {
  expect Sender("tap").levels(0, 16)
    == [99, -77, 24, -83, -114, -33, 102, 18, -101, -7, 99, -122, -8, -78, 83, -67]
  expect Sender("tap").levels(1 << 40, 4) == [85, -11, 53, -32]
}
