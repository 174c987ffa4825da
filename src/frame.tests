// 0xe3069283 is the published check value of CRC-32C.
expect seal("123456789") == concat(["123456789", [0x83, 0x92, 0x06, 0xe3]])
expect to_chunks([0x1f, 0xa0]) == [1, 15, 10, 0]

test "a frame that's too short for a checksum fails" {
  expect open(List.filled(each(0..4), u8(0))) is none
}

test "a message comes back from its chunks" (message: List<u8>) {
  chunks = to_chunks(seal(message))
  expect chunks.size == chunk_count(message.size)
  frame = from_chunks(chunks)
  expect open(frame) == message[..]
}

test "a frame with any one bit flipped fails" {
  var frame = seal("stopcock")
  frame[each(0..12)] ^= u8(1) << each(0..8)
  expect open(frame) is none
}
