// A frame is what goes through the hash chain: a message, and then its CRC-32C, low byte first.
// It goes in four bits at a time, starting with the high half of each byte.

import crc

pub const checksum_size = 4

// How many values a chunk can have.
pub const chunk_values = 16

// The bits that one step of the chain takes in.
pub type Chunk = u8 where it < chunk_values

pub fn seal(message: [u8]) -> List<u8> {
  claim is_frame_of(result, message)

  var frame = copy message
  frame.put_le32(crc.crc32c(0, message))
  frame
}

// Returns a frame's message, or none if its checksum fails.
pub fn open(frame: [u8]) -> [u8]? {
  claim if result is some(message) { is_frame_of(frame, message) }
  claim (result is not none) == passes(frame)

  size = try Size.of(frame.size - checksum_size)
  if frame.load_le32(size) == crc.crc32c(0, frame[..size]) { frame[..size] } else { none }
}

// How many chunks are in the frame of a message of this size.
pub fn chunk_count(message_size: Size) -> Int { 2 * (message_size + checksum_size) }

pub fn to_chunks(frame: [u8]) -> List<Chunk> {
  claim result == chunks_of(frame)
  claim result.size == 2 * frame.size
  claim every at, byte in frame { 16 * result[2 * at] + result[2 * at + 1] == byte }

  List.filled_by(2 * frame.size, at => {
    Chunk(if at % 2 == 0 { frame[at / 2] / 16 } else { frame[at / 2] % 16 })
  })
}

pub fn from_chunks(chunks: [Chunk]) -> List<u8> {
  require chunks.size % 2 == 0
  claim chunks_of(result) == chunks
  claim 2 * result.size == chunks.size
  claim every at, byte in result { 16 * chunks[2 * at] + chunks[2 * at + 1] == byte }

  List.filled_by(chunks.size / 2, at => 16 * chunks[2 * at] + chunks[2 * at + 1])
}

pub spec fn is_frame_of(frame: [u8], message: [u8]) -> Bool {
  frame.size == message.size + 4
    and frame[..message.size] == message
    and frame.load_le32(message.size) == crc.crc32c_of(0, message)
}

pub spec fn passes(frame: [u8]) -> Bool {
  frame.size >= 4 and is_frame_of(frame, frame[..frame.size - 4])
}

pub spec fn sealed(message: [u8]) -> List<u8> {
  opaque

  claim is_frame_of(result, message) and passes(result)

  message + crc.crc32c_of(0, message).le_bytes()
}

// The chunks that the chain takes in for a message.
pub spec fn chunks_for(message: [u8]) -> List<Chunk> { chunks_of(sealed(message)) }

pub spec fn chunks_of(frame: [u8]) -> List<Chunk> {
  opaque

  claim result.size == 2 * frame.size
  claim every at, chunk in result {
    chunk == if at % 2 == 0 { frame[at / 2] / 16 } else { frame[at / 2] % 16 }
  }

  range_list(0, 2 * frame.size).map(at => {
    Chunk(if at % 2 == 0 { frame[at / 2] / 16 } else { frame[at / 2] % 16 })
  })
}

pub proof fn chunks_tell_frames_apart(one: [u8], other: [u8]) {
  require chunks_of(one) == chunks_of(other)
  claim one == other

  prove every at in 0..one.size {
    chunks_of(one)[2 * at] == chunks_of(other)[2 * at]
      and chunks_of(one)[2 * at + 1] == chunks_of(other)[2 * at + 1]
      and one[at] == other[at]
  }
}

pub proof fn has_one_frame(message: [u8], frame: [u8]) {
  require is_frame_of(frame, message)
  claim frame == sealed(message)
}
