// A spinal code: a message becomes an endless supply of signal levels, and takes only as many of
// them as the noise requires.

pub module

import ./src/beam { Sample }
import ./src/chain
import ./src/cheapest { Cost }
import ./src/frame
import ./src/schedule { Schedule }
import ./src/search

// A signal level. Those that are sent run from -128 to 127, and the rest of the range leaves room
// for noise in those that are heard.
pub type Level = i16

// A level's place in a message's stream, counting from 0. After 2^64 levels it wraps around.
pub type Position = schedule.Position

// Makes the levels of one message. It never changes, so it can answer requests in any order.
pub type Sender { spine: List<chain.State>, schedule: Schedule } where spine.size == schedule.steps

pub fn Sender.new(message: [u8]) -> Sender {
  spine = chain.spine(frame.to_chunks(frame.seal(message)))
  Sender { schedule: Schedule(spine.size), spine }
}

// Returns the level at any position.
pub fn Sender.level(self, position: Position) -> Level {
  claim -128 <= result <= 127
  claim never panics
  claim never allocates
  claim terminates

  slot = @schedule.slot(position)
  Level(chain.level(@spine[slot.step], chain.pass_key(slot.pass)))
}

// Returns `count` levels, starting with the one at position `from`.
pub fn Sender.levels(self, from: Position, count: Size) -> List<Level> {
  claim result.size == count
  claim every offset, level in result { level == @level(from +% u64(offset)) }

  List.filled_by(count, offset => @level(from +% u64(offset)))
}

// The most guesses that a decoder may hold. With more it needs fewer levels, and more time.
pub type GuessLimit = beam.Limit

// The levels that a receiver would like next.
pub data Request { from: Position, count: Size }

pub type Outcome = delivered(List<u8>) | needs_more(Request)

// Gathers the levels of one message, and decodes them.
pub type Receiver {
  limit: GuessLimit,
  schedule: Schedule,
  // The samples of each step of the chain.
  heard: List<List<Sample>>,
  // The most that those samples could make a guess cost.
  cost_ceiling: Cost = 0,
  // The position after the furthest level that has arrived.
  next: Position = 0,
  pub readonly levels_heard: Size = 0,
} where heard.size == schedule.steps and heard.size % 2 == 0
  claim @cost_ceiling == beam.ceiling_of_steps(@heard)
  claim @levels_heard == @heard.sum(samples => samples.size)
  claim @levels_heard * (1 << 14) <= @cost_ceiling

// Makes a receiver for a message of this many bytes. Decoding takes about 8 bytes of memory for
// each guess and each byte of the message, so check a size that came from outside.
pub fn Receiver.new(message_size: Size, limit: GuessLimit = 256) -> Receiver {
  steps = frame.chunk_count(message_size)
  Receiver { limit, schedule: Schedule(steps), heard: List.filled(steps, List<Sample>()) }
}

// Takes in a burst of levels, the first of which was sent at position `from`. They have to be on
// the sender's scale. Bursts may be lost, out of order or sent again.
//
// If a cost could no longer fit in 62 bits, the receiver forgets what it has heard and starts
// afresh. That takes over 4 billion levels, even if all are as loud as can be.
pub fn Receiver.receive(edit self, from: Position, levels: [Level]) {
  claim never panics
  claim terminates

  for offset, level in levels { @hear(from +% u64(offset), level) }
}

inline fn Receiver.hear(edit self, position: Position, level: Level) {
  if Cost.of(@cost_ceiling + beam.worst_cost(level)) is none { @forget() }

  slot = @schedule.slot(position)
  @heard[slot.step].push(Sample { key: chain.pass_key(slot.pass), level })
  @cost_ceiling += beam.worst_cost(level)
  @levels_heard += 1
  if not schedule.is_before(position, @next) { @next = position +% 1 }
}

fn Receiver.forget(edit self) {
  @heard = List.filled(@heard.size, List<Sample>())
  @cost_ceiling = 0
  @levels_heard = 0
}

// Returns the message if a guess passes its checksum, and otherwise asks for more levels. Each
// call starts afresh from all that has been heard.
pub fn Receiver.decode(self) -> Outcome {
  claim if result is :delivered(message) {
    @find_frame() is some(found) and frame.is_frame_of(found, message)
  } else {
    @find_frame() is none
  }

  claim if result is :needs_more(request) { request.count >= 1 }
  claim never panics
  claim terminates

  found = @find_frame() else return :needs_more(@request())
  :delivered(found[..found.size - frame.checksum_size])
}

fn Receiver.find_frame(self) -> List<u8>? {
  if @levels_heard < @fewest_levels() { none } else { search.find_frame(@heard, @limit) }
}

// A level carries at most a byte, so fewer than this can't determine a frame.
fn Receiver.fewest_levels(self) -> Size { @heard.size / 2 }

// Requests grow with what has been heard, so that a weak signal doesn't take thousands of attempts.
fn Receiver.request(self) -> Request {
  Request { from: @next, count: max(@fewest_levels() - @levels_heard, @levels_heard.ceil_div(16)) }
}
