// A spinal code: a message becomes an endless supply of signal levels, and takes only as many of
// them as the noise requires.

pub module

import ./src/chain
import ./src/frame
import ./src/schedule { Schedule }

// A signal level. Those that are sent run from -128 to 127, and the rest of the range leaves room
// for noise in those that are heard.
pub type Level = i16

// A level's place in a message's stream, counting from 0. After 2^64 levels it wraps around.
pub type Position = schedule.Position

// Makes the levels of one message. It never changes, so it can answer requests in any order.
pub type Sender { spine: List<chain.State>, schedule: Schedule } where spine.size == schedule.steps

pub fn Sender.new(message: [u8]) -> Sender {
  spine = chain.spine(frame.to_chunks(frame.seal(message)))
  Sender { schedule: Schedule(spine.size), spine }
}

// Returns the level at any position.
pub fn Sender.level(self, position: Position) -> Level {
  claim -128 <= result <= 127
  claim never panics
  claim never allocates
  claim terminates

  slot = @schedule.slot(position)
  Level(chain.level(@spine[slot.step], chain.pass_key(slot.pass)))
}

// Returns `count` levels, starting with the one at position `from`.
pub fn Sender.levels(self, from: Position, count: Size) -> List<Level> {
  claim result.size == count
  claim every offset, level in result { level == @level(from +% u64(offset)) }

  List.filled_by(count, offset => @level(from +% u64(offset)))
}
