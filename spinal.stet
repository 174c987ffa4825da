// A spinal code: a message becomes an endless supply of signal levels, and takes only as many of
// them as the noise requires.

pub module

part proved, src/proofs/spinal

import ./src/arrivals {
  Arrival, arrivals_of, follows_furthest, is_mix, keeps_newest, non_sparks, without_figures,
}
import ./src/beam { Beam, Sample }
import ./src/chain
import ./src/frame { Chunk }
import ./src/ledger { Ledger }
import ./src/plain
import ./src/schedule { Schedule }
import ./src/search
import ./src/tries
import ./src/trust

// A signal level. Those that are sent run from -128 to 127, and the rest of the range leaves room
// for noise in those that are heard.
pub type Level = i16

// A level's place in a message's stream, counting from 0. After 2^64 levels it wraps around.
pub type Position = schedule.Position

// The root mean square of a burst's noise, on the sender's scale: 4 at 25 dB, 13 at 15 dB and 416
// at -15 dB. It has to cover any offset or interference too. A figure of 0 counts as 1, and any
// over 4,096 counts as 4,096.
pub type NoiseFigure = trust.Figure

// Makes the levels of one message. It never changes, so it can answer requests in any order.
pub type Sender { spine: List<chain.State>, schedule: Schedule } where spine.size == schedule.steps

pub fn Sender.new(message: [u8]) -> Sender {
  spec chunks = frame.chunks_for(message)
  claim result.schedule == Schedule(2 * (message.size + 4))
  claim every step, state in result.spine { state == chain.state_after(chunks[..step + 1]) }

  spine = chain.spine(frame.to_chunks(frame.seal(message)))
  Sender { schedule: Schedule(spine.size), spine }
}

// Returns the level at any position.
pub fn Sender.level(self, position: Position) -> Level {
  claim -128 <= result <= 127
  claim never panics
  claim never allocates
  claim terminates

  slot = @schedule.slot(position)
  Level(chain.level(@spine[slot.step], chain.pass_key(slot.pass)))
}

// Returns `count` levels, starting with the one at position `from`.
pub fn Sender.levels(self, from: Position, count: Size) -> List<Level> {
  claim result.size == count
  claim every offset, level in result { level == @level(from +% u64(offset)) }

  List.filled_by(count, offset => @level(from +% u64(offset)))
}

// The most guesses that a decoder may hold. With more it needs fewer levels and more time, and a
// wrong guess is likelier to pass the checksum.
pub type GuessLimit = beam.Limit

// How many of the newest levels a receiver tries by themselves, to leave a bad start behind.
pub type WindowSize = Int where it >= 1

// The levels that a receiver would like next.
pub data Request { from: Position, count: Size }

pub type Outcome = delivered(List<u8>) | needs_more(Request)

// Gathers the levels of one message, and decodes them.
pub type Receiver {
  limit: GuessLimit,
  usual_figure: NoiseFigure?,
  window: WindowSize? = none,
  // All that has been heard.
  ledger: Ledger,
  // The levels in the window, oldest first. They're in the ledger too.
  newest: Deque<Arrival> = Deque(),
  // The position after the furthest level that has arrived.
  next: Position = 0,
  pub readonly levels_heard: Size = 0,
}
  claim @message_size() >= 0 and @ledger.schedule == Schedule(@ledger.heard.size)
  claim @newest.items() == @in_window()
  claim follows_furthest(@next, @arrivals())
  claim @levels_heard == @arrivals().size

// Makes a receiver for a message of this many bytes. Decoding takes about `8 * limit + 200` bytes
// of memory for each of those, and 300 for each guess, so check a size that came from outside.
//
// `usual_figure` stands for the noise of any burst that has no figure of its own.
//
// With a `window`, a message is delivered as soon as that many of the newest levels are enough,
// whatever came before them. Choose about one and a half times the levels that a message takes,
// as measured with your link's own loss.
pub fn Receiver.new(
  message_size: Size,
  limit: GuessLimit = 256,
  usual_figure: NoiseFigure? = none,
  window: WindowSize? = none,
) -> Receiver {
  claim result.message_size() == message_size and result.limit == limit
  claim result.usual_figure == usual_figure and result.window == window
  claim result.arrivals().is_empty()

  order = Schedule(frame.chunk_count(message_size))
  Receiver { limit, usual_figure, window, ledger: Ledger(order) }
}

// Takes in a burst of levels, the first of which was sent at position `from`. They have to be on
// the sender's scale. Bursts may be lost, out of order or sent again.
//
// The higher a burst's `figure`, the less its levels count, and a gap of over six figures counts
// as six. A figure is taken on trust, so one that's far too small can stop a message. Levels that
// have none, their own or the usual one, are trusted least, and count however loud they are.
//
// A spark is a level that has a figure, and is at least six figures outside the sender's range. It
// doesn't count toward the levels that a try needs.
//
// If a cost could no longer fit in 62 bits, the receiver forgets what it has heard and starts
// afresh. That takes over 4 billion levels, even if all are as loud as can be.
pub fn Receiver.receive(edit self, from: Position, levels: [Level], figure: NoiseFigure? = none) {
  spec burst = arrivals_of(from, levels, figure else old @usual_figure)
  claim keeps_newest(@arrivals(), (old self).arrivals() + burst)
  claim @has_settings_of(old self)
  claim never panics
  claim terminates

  noise = trust.noise_of(figure else @usual_figure)
  for offset, level in levels {
    spec so_far = (old self).arrivals() + burst[..offset]

    // Even after starting afresh, what's kept is the newest, which the window relies on.
    invariant keeps_newest(@arrivals(), so_far)

    proof arrivals.still_keeps_newest(@arrivals(), so_far, burst[offset])
    @hear(Arrival { position: from +% u64(offset), level, noise })
  }
}

inline fn Receiver.hear(edit self, arrival: Arrival) {
  claim @arrivals() == arrivals.after_hearing((old self).arrivals(), arrival)
  claim @has_settings_of(old self)
  claim never panics

  // Refusing the level instead would stop the message for good.
  if not @ledger.has_room_for(arrival) {
    self = Receiver(@message_size(), @limit, @usual_figure, @window)
  }

  if @ledger.totals.levels == 0 or not schedule.is_before(arrival.position, @next) {
    @next = arrival.position +% 1
  }

  @ledger.add(arrival)
  @levels_heard = @ledger.totals.levels
  if @window is some(size) {
    if @newest.size == size { @newest.pop_front() }
    @newest.push_back(arrival)
  }
}

// Returns the message if a guess passes its checksum, and otherwise asks for more levels. Each call
// is a new attempt. It tries the levels in the window, if there is one, and then all that has been
// heard, so that a window that's too small for the signal can't stop a message. If only some of
// either have a figure, and they deliver nothing, they're tried again as though none had one.
pub fn Receiver.decode(self) -> Outcome {
  // The checksum. A message only comes from a frame that was found, and that ends in its CRC-32C.
  claim if result is :delivered(message) {
    last search.find_frame returned some(found) and frame.is_frame_of(found, message)
  }

  // The choice. It's the best message of the earliest try that has any, as src/plain.stet defines.
  claim if result is :delivered(message) {
    @attempt().picks(message)
  } else {
    @attempt().finds_nothing()
  }

  // The limit. Each beam has the caller's, and is made after the last one's search has ended.
  claim before Beam.new(limit) { limit == @limit }
  claim before Beam.new(_) { Beam.new.calls.size <= search.find_frame.calls.size }
  spec searches = if is_mix(@arrivals()) { 2 } else { 1 }
  claim Beam.new.calls.size <= if @window is none { searches } else { 2 * searches }

  // The request. It's for at least one level, after the furthest that has arrived.
  claim if result is :needs_more(request) {
    request.count >= 1 and follows_furthest(request.from, @arrivals())
  }

  claim never panics
  claim terminates

  prove if @window is some(size) and @levels_heard <= size { @in_window() == @arrivals() }
  found = @try_window() else tries.run(@ledger, @limit) else return :needs_more(@request())
  proof frame.has_one_frame(found[..found.size - 4], found)
  :delivered(found[..found.size - frame.checksum_size])
}

// Until a level has left the window, this would only repeat the tries of all that has been heard.
fn Receiver.try_window(self) -> List<u8>? {
  size = try @window
  if @levels_heard > size { tries.run(@ledger.of_newest(@newest), @limit) } else { none }
}

// Requests grow with what has been heard, so that a weak signal doesn't take thousands of attempts.
fn Receiver.request(self) -> Request {
  count = max(@ledger.fewest_levels() - @levels_heard, @levels_heard.ceil_div(16))
  Request { from: @next, count }
}

fn Receiver.message_size(self) -> Int { @ledger.heard.size / 2 - frame.checksum_size }

// The rest is only for claims.

spec fn Receiver.has_settings_of(self, other: Receiver) -> Bool {
  @message_size() == other.message_size()
    and @limit == other.limit
    and @usual_figure == other.usual_figure
    and @window == other.window
}

spec fn Receiver.arrivals(self) -> List<Arrival> { @ledger.arrivals }

// The newest levels, as many as the window holds. With no window, there are none.
spec fn Receiver.in_window(self) -> List<Arrival> {
  @arrivals()[max(@arrivals().size - (@window else 0), 0)..]
}

spec fn Receiver.attempt(self) -> plain.Attempt {
  plain.attempt_on(@in_window(), @arrivals(), @ledger.schedule, @limit)
}
