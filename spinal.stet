// A spinal code: a message becomes an endless supply of signal levels, and takes only as many of
// them as the noise requires.

pub module

part proved, src/proofs/spinal

import ./src/arrivals {
  Arrival, arrivals_of, costs_fit, differs, filed, filed_ceiling, filed_once, filed_without_figures,
  follows_furthest, is_mix, non_sparks, one_more, part_fits, samples_of, without_figures,
}
import ./src/beam { Beam, Sample }
import ./src/chain
import ./src/frame { Chunk }
import ./src/plain
import ./src/schedule { Schedule }
import ./src/search
import ./src/totals { Totals }
import ./src/trust

// A signal level. Those that are sent run from -128 to 127, and the rest of the range leaves room
// for noise in those that are heard.
pub type Level = i16

// A level's place in a message's stream, counting from 0. After 2^64 levels it wraps around.
pub type Position = schedule.Position

// The root mean square of a burst's noise, on the sender's scale: 4 at 25 dB, 13 at 15 dB and 416
// at -15 dB. It has to cover any offset or interference too. A figure of 0 counts as 1, and any
// over 4,096 counts as 4,096.
pub type NoiseFigure = trust.Figure

// Makes the levels of one message. It never changes, so it can answer requests in any order.
pub type Sender { spine: List<chain.State>, schedule: Schedule } where spine.size == schedule.steps

pub fn Sender.new(message: [u8]) -> Sender {
  spec chunks = frame.chunks_for(message)
  claim result.schedule == Schedule(2 * (message.size + 4))
  claim every step, state in result.spine { state == chain.state_after(chunks[..step + 1]) }

  spine = chain.spine(frame.to_chunks(frame.seal(message)))
  Sender { schedule: Schedule(spine.size), spine }
}

// Returns the level at any position.
pub fn Sender.level(self, position: Position) -> Level {
  claim -128 <= result <= 127
  claim never panics
  claim never allocates
  claim terminates

  slot = @schedule.slot(position)
  Level(chain.level(@spine[slot.step], chain.pass_key(slot.pass)))
}

// Returns `count` levels, starting with the one at position `from`.
pub fn Sender.levels(self, from: Position, count: Size) -> List<Level> {
  claim result.size == count
  claim every offset, level in result { level == @level(from +% u64(offset)) }

  List.filled_by(count, offset => @level(from +% u64(offset)))
}

// The most guesses that a decoder may hold. With more it needs fewer levels and more time, and a
// wrong guess is likelier to pass the checksum.
pub type GuessLimit = beam.Limit

// How many of the newest levels a receiver tries by themselves, to leave a bad start behind.
pub type WindowSize = Int where it >= 1

// The levels that a receiver would like next.
pub data Request { from: Position, count: Size }

pub type Outcome = delivered(List<u8>) | needs_more(Request)

// Gathers the levels of one message, and decodes them.
pub type Receiver {
  limit: GuessLimit,
  usual_figure: NoiseFigure?,
  window: WindowSize? = none,
  schedule: Schedule,
  // All that has been heard, in order. This is only for claims, and takes no memory.
  arrivals: ProofOnly<List<Arrival>> = proof_only([]),
  // The samples of each step of the chain.
  heard: List<List<Sample>>,
  totals: Totals = Totals {},
  // The levels in the window, oldest first. They're in `heard` too.
  newest: Deque<Arrival> = Deque(),
  // The position after the furthest level that has arrived.
  next: Position = 0,
  pub readonly levels_heard: Size = 0,
} where heard.size == schedule.steps and heard.size % 2 == 0
  claim @schedule == Schedule(@heard.size)
  claim every step, samples in @heard { samples == samples_of(step, @arrivals, @schedule) }
  claim @newest.items() == @in_window()
  claim @levels_heard == @arrivals.size
  claim follows_furthest(@next, @arrivals)
  claim @totals.are_of(@arrivals) and costs_fit(@arrivals)

// Makes a receiver for a message of this many bytes. Decoding takes about `8 * limit + 200` bytes
// of memory for each of those, and 300 for each guess, so check a size that came from outside.
//
// `usual_figure` stands for the noise of any burst that has no figure of its own.
//
// With a `window`, a message is delivered as soon as that many of the newest levels are enough,
// whatever came before them. Choose about one and a half times the levels that a message takes,
// as measured with your link's own loss.
pub fn Receiver.new(
  message_size: Size,
  limit: GuessLimit = 256,
  usual_figure: NoiseFigure? = none,
  window: WindowSize? = none,
) -> Receiver {
  claim result.message_size() == message_size and result.limit == limit
  claim result.usual_figure == usual_figure and result.window == window
  claim result.arrivals.is_empty()

  steps = frame.chunk_count(message_size)
  Receiver {
    limit,
    usual_figure,
    window,
    schedule: Schedule(steps),
    heard: List.filled(steps, List<Sample>()),
  }
}

// Takes in a burst of levels, the first of which was sent at position `from`. They have to be on
// the sender's scale. Bursts may be lost, out of order or sent again.
//
// The higher a burst's `figure`, the less its levels count, and a gap of over six figures counts
// as six. A figure is taken on trust, so one that's far too small can stop a message. Levels that
// have none, their own or the usual one, are trusted least, and count however loud they are. One
// that's at least six figures outside the sender's range is a spark, and doesn't count toward the
// levels that `decode` needs before it tries.
//
// If a cost could no longer fit in 62 bits, the receiver forgets what it has heard and starts
// afresh. That takes over 4 billion levels, even if all are as loud as can be.
pub fn Receiver.receive(edit self, from: Position, levels: [Level], figure: NoiseFigure? = none) {
  spec burst = arrivals_of(from, levels, figure else old @usual_figure)
  spec all = old @arrivals + burst
  claim if all.size <= 4_000_000_000 or costs_fit(all) { @arrivals == all }
  claim @arrivals.size <= all.size and @arrivals == all[all.size - @arrivals.size..]
  claim @message_size() == (old self).message_size() and @limit == old @limit
  claim @usual_figure == old @usual_figure and @window == old @window
  claim never panics
  claim terminates

  noise = trust.noise_of(figure else @usual_figure)
  for offset, level in levels {
    spec so_far = old @arrivals + burst[..offset]

    invariant if costs_fit(so_far) { @arrivals == so_far }

    // Even after starting afresh, what's kept is the newest, which the window relies on.
    invariant @arrivals.size <= so_far.size and @arrivals == so_far[so_far.size - @arrivals.size..]

    spec next = Arrival { position: from +% u64(offset), level, noise }
    prove old @arrivals + burst[..offset + 1] == so_far + [next]
    proof part_fits(so_far + [next], 0, so_far.size)
    prove (so_far + [next])[0..][..so_far.size] == so_far
    proof one_more(@arrivals, next)
    arrival = Arrival { position: from +% u64(offset), level, noise }
    if not @totals.has_room_for(level, noise) { @forget() }
    prove costs_fit(@arrivals + [next])
    @hear(arrival)
  }
}

inline fn Receiver.hear(edit self, arrival: Arrival) {
  proved require costs_fit(@arrivals + [arrival])
  claim @arrivals == old @arrivals + [arrival]
  claim @heard.size == old @heard.size and @limit == old @limit
  claim @usual_figure == old @usual_figure and @window == old @window
  claim never panics

  Arrival { position, level, noise } = arrival
  slot = @schedule.slot(position)
  @heard[slot.step].push(Sample { key: chain.pass_key(slot.pass), level, noise })
  proof one_more(@arrivals, arrival)
  proof filed_once(@arrivals, arrival, @schedule)
  @arrivals = proof_only(@arrivals + [arrival])
  @totals.add(level, noise)
  if @levels_heard == 0 or not schedule.is_before(position, @next) { @next = position +% 1 }
  @levels_heard = @totals.levels
  if @window is some(size) {
    if @newest.size == size { @newest.pop_front() }
    @newest.push_back(arrival)
  }
}

fn Receiver.forget(edit self) {
  claim @arrivals.is_empty() and @heard.size == old @heard.size and @limit == old @limit
  claim @usual_figure == old @usual_figure and @window == old @window

  @heard = List.filled(@heard.size, List<Sample>())
  @arrivals = proof_only([])
  @totals = Totals {}
  @newest.clear()
  @levels_heard = 0
}

// Returns the message if a guess passes its checksum, and otherwise asks for more levels. Each
// call starts afresh. It tries the levels in the window, if there is one, and then all that has
// been heard, so that a window that's too small for the signal can't stop a message. If only some
// of either have a figure, and they deliver nothing, they're tried again as though none had one.
pub fn Receiver.decode(self) -> Outcome {
  claim if result is :delivered(message) {
    (@run_tries_in_window() else @run_tries()) is some(found) and frame.is_frame_of(found, message)
  } else {
    @run_tries_in_window() is none and @run_tries() is none
  }

  // What's delivered is one of the final guesses, and the best of those that pass. It's from the
  // window if that has any, and otherwise from all that has been heard.
  spec recent = @tries_on(@in_window())
  spec whole = @tries_on(@arrivals)
  claim if result is :delivered(message) {
    recent.can_deliver(message) or whole.can_deliver(message)
  }

  claim every other: List<u8> {
    if recent.can_deliver(other) {
      result is :delivered(message) and recent.prefers(message, other)
    }
  }

  claim every other: List<u8> {
    if whole.can_deliver(other) {
      result is :delivered(message)
        and (recent.can_deliver(message) or whole.prefers(message, other))
    }
  }

  // No message is made up from sparks, which say nothing about what was sent. Only a mix gets a
  // second try, where no level is a spark.
  claim if result is :delivered(message) {
    non_sparks(@arrivals) >= message.size + 4
      or (is_mix(@arrivals) and @levels_heard >= message.size + 4)
  }

  // Whatever it does to get there, it only ever has one beam at a time, with the caller's limit. A
  // beam ends with the search that made it, and a search is only counted once it has ended.
  claim before Beam.new(limit) { limit == @limit }
  claim before Beam.new(_) { Beam.new.calls.size <= search.find_frame.calls.size }
  spec tries = if is_mix(@arrivals) { 2 } else { 1 }
  claim Beam.new.calls.size <= if @window is none { tries } else { 2 * tries }

  claim if result is :needs_more(request) { request.count >= 1 }
  claim if result is :needs_more(request) { follows_furthest(request.from, @arrivals) }
  claim never panics
  claim terminates

  prove if @window is some(size) and @levels_heard <= size { @in_window() == @arrivals }
  found = @run_tries_in_window() else @run_tries() else return :needs_more(@request())
  proof frame.has_one_frame(found[..found.size - 4], found)
  :delivered(found[..found.size - frame.checksum_size])
}

fn Receiver.run_tries(self) -> List<u8>? { @first_try() else @second_try() }

// Sparks leave guesses tied, and the winner of a tie can happen to pass the checksum.
fn Receiver.first_try(self) -> List<u8>? {
  claim @tries_on(@arrivals).first.gives(result)
  claim never panics
  claim terminates

  prove filed(@arrivals, @schedule) == @heard
  if @totals.levels - @totals.sparks < @fewest_levels() { return none }
  proof filed_ceiling(@arrivals, @schedule)
  search.find_frame(@heard, @limit)
}

// A few levels that have figures can outweigh any number that have none, so a mix is tried again
// as though none had a figure. Then none is a spark, and they all count.
fn Receiver.second_try(self) -> List<u8>? {
  claim @tries_on(@arrivals).second.gives(result)
  claim never panics
  claim terminates

  if not @totals.is_mix() or @levels_heard < @fewest_levels() { return none }
  samples_without =
    @heard.map(samples => samples.map(sample => Sample { ..sample, noise: trust.no_figure }))
  prove every step, samples in samples_without {
    samples == samples_of(step, without_figures(@arrivals), @schedule)
  } by {
    filed_without_figures(@arrivals, step, @schedule)
  }

  prove samples_without == filed(without_figures(@arrivals), @schedule)
  proof filed_ceiling(without_figures(@arrivals), @schedule)
  search.find_frame(samples_without, @limit)
}

// Until a level has left the window, this would only repeat the search of all that has been heard.
fn Receiver.run_tries_in_window(self) -> List<u8>? {
  if @window is some(size) and @levels_heard > size { @window_alone().run_tries() } else { none }
}

// Returns a receiver like this one, that has no window and has heard just the levels in this one's.
fn Receiver.window_alone(self) -> Receiver {
  claim result.arrivals == @in_window()
  claim result.heard.size == @heard.size and result.limit == @limit
  claim result.tries_on(result.arrivals) == @tries_on(@in_window())
  claim never panics
  claim terminates

  var alone = Receiver {
    limit: @limit,
    usual_figure: @usual_figure,
    schedule: @schedule,
    heard: List.filled(@heard.size, List<Sample>()),
  }

  for at, arrival in @newest {
    invariant alone.arrivals == @in_window()[..at]

    proof part_fits(@arrivals, @arrivals.size - @newest.size, at + 1)
    prove alone.arrivals + [arrival] == @arrivals[@arrivals.size - @newest.size..][..at + 1]
    alone.hear(arrival)
  }

  alone
}

// A level carries at most a byte, so fewer than this can't determine a frame.
fn Receiver.fewest_levels(self) -> Size { @heard.size / 2 }

// Requests grow with what has been heard, so that a weak signal doesn't take thousands of attempts.
fn Receiver.request(self) -> Request {
  Request { from: @next, count: max(@fewest_levels() - @levels_heard, @levels_heard.ceil_div(16)) }
}

// The rest is only for claims.

spec fn Receiver.message_size(self) -> Int { @heard.size / 2 - frame.checksum_size }

// The newest levels, as many as the window holds. With no window, there are none.
spec fn Receiver.in_window(self) -> List<Arrival> {
  @arrivals[max(@arrivals.size - (@window else 0), 0)..]
}

// Whether the levels in the window could deliver this message by themselves.
spec fn Receiver.window_has(self, message: [u8]) -> Bool {
  @tries_on(@in_window()).can_deliver(message)
}

// All that one try goes by. `levels` leaves out sparks, and `heard` has the samples of each step.
spec data Try { levels: Int, heard: List<List<Sample>>, limit: Int }

spec fn Receiver.try_on(self, levels: [Arrival]) -> Try {
  Try { levels: non_sparks(levels), heard: filed(levels, @schedule), limit: @limit }
}

// Whether there are enough levels to try, and this message, with its checksum, is among the guesses
// that are kept to the end.
spec fn Try.can_deliver(self, message: [u8]) -> Bool {
  message.size == @heard.size / 2 - frame.checksum_size
    and @levels >= message.size + 4
    and plain.kept(@heard, @limit, @heard.size).has(frame.chunks_for(message))
}

// Whether this message can be delivered, and the other one doesn't beat it.
spec fn Try.prefers(self, message: [u8], other: [u8]) -> Bool {
  @can_deliver(message)
    and not plain.beats(frame.chunks_for(other), frame.chunks_for(message), @heard)
}

// Whether this is the frame of the best message that can be delivered, or none if none can.
spec fn Try.gives(self, found: List<u8>?) -> Bool {
  (if found is some(bytes) {
    frame.passes(bytes) and @can_deliver(bytes[..bytes.size - 4])
  })
    and every other: List<u8> {
      if @can_deliver(other) {
        found is some(bytes) and @prefers(bytes[..bytes.size - 4], other)
      }
    }
}

// The two tries that some levels get. Unless they're a mix, the second has nothing to go by.
spec data Tries { first: Try, second: Try }

spec fn Receiver.tries_on(self, levels: [Arrival]) -> Tries {
  Tries {
    first: @try_on(levels),
    second: @try_on(if is_mix(levels) { without_figures(levels) } else { [] }),
  }
}

spec fn Tries.can_deliver(self, message: [u8]) -> Bool {
  @first.can_deliver(message) or @second.can_deliver(message)
}

// Any message from the first try comes before all those from the second.
spec fn Tries.prefers(self, message: [u8], other: [u8]) -> Bool {
  if @first.can_deliver(other) { return @first.prefers(message, other) }
  @first.can_deliver(message) or @second.prefers(message, other)
}
