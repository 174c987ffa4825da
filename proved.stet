// The package's laws: the promises that compare several calls, or follow a level further than one
// call does. Read each one's `require` and `claim` lines. What comes after those is its proof.
part of spinal

// Sending.

internal proof fn sending_more_keeps_what_was_sent(
  sender: Sender,
  from: Position,
  few: Size,
  many: Size,
) {
  require few <= many
  claim sender.levels(from, many)[..few] == sender.levels(from, few)
}

// A whole pass visits every step. The last one before the positions wrap around may be cut short.
internal proof fn pass_visits_every_step(order: Schedule, first: Position) {
  require first % order.steps == 0, first + order.steps <= 1 << 64
  claim every step in 0..order.steps {
    any offset in 0..order.steps { order.slot(u64(first + offset)).step == step }
  }

  steps = order.steps
  visited = range_list(0, steps).map(offset => order.slot(u64(first + offset)).step)

  prove every later in 0..steps {
    every earlier in 0..later { visited[earlier] != visited[later] }
  } by {
    schedule.pass_repeats_no_step(order, u64(first + earlier), u64(first + later))
  }

  pigeonhole_in_range(visited, step => step, 0, steps)
}

// Costs and sparks.

// A guess costs the sum of what each level adds, with the figure that it came with.
internal proof fn cost_is_sum_of_arrivals(receiver: Receiver, guess: List<Chunk>) {
  require guess.size <= receiver.steps()
  decreases guess.size
  claim receiver.cost_of(guess)
    == receiver.arrivals().sum(arrival => added_by(arrival, guess, receiver.ledger.schedule))

  if guess.size > 0 {
    cost_is_sum_of_arrivals(receiver, guess[..guess.size - 1])
    last_step_adds(receiver.arrivals(), guess, receiver.ledger.schedule)
  }
}

internal proof fn order_changes_no_cost(one: Receiver, other: Receiver, guess: List<Chunk>) {
  require guess.size <= one.steps(), one.steps() == other.steps()
  require is_permutation(one.arrivals(), other.arrivals())
  claim one.cost_of(guess) == other.cost_of(guess)

  cost_is_sum_of_arrivals(one, guess)
  cost_is_sum_of_arrivals(other, guess)  // The two sums have the same terms.
}

// However loud a level is, its harm is bounded if it has a figure.
internal proof fn a_figure_bounds_the_harm(
  before: Receiver,
  after: Receiver,
  level: Arrival,
  guess: List<Chunk>,
) {
  require after.arrivals() == before.arrivals() + [level], level.noise != trust.no_figure
  require guess.size <= before.steps(), before.steps() == after.steps()

  claim 0 <= after.cost_of(guess) - before.cost_of(guess) <= 36 * (1 << 24)

  cost_is_sum_of_arrivals(before, guess)  // The two sums differ by one term.
  cost_is_sum_of_arrivals(after, guess)
}

// A spark adds the same to any two rivals.
internal proof fn a_spark_favors_no_guess(
  before: Receiver,
  after: Receiver,
  spark: Arrival,
  guess: List<Chunk>,
  rival: List<Chunk>,
) {
  require after.arrivals() == before.arrivals() + [spark], spark.noise != trust.no_figure
  require spark.level >= 127 + 6 * spark.noise or spark.level <= -128 - 6 * spark.noise
  require guess.size == rival.size, guess.size <= before.steps()
  require before.steps() == after.steps()

  claim after.cost_of(guess) - before.cost_of(guess) == after.cost_of(rival) - before.cost_of(rival)

  cost_is_sum_of_arrivals(before, guess)
  cost_is_sum_of_arrivals(after, guess)
  cost_is_sum_of_arrivals(before, rival)
  cost_is_sum_of_arrivals(after, rival)
}

// No message is made up from sparks, which say nothing about what was sent. Only a mix gets a
// second try, where no level is a spark.
internal proof fn sparks_deliver_nothing(receiver: Receiver) {
  claim if receiver.decode() is :delivered(message) {
    non_sparks(receiver.arrivals()) >= message.size + 4
      or (is_mix(receiver.arrivals()) and receiver.levels_heard >= message.size + 4)
  }
}

spec fn Receiver.steps(self) -> Int { @ledger.heard.size }

spec fn Receiver.cost_of(self, guess: [Chunk]) -> Int { plain.cost(guess, @ledger.heard) }

// A level adds nothing to a guess that hasn't yet reached its step.
spec fn added_by(arrival: Arrival, guess: [Chunk], order: Schedule) -> Int {
  slot = order.slot(arrival.position)
  if slot.step >= guess.size { return 0 }
  sent = chain.level(chain.state_after(guess[..slot.step + 1]), chain.pass_key(slot.pass))
  trust.cost(arrival.level - sent, arrival.noise)
}

// Windows and second tries, beside a receiver that has no window.

// Once the levels in the window are enough, nothing that came before them holds the message back or
// changes it.
internal proof fn the_past_is_left_behind(receiver: Receiver, fresh: Receiver, earlier: [Arrival]) {
  require is_like_but_for_window(fresh, receiver), receiver.arrivals() == earlier + fresh.arrivals()
  require receiver.window is some(size) and fresh.levels_heard == min(size, receiver.levels_heard)

  claim if fresh.decode() is :delivered(message) {
    receiver.decode() is :delivered(bytes) and bytes == message
  }

  tried = receiver.attempt().window
  if fresh.decode() is :delivered(message) {
    if receiver.decode() is :delivered(bytes) { only_one_is_best(tried, message, bytes) }
  }
}

// However small a window is, a message comes no later than it would without one. It's the same
// message, unless the window has its own.
internal proof fn a_window_holds_nothing_back(receiver: Receiver, without: Receiver) {
  require is_like_but_for_window(without, receiver), without.arrivals() == receiver.arrivals()

  claim if without.decode() is :delivered(message) {
    receiver.decode() is :delivered(bytes) and (bytes == message or receiver.window_has(bytes))
  }

  tried = receiver.attempt().all
  if without.decode() is :delivered(message) {
    if receiver.decode() is :delivered(bytes) and not receiver.window_has(bytes) {
      only_one_is_best(tried, message, bytes)
    }
  }
}

// Giving figures for only some levels never costs a message. That goes for the levels in a window,
// and for all that were heard.
internal proof fn a_mix_holds_nothing_back(
  receiver: Receiver,
  without: Receiver,
  levels: [Arrival],
) {
  require levels == receiver.in_window() or levels == receiver.arrivals()
  require is_mix(levels)
  require is_like_but_for_window(without, receiver), without.arrivals() == without_figures(levels)

  claim if without.decode() is :delivered(_) { receiver.decode() is :delivered(_) }
}

// Whether the levels in the window deliver this message by themselves.
spec fn Receiver.window_has(self, message: [u8]) -> Bool { @attempt().window.picks(message) }

spec fn is_like_but_for_window(without: Receiver, receiver: Receiver) -> Bool {
  without.window is none
    and without.limit == receiver.limit
    and without.message_size() == receiver.message_size()
}

// Delivery. A receiver that never delivered, or that read a level differently from how it was sent,
// would break these. Only a message that the levels in a window deliver by themselves can come
// first, and with no window there's no such message.

// Noise or no noise, and whatever the limit, a message is delivered if each start of its frame is
// cheaper than every other guess of that length.
pub proof fn nearest_is_delivered(receiver: Receiver, message: List<u8>) {
  spec chunks = frame.chunks_for(message)

  require message.size == receiver.message_size(),
    non_sparks(receiver.arrivals()) >= message.size + 4
  require every steps in 0..=chunks.size { is_nearest(chunks[..steps], receiver.ledger.heard) }

  claim receiver.decode() is :delivered(bytes) and (bytes == message or receiver.window_has(bytes))

  nearest_is_kept(chunks, receiver.ledger.heard, receiver.limit, chunks.size)
  prove receiver.attempt().all.first.heard == receiver.ledger.heard
  prove receiver.attempt().all.first.can_deliver(message)
  if receiver.decode() is :delivered(bytes) and not receiver.window_has(bytes) {
    prove frame.chunks_for(bytes) == chunks
    frame.chunks_tell_frames_apart(frame.sealed(bytes), frame.sealed(message))
  }
}

// With no noise, a message is delivered once each of its chunks is pinned down by some level,
// whatever else was lost, late or repeated.
pub proof fn clean_signal_is_delivered(receiver: Receiver, message: List<u8>, sender: Sender) {
  spec chunks = frame.chunks_for(message)

  require Sender(message) returns _, identical(Sender(message), sender)
  require message.size == receiver.message_size(), receiver.levels_heard >= message.size + 4
  require every arrival in receiver.arrivals() { arrival.level == sender.level(arrival.position) }
  require every step in 0..chunks.size { receiver.pins_down(chunks, step) }

  claim receiver.decode() is :delivered(bytes) and (bytes == message or receiver.window_has(bytes))

  prove every step in 0..chunks.size { only_fit(chunks, receiver.ledger.heard, step) } by {
    state = chain.state_after(chunks[..step + 1])
    prove every arrival in receiver.arrivals() {
      not arrivals.differs(arrival, step, state, receiver.ledger.schedule)
    }

    arrivals.no_distance_unless_one_differs(
      receiver.arrivals(),
      step,
      state,
      receiver.ledger.schedule,
    )
  }

  prove every steps in 0..=chunks.size { is_nearest(chunks[..steps], receiver.ledger.heard) } by {
    only_fit_is_nearest(chunks, receiver.ledger.heard, steps)
  }

  nearest_is_delivered(receiver, message)
}

// Whether each of the 15 wrong chunks at this step would have changed some level that was heard.
spec fn Receiver.pins_down(self, chunks: [Chunk], step: Int) -> Bool {
  require 0 <= step < chunks.size

  every chunk in 0..16 {
    wrong = chain.state_after(chunks[..step] + [Chunk(chunk)])
    chunk == chunks[step]
      or any arrival in @arrivals() { arrivals.differs(arrival, step, wrong, @ledger.schedule) }
  }
}

spec fn is_nearest(guess: [Chunk], heard: [List<Sample>]) -> Bool {
  every other: List<Chunk> {
    if other.size == guess.size and other != guess {
      plain.cost(guess, heard) < plain.cost(other, heard)
    }
  }
}
