// When a message is sure to be delivered. A receiver that never delivered, or that read a level
// differently from how it was sent, would break these.
//
// Only a message that the levels in a window deliver by themselves can come first. With no window,
// there's no such message.
part of spinal

// Noise or no noise, and whatever the limit, a message is delivered if each start of its frame is
// cheaper than every other guess of that length.
pub proof fn nearest_is_delivered(receiver: Receiver, message: List<u8>) {
  spec chunks = frame.chunks_for(message)

  require message.size == receiver.message_size(), non_sparks(receiver.arrivals) >= message.size + 4
  require every steps in 0..=chunks.size { is_nearest(chunks[..steps], receiver.heard) }

  claim receiver.decode() is :delivered(bytes) and (bytes == message or receiver.window_has(bytes))

  nearest_is_kept(chunks, receiver.heard, receiver.limit, chunks.size)
  prove receiver.try_on(receiver.arrivals).heard == receiver.heard
  prove receiver.try_on(receiver.arrivals).can_deliver(message)
  if receiver.decode() is :delivered(bytes) and not receiver.window_has(bytes) {
    prove frame.chunks_for(bytes) == chunks
    frame.chunks_tell_frames_apart(frame.sealed(bytes), frame.sealed(message))
  }
}

// With no noise, a message is delivered once each of its chunks is pinned down by some level,
// whatever else was lost, late or repeated.
pub proof fn clean_signal_is_delivered(receiver: Receiver, message: List<u8>, sender: Sender) {
  spec chunks = frame.chunks_for(message)

  require Sender(message) returns _, identical(Sender(message), sender)
  require message.size == receiver.message_size(), receiver.levels_heard >= message.size + 4
  require every arrival in receiver.arrivals { arrival.level == sender.level(arrival.position) }
  require every step in 0..chunks.size { receiver.pins_down(chunks, step) }

  claim receiver.decode() is :delivered(bytes) and (bytes == message or receiver.window_has(bytes))

  prove every step in 0..chunks.size { only_fit(chunks, receiver.heard, step) } by {
    state = chain.state_after(chunks[..step + 1])
    prove every arrival in receiver.arrivals {
      not differs(arrival, step, state, receiver.schedule)
    }

    arrivals.no_distance_unless_one_differs(receiver.arrivals, step, state, receiver.schedule)
    prove receiver.heard[step] == samples_of(step, receiver.arrivals, receiver.schedule)
  }

  prove every steps in 0..=chunks.size { is_nearest(chunks[..steps], receiver.heard) } by {
    only_fit_is_nearest(chunks, receiver.heard, steps)
  }

  nearest_is_delivered(receiver, message)
}

// Whether each of the 15 wrong chunks at this step would have changed some level that was heard.
spec fn Receiver.pins_down(self, chunks: [Chunk], step: Int) -> Bool {
  require 0 <= step < chunks.size

  every chunk in 0..16 {
    wrong = chain.state_after(chunks[..step] + [Chunk(chunk)])
    chunk == chunks[step] or any arrival in @arrivals { differs(arrival, step, wrong, @schedule) }
  }
}

spec fn is_nearest(guess: [Chunk], heard: [List<Sample>]) -> Bool {
  every other: List<Chunk> {
    if other.size == guess.size and other != guess {
      plain.cost(guess, heard) < plain.cost(other, heard)
    }
  }
}

proof fn nearest_is_kept(chunks: [Chunk], heard: [List<Sample>], limit: Int, steps: Int) {
  require limit >= 1, 0 <= steps <= chunks.size <= 1 << 48
  require every size in 0..=chunks.size { is_nearest(chunks[..size], heard) }
  decreases steps
  claim plain.kept(heard, limit, steps).has(chunks[..steps])

  if steps > 0 {
    nearest_is_kept(chunks, heard, limit, steps - 1)
    parents = plain.kept(heard, limit, steps - 1)
    rivals = plain.continuations(parents)
    parent = parents.find_where(guess => guess == chunks[..steps - 1]) else 0
    prove rivals[16 * parent + chunks[steps - 1]] == chunks[..steps]
    plain.order_is_strict(chunks[..steps], chunks[..steps])
  }
}

// Whether this step's chunk fits its samples exactly, and no other in its place does.
spec fn only_fit(chunks: [Chunk], heard: [List<Sample>], step: Int) -> Bool {
  require 0 <= step < chunks.size <= heard.size

  beam.distance(chain.state_after(chunks[..step + 1]), heard[step]) == 0 and every chunk in 0..16 {
    chunk == chunks[step]
      or beam.distance(chain.state_after(chunks[..step] + [Chunk(chunk)]), heard[step]) > 0
  }
}

proof fn only_fit_is_nearest(chunks: [Chunk], heard: [List<Sample>], steps: Int) {
  require 0 <= steps <= chunks.size <= heard.size
  require every step in 0..chunks.size { only_fit(chunks, heard, step) }
  claim is_nearest(chunks[..steps], heard)

  prove every other: List<Chunk> {
    if other.size == steps and other != chunks[..steps] { plain.cost(other, heard) > 0 }
  } by {
    free_only_if_right(chunks, heard, other)
  }
}

proof fn free_only_if_right(chunks: [Chunk], heard: [List<Sample>], guess: [Chunk]) {
  require guess.size <= chunks.size <= heard.size
  require every step in 0..chunks.size { only_fit(chunks, heard, step) }
  decreases guess.size
  claim (plain.cost(guess, heard) == 0) == (guess == chunks[..guess.size])

  if guess.size > 0 {
    step = guess.size - 1
    free_only_if_right(chunks, heard, guess[..step])
    prove only_fit(chunks, heard, step)
    if plain.cost(guess, heard) == 0 {
      prove plain.cost(guess[..step], heard) == 0 and guess[..step] == chunks[..step]
      prove beam.distance(
        chain.state_after(chunks[..step] + [Chunk(Int(guess[step]))]),
        heard[step],
      ) == 0
      prove guess[step] == chunks[step]
    }
  }
}
