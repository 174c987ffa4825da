// What a receiver that has a window delivers, beside one that's made the same way but has none.
part of spinal

// Once the levels in the window are enough, nothing that came before them holds the message back or
// changes it.
internal proof fn the_past_is_left_behind(receiver: Receiver, fresh: Receiver, earlier: [Arrival]) {
  require is_like_but_for_window(fresh, receiver), receiver.arrivals == earlier + fresh.arrivals
  require receiver.window is some(size) and fresh.levels_heard == min(size, receiver.levels_heard)

  claim if fresh.decode() is :delivered(message) {
    receiver.decode() is :delivered(bytes) and bytes == message
  }

  tries = receiver.tries_on(receiver.in_window())
  prove fresh.tries_on(fresh.arrivals) == tries
  if fresh.decode() is :delivered(message) {
    if receiver.decode() is :delivered(bytes) { only_one_is_best(tries, message, bytes) }
  }
}

// However small a window is, a message comes no later than it would without one. It's the same
// message, unless the window has its own.
internal proof fn a_window_holds_nothing_back(receiver: Receiver, without: Receiver) {
  require is_like_but_for_window(without, receiver), without.arrivals == receiver.arrivals

  claim if without.decode() is :delivered(message) {
    receiver.decode() is :delivered(bytes) and (bytes == message or receiver.window_has(bytes))
  }

  tries = receiver.tries_on(receiver.arrivals)
  if without.decode() is :delivered(message) {
    if receiver.decode() is :delivered(bytes) and not receiver.window_has(bytes) {
      only_one_is_best(tries, message, bytes)
    }
  }
}

spec fn is_like_but_for_window(without: Receiver, receiver: Receiver) -> Bool {
  without.window is none
    and without.limit == receiver.limit
    and without.message_size() == receiver.message_size()
}

proof fn only_one_is_best(tries: Tries, one: [u8], other: [u8]) {
  require tries.prefers(one, other), tries.prefers(other, one)
  claim one == other

  plain.kept_in_order(tries.first.heard, tries.first.limit, tries.first.heard.size)
  plain.kept_in_order(tries.second.heard, tries.second.limit, tries.second.heard.size)
  frame.chunks_tell_frames_apart(frame.sealed(one), frame.sealed(other))
}
