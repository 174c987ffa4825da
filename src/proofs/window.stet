// What a receiver that has a window delivers, beside one that's made the same way but has none.
part of spinal

// Once the levels in the window are enough, nothing that came before them holds the message back or
// changes it.
internal proof fn the_past_is_left_behind(receiver: Receiver, fresh: Receiver, earlier: [Arrival]) {
  require is_like_but_for_window(fresh, receiver), receiver.arrivals == earlier + fresh.arrivals
  require receiver.window is some(size) and fresh.levels_heard == min(size, receiver.levels_heard)

  claim if fresh.decode() is :delivered(message) {
    receiver.decode() is :delivered(bytes) and bytes == message
  }

  attempt = receiver.attempt_on(receiver.in_window())
  prove fresh.attempt_on(fresh.arrivals) == attempt
  if fresh.decode() is :delivered(message) {
    if receiver.decode() is :delivered(bytes) { only_one_is_best(attempt, message, bytes) }
  }
}

// However small a window is, a message comes no later than it would without one. It's the same
// message, unless the window has its own.
internal proof fn a_window_holds_nothing_back(receiver: Receiver, without: Receiver) {
  require is_like_but_for_window(without, receiver), without.arrivals == receiver.arrivals

  claim if without.decode() is :delivered(message) {
    receiver.decode() is :delivered(bytes) and (bytes == message or receiver.window_has(bytes))
  }

  attempt = receiver.attempt_on(receiver.arrivals)
  if without.decode() is :delivered(message) {
    if receiver.decode() is :delivered(bytes) and not receiver.window_has(bytes) {
      only_one_is_best(attempt, message, bytes)
    }
  }
}

spec fn is_like_but_for_window(without: Receiver, receiver: Receiver) -> Bool {
  without.window is none
    and without.limit == receiver.limit
    and without.message_size() == receiver.message_size()
}

proof fn only_one_is_best(attempt: Attempt, one: [u8], other: [u8]) {
  require attempt.prefers(one, other), attempt.prefers(other, one)
  claim one == other

  plain.kept_in_order(attempt.first.heard, attempt.first.limit, attempt.first.heard.size)
  plain.kept_in_order(attempt.second.heard, attempt.second.limit, attempt.second.heard.size)
  frame.chunks_tell_frames_apart(frame.sealed(one), frame.sealed(other))
}
