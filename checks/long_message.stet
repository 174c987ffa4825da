// Checks that an attempt at a long message takes about as long for each byte as one at a short
// message does.
import random
import spinal { Receiver, Sender }

import /demo/air { Air }

const short_size = 512
const times_as_long = 64

data TooSlow { long: Duration, as_many_short: Duration }

// Returns a receiver that has heard one pass at 15 dB, which is too little.
fn receiver_for(message_size: Size) -> Receiver {
  var rng = random.new(message_size), link = Air(15, seed: 1), receiver = Receiver(message_size)
  sent = Sender(rng.bytes(message_size)).levels(0, 2 * (message_size + 4))
  receiver.receive(0, link.carry(sent))
  receiver
}

fn time_to_fail(receivers: [Receiver]) -> Duration {
  start = Clock.monotonic()
  if receivers.any(receiver => receiver.decode() is :delivered(_)) { panic("too much was heard") }
  Clock.monotonic() - start
}

fn main() {
  one_long = [receiver_for(times_as_long * short_size)]
  many_short = List.filled(times_as_long, receiver_for(short_size))

  // A busy machine can slow either side, so this allows twice the time, and three tries.
  for turn in 1..=3 {
    (long, as_many_short) = (time_to_fail(one_long), time_to_fail(many_short))
    if long <= as_many_short * 2 { return }
    if turn == 3 { fail TooSlow { long, as_many_short } }
  }
}
