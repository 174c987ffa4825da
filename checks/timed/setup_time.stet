// Checks that making a sender and a receiver is quick beside one attempt at decoding.
import random
import spinal { Receiver, Sender }

data TooSlow { message_size: Size, setup: Duration, attempt: Duration }
data Undelivered { message_size: Size }

fn check_time(message_size: Size) {
  var rng = random.new(message_size)
  message = rng.bytes(message_size)

  // A busy machine can slow either side, so this allows three turns.
  for turn in 1..=3 {
    start = Clock.monotonic()
    sender = Sender(message)
    var receiver = Receiver(message_size)
    setup = Clock.monotonic() - start

    receiver.receive(0, sender.levels(0, 4 * (message_size + 4)))
    heard = Clock.monotonic()
    if receiver.decode() is :needs_more(_) { fail Undelivered { message_size } }
    attempt = Clock.monotonic() - heard

    if setup * 50 <= attempt { return }
    if turn == 3 { fail TooSlow { message_size, setup, attempt } }
  }
}

fn main() {
  for message_size in [1500, 65_536] { check_time(message_size) }
}
