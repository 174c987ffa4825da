// Checks that an attempt at a long message takes about as long for each byte as one at a short
// message does, whatever was heard.
import random
import spinal { Level, Receiver, Sender }

import /demo/air { Air }

const short_size = 512
const times_as_long = 64

type Hearing = enough | too_noisy | half_a_pass | silence

data TooSlow { hearing: Hearing, long: Duration, as_many_short: Duration }
data WrongOutcome { hearing: Hearing }

fn receiver_for(message_size: Size, hearing: Hearing) -> Receiver {
  var rng = random.new(message_size), link = Air(15, seed: 1), receiver = Receiver(message_size)
  (sender, pass_size) = (Sender(rng.bytes(message_size)), 2 * (message_size + 4))
  levels = match hearing {
    :enough => link.carry(sender.levels(0, 3 * pass_size))
    :too_noisy => link.carry(sender.levels(0, pass_size))
    :half_a_pass => sender.levels(0, pass_size / 2)
    :silence => List.filled(pass_size, Level(0))
  }

  receiver.receive(0, levels)
  receiver
}

fn time_to_decode(receivers: [Receiver], hearing: Hearing) -> Duration {
  start = Clock.monotonic()
  for receiver in receivers {
    is_delivered = receiver.decode() is :delivered(_)
    if is_delivered != (hearing == :enough) { fail WrongOutcome { hearing } }
  }

  Clock.monotonic() - start
}

fn check_time(hearing: Hearing) {
  one_long = [receiver_for(times_as_long * short_size, hearing)]
  many_short = List.filled(times_as_long, receiver_for(short_size, hearing))

  // A busy machine can slow either side, so this allows twice the time, and three turns.
  for turn in 1..=3 {
    (long, as_many_short) = (time_to_decode(one_long, hearing), time_to_decode(many_short, hearing))
    if long <= as_many_short * 2 { return }
    if turn == 3 { fail TooSlow { hearing, long, as_many_short } }
  }
}

fn main() {
  for hearing in Hearing.all { check_time(hearing) }
}
