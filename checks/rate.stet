// Checks that a link that loses nothing carries as many bits a level as it should.
import random
import spinal { Receiver, Sender }

import /demo/air { Air }

const trials = 200
const message_size = 32

data WrongMessage { decibels: Int, seed: Int }
data TooSlow { decibels: Int, bits_a_level: F64 }

// Sends a random message, answering every request, and returns how many levels it took.
fn levels_needed(decibels: Int, seed: Int) -> Size {
  var rng = random.stream(seed, 1), link = Air(decibels, seed), receiver = Receiver(message_size)
  message = rng.bytes(message_size)
  sender = Sender(message)
  while receiver.decode() is :needs_more(request) {
    receiver.receive(request.from, link.carry(sender.levels(request.from, request.count)))
  }

  if receiver.decode() != :delivered(message) { fail WrongMessage { decibels, seed } }
  receiver.levels_heard
}

fn main() {
  for (decibels, least) in [(25, 3.23), (15, 1.85), (5, 0.75)] {
    levels = List.filled_by(trials, seed => levels_needed(decibels, seed)).sum()
    bits_a_level = F64(trials * 8 * message_size) / F64(levels)
    if bits_a_level < least { fail TooSlow { decibels, bits_a_level } }
  }
}
