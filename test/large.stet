// Runs long messages, a wide beam and a very weak signal through the built package.
import random
import spinal { GuessLimit, Receiver, Sender }

import /demo/air { Air }

data Undelivered { message_size: Size }

fn check_transfer(message_size: Size, limit: GuessLimit, decibels: Int, passes: Size) {
  var rng = random.new(message_size), link = Air(decibels, seed: 1)
  var receiver = Receiver(message_size, limit)
  message = rng.bytes(message_size)
  receiver.receive(0, link.carry(Sender(message).levels(0, passes * 2 * (message_size + 4))))
  if receiver.decode() != :delivered(message) { fail Undelivered { message_size } }
}

fn main() {
  check_transfer(1500, limit: 256, decibels: 15, passes: 3)
  check_transfer(65_536, limit: 16, decibels: 25, passes: 3)
  check_transfer(8, limit: 100_000, decibels: 15, passes: 2)
  check_transfer(8, limit: 256, decibels: -25, passes: 3000)
}
