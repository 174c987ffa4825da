// Whole transfers through noise, using only what the package exports.
import random
import spinal { Receiver }

import /demo/air { Air }
import ./transfer

// Sends a random message. The sender carries on, and doesn't go back for a burst that was lost.
fn send(decibels: Int, seed: Int, chance_of_loss: F64 = 0.0) -> Receiver {
  var rng = random.stream(seed, 1), link = Air(decibels, seed), from: u64 = 0
  message = rng.bytes(12)
  transfer.run(message, Receiver(message.size, limit: 32), (request, sender, edit receiver) => {
    burst = link.carry(sender.levels(from, request.count))
    if not rng.chance(chance_of_loss) { receiver.receive(from, burst) }
    from += u64(request.count)
  })
}

test "the weaker the signal, the more levels a message takes" {
  seed = each(0..3)
  needed = [30, 15, 5, -5, -15].map(decibels => send(decibels, seed).levels_heard)
  for at in 1..needed.size { expect needed[at - 1] < needed[at] }
}

test "frames travel at over 70% of Shannon's limit" {
  decibels = each(20, 10, 0)
  needed = List.filled_by(8, seed => send(decibels, seed).levels_heard)
  expect F64(needed.size * 128) / F64(needed.sum()) > 0.7 * air.capacity(decibels)
}

test "a message gets through when half of its bursts are lost" {
  expect send(10, each(0..5), chance_of_loss: 0.5).levels_heard < 256
}
