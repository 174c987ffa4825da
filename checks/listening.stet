// Checks every size and pattern of listening that README.md makes its promise for.
import random

import /src/frame
import /src/schedule { Schedule }
import /tests/handset { Listening }

data Undelivered { message_size: Size, listening: Listening }
data UnheardNeighbors { message_size: Size, listening: Listening, step: Int }

fn promised_levels(message_size: Size) -> Size { 16 * (message_size + 4) }

fn check_delivery(message: [u8], listening: Listening) {
  if listening.decode_after(promised_levels(message.size), message) != :delivered(message) {
    fail Undelivered { message_size: message.size, listening }
  }
}

// One unheard step leaves 16 guesses tied, but two in a row fill the default limit, and then
// delivery would depend on what the message says.
fn check_coverage(message_size: Size, listening: Listening) {
  order = Schedule(frame.chunk_count(message_size))
  var is_heard = List.filled(order.steps, false)
  for heard in 0..promised_levels(message_size) {
    is_heard[order.slot(listening.position(heard)).step] = true
  }

  for step in 1..order.steps {
    if not is_heard[step - 1] and not is_heard[step] {
      fail UnheardNeighbors { message_size, listening, step }
    }
  }
}

fn main() {
  var rng = random.new(1)
  for message_size in 0..=128 {
    for burst in [1, 8, 16, 32, 36, 64] {
      for period in [2 * burst, 3 * burst, 4 * burst] {
        for first in 0..period {
          listening = Listening { burst, period, first: u64(first) }
          if first % burst == 0 { check_delivery(rng.bytes(message_size), listening) }
          check_coverage(message_size, listening)
        }
      }
    }
  }
}
