// Checks that a link that loses nothing doesn't pay for the way that each pass starts somewhere
// new. It's compared with a link that sends every pass in the order that starts from step 0.
import random
import spinal { Position, Receiver }

import /demo/air { Air }
import /src/frame
import /src/schedule { Schedule }
import /tests/transfer

const trials = 30
const message_sizes = [3, 20, 45]

// A clock would be too noisy. Decoding takes time for each step that an attempt replays, and for
// each level that it prices, so those are counted instead.
data Effort { levels: Int = 0, steps_replayed: Int = 0, levels_priced: Int = 0 }

data TooCostly { decibels: Int, effort: Effort, in_fixed_order: Effort }

// Returns the position that would be sent in this one's turn, if its pass began at step 0.
fn in_fixed_order(order: Schedule, turn: Position) -> Position {
  steps = u64(order.steps)
  pass_start = turn - turn % steps
  var first: u64 = 0
  while order.slot(pass_start + first).step != 0 { first += 1 }
  pass_start + (first + turn) % steps
}

fn Effort.add_transfer(edit self, size: Size, decibels: Int, seed: Int, is_fixed: Bool) {
  var rng = random.stream(seed, 1), link = Air(decibels, seed)
  order = Schedule(frame.chunk_count(size))
  finished = transfer.run(rng.bytes(size), Receiver(size), (request, sender, edit receiver) => {
    for _ in 0..request.count {
      turn = u64(receiver.levels_heard)
      position = if is_fixed { in_fixed_order(order, turn) } else { turn }
      receiver.receive(position, link.carry(sender.levels(position, 1)))
    }

    @steps_replayed += order.steps
    @levels_priced += receiver.levels_heard
  })

  @levels += finished.levels_heard
}

fn measure(decibels: Int, is_fixed: Bool) -> Effort {
  var effort = Effort {}
  for size in message_sizes {
    for seed in 0..trials { effort.add_transfer(size, decibels, seed, is_fixed) }
  }

  effort
}

fn is_within_5_percent(amount: Int, baseline: Int) -> Bool { 100 * amount <= 105 * baseline }

fn main() {
  for decibels in [25, 15, 5] {
    (effort, fixed) = (measure(decibels, is_fixed: false), measure(decibels, is_fixed: true))
    is_cheap = is_within_5_percent(effort.levels, fixed.levels)
      and is_within_5_percent(effort.steps_replayed, fixed.steps_replayed)
      and is_within_5_percent(effort.levels_priced, fixed.levels_priced)
    if not is_cheap { fail TooCostly { decibels, effort, in_fixed_order: fixed } }
  }
}
