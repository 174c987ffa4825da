// Transfers over a link that loses nothing, and answers each request as asked.
import parallel
import random
import spinal { NoiseFigure, Receiver, Sender }

import /demo/air { Air }

pub data WrongMessage { message_size: Size, decibels: Int?, seed: Int }

// Returns the mean number of levels that some random messages take. Without `decibels`, there's no
// noise.
pub fn mean_levels(
  message_size: Size,
  decibels: Int?,
  trials: Size,
  figure: NoiseFigure? = none,
) -> F64 {
  needed = parallel.filled_by(trials, seed => levels_needed(message_size, decibels, figure, seed))
  F64(needed.sum()) / F64(trials)
}

fn levels_needed(message_size: Size, decibels: Int?, figure: NoiseFigure?, seed: Int) -> Size {
  var rng = random.stream(seed, 1), noise = decibels.map(ratio => Air(ratio, seed))
  message = rng.bytes(message_size)
  sender = Sender(message)
  var receiver = Receiver(message_size, usual_figure: figure)
  loop {
    match receiver.decode() {
      :delivered(bytes) => {
        if bytes != message { fail WrongMessage { message_size, decibels, seed } }
        return receiver.levels_heard
      }
      :needs_more(request) => {
        sent = sender.levels(request.from, request.count)
        receiver.receive(
          request.from,
          if edit noise is some(link) { link.carry(sent) } else { sent },
        )
      }
    }
  }
}
