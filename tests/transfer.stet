// Sends a message until it's delivered, for the tests, the checks and the benchmark.
import parallel
import random
import spinal { NoiseFigure, Receiver, Request, Sender }

import /demo/air { Air }

// A transfer gives up once the receiver has asked for more than this.
const most_levels = 100_000

pub type TransferError = wrong_message | undelivered

// Returns the receiver as it was when it first delivered the message. `answer` stands for the link,
// and passes in whatever is heard after each request.
pub fn run(
  message: [u8],
  take receiver: Receiver,
  answer: fn(Request, Sender, edit Receiver),
) -> Receiver {
  sender = Sender(message)
  var asked_for = 0
  loop {
    match receiver.decode() {
      :delivered(bytes) => {
        if bytes != message { fail TransferError.wrong_message }
        return receiver
      }
      :needs_more(request) => {
        if asked_for > most_levels { fail TransferError.undelivered }
        asked_for += request.count
        answer(request, sender, edit receiver)
      }
    }
  }
}

// Does the same over a link that loses nothing, and answers each request as asked. Without
// `decibels`, there's no noise.
pub fn as_asked(
  message: [u8],
  take fresh: Receiver,
  decibels: Int? = none,
  seed: Int = 1,
) -> Receiver {
  var noise = decibels.map(ratio => Air(ratio, seed))
  run(message, fresh, (request, sender, edit receiver) => {
    sent = sender.levels(request.from, request.count)
    receiver.receive(request.from, if edit noise is some(link) { link.carry(sent) } else { sent })
  })
}

// Does that with a random message. The seed picks both the message and the noise.
pub fn of_random_message(
  message_size: Size,
  decibels: Int?,
  seed: Int,
  usual_figure: NoiseFigure? = none,
) -> Receiver {
  var rng = random.stream(seed, 1)
  receiver = Receiver(message_size, usual_figure: usual_figure)
  as_asked(rng.bytes(message_size), receiver, decibels, seed)
}

// Returns the mean number of levels that some random messages take.
pub fn mean_levels(
  message_size: Size,
  decibels: Int?,
  trials: Size,
  figure: NoiseFigure? = none,
) -> F64 {
  needed = parallel.filled_by(trials, seed => {
    of_random_message(message_size, decibels, seed, figure).levels_heard
  })

  F64(needed.sum()) / F64(trials)
}
