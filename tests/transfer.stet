// Sends a message until it's delivered, for the tests, the checks and the benchmark.
import parallel
import random
import spinal { NoiseFigure, Receiver, Request, Sender }

import /demo/air { Air }

// A transfer gives up once the receiver has asked for more than this.
const most_levels = 100_000

pub type TransferError = wrong_message | undelivered

// Returns the receiver as it was when it first delivered the message. `answer` stands for the link,
// and passes in whatever is heard after each request.
pub fn run(
  message: [u8],
  take receiver: Receiver,
  answer: fn(Request, Sender, edit Receiver),
) -> Receiver {
  sender = Sender(message)
  var asked_for = 0
  loop {
    match receiver.decode() {
      :delivered(bytes) => {
        if bytes != message { fail TransferError.wrong_message }
        return receiver
      }
      :needs_more(request) => {
        if asked_for > most_levels { fail TransferError.undelivered }
        asked_for += request.count
        answer(request, sender, edit receiver)
      }
    }
  }
}

// Does the same over a link that loses nothing, and answers each request as asked. Without
// `decibels`, there's no noise.
pub fn as_asked(
  message: [u8],
  take fresh: Receiver,
  decibels: Int? = none,
  seed: Int = 1,
) -> Receiver {
  var noise = decibels.map(ratio => Air(ratio, seed))
  run(message, fresh, (request, sender, edit receiver) => {
    sent = sender.levels(request.from, request.count)
    receiver.receive(request.from, if edit noise is some(link) { link.carry(sent) } else { sent })
  })
}

// Does that with a random message. The seed picks both the message and the noise.
pub fn of_random_message(
  message_size: Size,
  decibels: Int?,
  seed: Int,
  usual_figure: NoiseFigure? = none,
) -> Receiver {
  var rng = random.stream(seed, 1)
  receiver = Receiver(message_size, usual_figure: usual_figure)
  as_asked(rng.bytes(message_size), receiver, decibels, seed)
}

// `setting` says which of a check's cases went wrong.
pub data TrialFailed { setting: Text, seed: Int, error: TransferError }
pub data TooManyLevels { setting: Text, mean: F64, most: F64 }

// Makes a transfer for each seed up to `trials`, and returns the mean number of levels they took.
pub fn mean_levels(
  setting: Str,
  trials: Size,
  send: pure fn(Int) -> Receiver fails TransferError,
) -> F64 {
  needed = parallel.filled_by(trials, seed => {
    receiver = send(seed) catch error { fail TrialFailed { setting, seed, error } }
    receiver.levels_heard
  })

  F64(needed.sum()) / F64(trials)
}

// Fails if that mean is over `most`.
pub fn check_mean(
  setting: Str,
  trials: Size,
  most: F64,
  send: pure fn(Int) -> Receiver fails TransferError,
) {
  mean = mean_levels(setting, trials, send)
  if mean > most { fail TooManyLevels { setting, mean, most } }
}
