// A handset that sleeps to save its battery, while the sender streams without waiting for requests.
import spinal { GuessLimit, Outcome, Position, Receiver, Sender }

import /demo/air { Air }

// The handset hears `burst` levels in every `period`, starting at position `first`.
pub data Listening { burst: Size, period: Size, first: Position = 0 } where 1 <= burst <= period

// Returns the position of the next level that's heard, after this many.
pub fn Listening.position(self, heard: Size) -> Position {
  @first +% u64(heard / @burst * @period + heard % @burst)
}

// Returns what the handset decodes once it has heard `count` levels. Without `decibels`, there's no
// noise.
pub fn Listening.decode_after(
  self,
  count: Size,
  message: [u8],
  limit: GuessLimit = 256,
  decibels: Int? = none,
  seed: Int = 0,
) -> Outcome {
  sender = Sender(message)
  var receiver = Receiver(message.size, limit), noise = decibels.map(ratio => Air(ratio, seed))
  while receiver.levels_heard < count {
    from = @position(receiver.levels_heard)
    sent = sender.levels(from, min(@burst, count - receiver.levels_heard))
    receiver.receive(from, if edit noise is some(link) { link.carry(sent) } else { sent })
  }

  receiver.decode()
}
