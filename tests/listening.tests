// Transfers to a handset that only listens at regular intervals.
import random

import ./handset { Listening }

const burst_pipe = "Burst pipe at 14 Mill Lane, No 2"

test "a handset that hears half of each pass gets its message" {
  listening = Listening { burst: 36, period: 72, first: each(0, 36) }
  expect listening.decode_after(576, burst_pipe) == :delivered(burst_pipe)
}

test "a handset that hears 16 levels in every 32 gets its message" {
  message = "Call the van"
  expect Listening { burst: 16, period: 32 }.decode_after(256, message) == :delivered(message.bytes)
}

test "a handset that hears 8 levels in every 24 gets its message" {
  message = "Bring 22 mm fittings"
  expect Listening { burst: 8, period: 24 }.decode_after(384, message) == :delivered(message.bytes)
}

test "a handset that hears every fourth level gets its message" {
  listening = Listening { burst: 1, period: 4, first: each(0, 1, 2, 3) }
  expect listening.decode_after(192, "stopcock") == :delivered("stopcock")
}

test "a handset that hears 16 levels in every 64 gets a random message" {
  var rng = random.new(each(0..20))
  message = rng.bytes(28)
  expect Listening { burst: 16, period: 64 }.decode_after(512, message) == :delivered(message)
}

test "a handset that hears 36 levels in every 72 gets a random message" {
  var rng = random.new(each(0..20))
  message = rng.bytes(62)
  expect Listening { burst: 36, period: 72 }.decode_after(1056, message) == :delivered(message)
}

test "a handset that hears half of each pass gets its message through noise" {
  listening = Listening { burst: 36, period: 72, first: each(0, 36) }
  outcome = listening.decode_after(1152, burst_pipe, decibels: 15, seed: each(0..3))
  expect outcome == :delivered(burst_pipe)
}

type ShortMessage = List<u8> where it.size <= 24
type Burst = Int where 1 <= it <= 64

// A single guess can't bridge a gap, so this only passes if the whole message is heard well.
test "no regular loss shuts a message out" (
  message: ShortMessage,
  burst: Burst,
  asleep: u16,
  first: u64,
) {
  listening = Listening { burst, period: burst + asleep, first }
  outcome = listening.decode_after(64 * (message.size + 4), message, limit: 1)
  expect outcome == :delivered(message)
}
