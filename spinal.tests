import random

import ./tests/transfer

test "levels are the same however they're split into bursts" (
  message: List<u8>,
  from: u64,
  first: u8,
  second: u8,
) {
  bursts = Sender(message).levels(from, first) + Sender(message).levels(from +% u64(first), second)
  expect bursts == Sender(message).levels(from, Int(first) + second)
}

test "the stream carries on past the last position" {
  sender = Sender("boiler")
  expect sender.levels(u64.max_value(), 5)[1..] == sender.levels(0, 4)
}

// These come from a separate implementation, in Python. If they change, old handsets can't be
// heard.
test "the levels on the air stay the same from one release to the next" {
  expect Sender("tap").levels(0, 16)
    == [99, -33, 99, -77, 102, -122, 24, 18, -8, -83, -101, -78, -114, -7, -52, 101]
  expect Sender("tap").levels(1 << 40, 4) == [59, 92, 85, 29]
}

// The levels of one pass.
fn pass_size(message: [u8]) -> Size { 2 * (message.size + 4) }

fn delivery_of(message: [u8]) -> Outcome { :delivered(message) }

test "a clean signal delivers any message, even with a single guess" (message: List<u8>) {
  var receiver = Receiver(message.size, limit: 1)

  // Two branches share a level one time in 256, so it takes a few passes to rule out ties.
  receiver.receive(0, Sender(message).levels(0, 6 * pass_size(message)))
  expect receiver.decode() == delivery_of(message)
}

test "a new receiver asks for one level for each byte of the frame" {
  expect Receiver(6).decode() == :needs_more(Request { from: 0, count: 10 })
  expect Receiver(0).decode() == :needs_more(Request { from: 0, count: 4 })
}

test "a receiver that's one level short of trying still asks for a sixteenth more" {
  var receiver = Receiver(62), rng = random.new(1)
  expect receiver.decode() == :needs_more(Request { from: 0, count: 66 })
  receiver.receive(0, Sender(rng.bytes(62)).levels(0, 65))
  expect receiver.decode() == :needs_more(Request { from: 65, count: 5 })
}

test "a request starts after the furthest burst, and is for a sixteenth more" {
  var receiver = Receiver(6, limit: 4)
  receiver.receive(500, List.filled(100, Level(0)))
  receiver.receive(0, List.filled(61, Level(0)))
  receiver.receive(9000, [])
  expect receiver.decode() == :needs_more(Request { from: 600, count: 11 })
}

test "a request starts after the first burst, wherever in the stream that is" {
  from = each(u64(1) << 63, u64.max_value() - 20)
  var receiver = Receiver(6)
  receiver.receive(from, Sender("boiler").levels(from, 4))
  expect receiver.decode() == :needs_more(Request { from: from + 4, count: 6 })
}

test "a request follows the furthest level across the wrap" {
  sender = Sender("boiler")
  var receiver = Receiver(6)
  receiver.receive(u64.max_value() - 1, sender.levels(u64.max_value() - 1, 4))
  expect receiver.decode() == :needs_more(Request { from: 2, count: 6 })
  receiver.receive(u64.max_value() - 9, sender.levels(u64.max_value() - 9, 2))
  expect receiver.decode() == :needs_more(Request { from: 2, count: 4 })
}

test "the furthest level is judged the short way round" {
  half = u64(1) << 63
  (second, from) = each((half - 1, half), (half + 1, u64(1)))
  var receiver = Receiver(6)
  receiver.receive(0, [0])
  receiver.receive(second, [0])
  expect receiver.decode() == :needs_more(Request { from, count: 8 })
}

test "a higher limit takes fewer levels" {
  (limit, levels) = each((1, 25), (16, 19), (256, 13))
  expect transfer.as_asked("stopcock", Receiver(8, GuessLimit(limit))).levels_heard == levels
}

test "bursts may be lost, out of order, repeated or far in the future" {
  sender = Sender("boiler")
  var receiver = Receiver(6, limit: 16)
  for from in [u64(70), 3, 70, u64.max_value() - 2, 1 << 50, 31] {
    receiver.receive(from, sender.levels(from, 9))
  }

  expect receiver.decode() == delivery_of("boiler")
}

test "a frame with a bad checksum is never delivered, however clearly it's heard" {
  var damaged = frame.seal("boiler")
  damaged[each(0..10)] ^= each(0x01, 0x80)
  sender = Sender { spine: chain.spine(frame.to_chunks(damaged)), schedule: Schedule(20) }
  var receiver = Receiver(6, limit: 1)
  receiver.receive(0, sender.levels(0, 200))
  expect receiver.decode() == :needs_more(Request { from: 200, count: 13 })
}

test "a guess that passes is delivered even if a cheaper one fails" {
  var damaged = frame.seal("boiler")
  damaged[9] ^= 0x01
  sender = Sender { spine: chain.spine(frame.to_chunks(damaged)), schedule: Schedule(20) }
  var receiver = Receiver(6)
  receiver.receive(0, sender.levels(0, 200))
  expect receiver.decode() == delivery_of("boiler")
}

test "any bursts at all are taken in" (bursts: List<(Position, List<Level>)>) {
  var receiver = Receiver(3, limit: 4)
  for (from, levels) in bursts { receiver.receive(from, levels) }
  expect receiver.levels_heard == bursts.sum(burst => burst.1.size)
  expect receiver.decode() is :needs_more(_)
}

test "a burst of interference is outweighed by sending more" {
  var receiver = Receiver(6, limit: 16)
  receiver.receive(0, Sender("geyser").levels(0, 40))
  receiver.receive(40, List.filled(20, Level(500)))
  receiver.receive(60, Sender("boiler").levels(60, 800))
  expect receiver.decode() == delivery_of("boiler")
}

test "noise alone isn't taken for a message" (seed: u16) {
  var rng = random.new(seed), receiver = Receiver(2)
  receiver.receive(0, List.filled_by(30, _ => Level(rng.between(-200, 200))))
  expect receiver.decode() == :needs_more(Request { from: 30, count: 2 })
}

// It takes over 4 billion of the loudest levels to get here, so this receiver starts near the end.
test "a receiver starts afresh rather than let a cost overflow" {
  (loudest, gap) = each((Level(-32_768), 32_896), (Level(32_767), 32_895))
  var receiver = Receiver(6, limit: 4)
  ledger.leave_room(edit receiver.ledger, 30 * gap * gap)
  receiver.receive(0, List.filled(30, loudest))
  expect receiver.decode() == :needs_more(Request { from: 30, count: 2 })

  // So few clean levels couldn't outweigh those, unless they were forgotten.
  receiver.receive(30, Sender("boiler").levels(30, 120))
  expect receiver.levels_heard == 120
  expect receiver.decode() == delivery_of("boiler")
}

test "a receiver that starts afresh keeps its usual figure" {
  spark = 603_976_932
  var receiver = Receiver(6, limit: 4, usual_figure: 13)
  ledger.leave_room(edit receiver.ledger, 30 * spark)
  receiver.receive(0, List.filled(30, Level(32_767)))
  expect receiver.levels_heard == 30

  // Without a figure, these loud levels would swamp the clean levels.
  receiver.receive(30, List.filled(100, Level(32_767)))
  receiver.receive(130, Sender("boiler").levels(130, 120))
  expect receiver.levels_heard == 220
  expect receiver.decode() == delivery_of("boiler")
}

test "a receiver that starts afresh forgets its sparks" {
  var receiver = Receiver(0, usual_figure: 13)
  receiver.receive(0, List.filled(10, Level(32_767)))
  ledger.leave_room(edit receiver.ledger, 0)
  receiver.receive(10, Sender("").levels(10, 4))
  expect receiver.levels_heard == 4
  expect receiver.decode() == delivery_of("")
}

// Without its figure, a loud level could cost nearly twice as much.
fn with_room_in_second_try(count: Size) -> Receiver {
  var receiver = Receiver(6, limit: 4)
  ledger.leave_room_in_second_try(edit receiver.ledger, count * 32_895 * 32_895)
  receiver
}

test "a receiver starts afresh rather than let a second try's cost overflow" {
  (first, last) = each<(NoiseFigure?, NoiseFigure?)>((13, none), (none, 13))
  var receiver = with_room_in_second_try(30)
  receiver.receive(0, List.filled(29, Level(32_767)), first)
  receiver.receive(29, [32_767], last)
  expect receiver.levels_heard == 30
  expect receiver.decode() == :needs_more(Request { from: 30, count: 2 })

  receiver.receive(30, Sender("boiler").levels(30, 120), each(first, last))
  expect receiver.levels_heard == 120
  expect receiver.decode() == delivery_of("boiler")
}

test "that cost doesn't matter until a level comes that has no figure" {
  var receiver = with_room_in_second_try(30)
  receiver.receive(0, List.filled(100, Level(32_767)), figure: 13)
  expect receiver.levels_heard == 100
  receiver.receive(100, [0])
  expect receiver.levels_heard == 1
}

test "a receiver that starts afresh empties its window, and keeps the size of it" {
  var receiver = Receiver(3, window: 28)
  receiver.receive(0, Sender("gas").levels(0, 28))
  ledger.leave_room(edit receiver.ledger, 0)
  receiver.receive(28, [32_767])
  expect receiver.levels_heard == 1 and receiver.newest.size == 1

  // The loud level is the last level to leave the window.
  receiver.receive(1000, Sender("hot").levels(1000, 27))
  expect receiver.decode() == :needs_more(Request { from: 1027, count: 2 })
  receiver.receive(1027, Sender("hot").levels(1027, 1))
  expect receiver.decode() == delivery_of("hot")
}
