// Links that give a figure for only some bursts, using only what the package exports.
import spinal { Level, Outcome, Receiver, Request, Sender }

// Hears 7 levels of silence that have a figure, and 56 of "hot" that have none, in each order.
fn after_mix(take receiver: Receiver, heard: Size) -> Outcome {
  is_silence_first = each(true, false)
  silence = List.filled(7, Level(0))
  if is_silence_first { receiver.receive(0, silence, figure: 13) }
  receiver.receive(7, Sender("hot").levels(7, 56))
  if not is_silence_first { receiver.receive(0, silence, figure: 13) }
  expect receiver.levels_heard == heard
  receiver.decode()
}

test "a few levels that have a figure don't hold back many that have none" {
  expect after_mix(Receiver(3), heard: 63) == :delivered("hot")
}

test "there's no second try when every level has a figure" {
  expect after_mix(Receiver(3, usual_figure: 4096), heard: 63)
    == :needs_more(Request { from: 63, count: 4 })
}

test "what the figures deliver comes first" {
  var receiver = Receiver(3)
  receiver.receive(0, Sender("hot").levels(0, 280))
  receiver.receive(0, Sender("gas").levels(0, 28), figure: 400)
  expect receiver.decode() == :delivered("gas")
}

test "the levels in a window get a second try too" {
  var windowed = Receiver(3, window: 63), without = Receiver(3)
  windowed.receive(100, List.filled(100, Level(32_767)))
  without.receive(100, List.filled(100, Level(32_767)))
  expect after_mix(windowed, heard: 163) == :delivered("hot")
  expect after_mix(without, heard: 163) == :needs_more(Request { from: 200, count: 11 })
}
