// Links that give a figure for only some bursts, using only what the package exports.
import spinal { Level, NoiseFigure, Outcome, Receiver, Request, Sender, WindowSize }

import ./helpers { loud }

// Hears 7 levels of silence that have a figure, and 56 of "hot" that have none, in each order.
fn after_mix(take receiver: Receiver, heard: Size) -> Outcome {
  is_silence_first = each(true, false)
  silence = List.filled(7, Level(0))
  if is_silence_first { receiver.receive(0, silence, figure: 13) }
  receiver.receive(7, Sender("hot").levels(7, 56))
  if not is_silence_first { receiver.receive(0, silence, figure: 13) }
  expect receiver.levels_heard == heard
  receiver.decode()
}

test "a few levels that have a figure don't hold back many that have none" {
  expect after_mix(Receiver(3), heard: 63) == :delivered("hot")
}

test "there's no second try when every level has a figure" {
  expect after_mix(Receiver(3, usual_figure: 4096), heard: 63)
    == :needs_more(Request { from: 63, count: 4 })
}

test "what the figures deliver comes first" {
  var receiver = Receiver(3)
  receiver.receive(0, Sender("hot").levels(0, 280))
  receiver.receive(0, Sender("gas").levels(0, 28), figure: 400)
  expect receiver.decode() == :delivered("gas")
}

test "the levels in a window get a second try too" {
  var windowed = Receiver(3, window: 63), without = Receiver(3)
  windowed.receive(100, loud(100))
  without.receive(100, loud(100))
  expect after_mix(windowed, heard: 163) == :delivered("hot")
  expect after_mix(without, heard: 163) == :needs_more(Request { from: 200, count: 11 })
}

// Hears the same silence and the same 56 levels of "hot", but gives those this figure.
fn hear_silence_and_hot(edit receiver: Receiver, hot: NoiseFigure?) {
  receiver.receive(0, List.filled(7, Level(0)), figure: 13)
  receiver.receive(7, Sender("hot").levels(7, 56), hot)
}

test "one level with no figure makes a mix, and an empty burst doesn't" {
  var receiver = Receiver(3)
  hear_silence_and_hot(edit receiver, hot: 4096)
  expect receiver.decode() == :needs_more(Request { from: 63, count: 4 })
  receiver.receive(63, [])
  expect receiver.decode() == :needs_more(Request { from: 63, count: 4 })
  receiver.receive(63, Sender("hot").levels(63, 1))
  expect receiver.decode() == :delivered("hot")
  expect receiver.levels_heard == 64
}

test "a window whose levels all have figures gets no second try, whatever came before it" {
  var receiver = Receiver(3, window: 63)
  receiver.receive(100, loud(100))
  hear_silence_and_hot(edit receiver, hot: 4096)
  expect receiver.decode() == :needs_more(Request { from: 200, count: 11 })
}

test "a window's second try comes before the first try of all that was heard" {
  (window, message) = each<(WindowSize?, Str)>((63, "hot"), (none, "gas"))
  var receiver = Receiver(3, window: window)
  receiver.receive(0, Sender("gas").levels(0, 280), figure: 4)
  hear_silence_and_hot(edit receiver, hot: none)
  expect receiver.decode() == :delivered(message.bytes)
  expect receiver.levels_heard == 343
}

// Hears the empty message's first three levels, and then a spark.
fn three_and_a_spark(usual_figure: NoiseFigure?) -> Receiver {
  var receiver = Receiver(0, usual_figure: usual_figure)
  receiver.receive(0, Sender("").levels(0, 3))
  receiver.receive(3, [-134], figure: 1)
  receiver
}

test "a mix gets a second try even if the first had too few levels that aren't sparks" {
  expect three_and_a_spark(none).decode() == :delivered("")
  expect three_and_a_spark(none).levels_heard == 4
  expect three_and_a_spark(1).decode() == :needs_more(Request { from: 4, count: 1 })
}
