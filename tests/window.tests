// Receivers that have a window, using only what the package exports.
import spinal { Level, NoiseFigure, Outcome, Position, Receiver, Request, Sender, WindowSize }

import ./helpers { hot_after_loud, hot_or_gas, loud }
import ./transfer

test "a window leaves loud levels behind, and they still count as heard" {
  receiver = hot_after_loud(Receiver(3, window: 28))
  expect receiver.decode() == :delivered("hot")
  expect receiver.levels_heard == 1028
}

test "with no window, they swamp what follows" {
  expect hot_after_loud(Receiver(3)).decode() == :needs_more(Request { from: 1028, count: 65 })
}

test "a loud level holds a message back until it has left the window" {
  var receiver = hot_after_loud(Receiver(3, window: 29))
  expect receiver.decode() == :needs_more(Request { from: 1028, count: 65 })
  receiver.receive(1028, Sender("hot").levels(1028, 1))
  expect receiver.decode() == :delivered("hot")
  expect receiver.levels_heard == 1029
}

test "a level that arrives twice takes two places" {
  var receiver = hot_after_loud(Receiver(3, window: 29))
  receiver.receive(1027, Sender("hot").levels(1027, 1))
  expect receiver.decode() == :delivered("hot")
}

// 28 levels of a message.
data Burst { message: Str, from: Position, figure: NoiseFigure? }

fn outcome_of(bursts: [Burst], take receiver: Receiver, heard: Size) -> Outcome {
  for burst in bursts {
    receiver.receive(burst.from, Sender(burst.message).levels(burst.from, 28), burst.figure)
  }

  expect receiver.levels_heard == heard
  receiver.decode()
}

test "the newest levels are the last passed in, whatever their positions and figures" {
  gas = Burst { message: "gas", from: 500, figure: 4 }
  hot = Burst { message: "hot", from: 0, figure: 400 }
  expect outcome_of([gas, hot], Receiver(3, window: 28), heard: 56) == :delivered("hot")
  expect outcome_of([hot, gas], Receiver(3, window: 28), heard: 56) == :delivered("gas")
  expect outcome_of([gas, hot], Receiver(3), heard: 56) == :delivered("gas")
}

fn full_window(usual_figure: NoiseFigure? = none) -> Receiver {
  var receiver = Receiver(3, usual_figure: usual_figure, window: 56)
  receiver.receive(0, loud(100))
  receiver
}

test "each level in the window keeps its figure" {
  expect hot_or_gas(full_window(), hot: 4, gas: 400) == :delivered("hot")
  expect hot_or_gas(full_window(), hot: 400, gas: 4) == :delivered("gas")
  expect hot_or_gas(full_window(usual_figure: 4), hot: none, gas: 400) == :delivered("hot")
}

test "a window that holds every level changes nothing" {
  receiver = Receiver(8, window: each<WindowSize>(13, 200, 1_000_000_000, Int.max_value()))
  expect transfer.as_asked("stopcock", receiver).levels_heard == 13
}

test "a window that's too small for the message doesn't hold it back" {
  receiver = Receiver(8, window: each<WindowSize>(1, 11, 12))
  expect transfer.as_asked("stopcock", receiver).levels_heard == 13
}

test "nor does one that's too small for the signal" {
  without = transfer.as_asked("stopcock", Receiver(8), decibels: -5).levels_heard
  expect 200 < without < 10_000
  windowed = transfer.as_asked("stopcock", Receiver(8, window: 50), decibels: -5)
  expect windowed.levels_heard == without
}

test "any bursts are taken in with any window, which changes no request" (
  window: u8,
  bursts: List<(Position, List<Level>, NoiseFigure?)>,
) {
  var receiver = Receiver(3, 4, window: Int(window) + 1), without = Receiver(3, 4)
  for (from, levels, figure) in bursts {
    receiver.receive(from, levels, figure)
    without.receive(from, levels, figure)
  }

  expect receiver.levels_heard == without.levels_heard
  expect receiver.decode() is :needs_more(_)
  expect receiver.decode() == without.decode()
}
