// Bursts that the tests of figures, mixes and windows share.
import spinal { Level, NoiseFigure, Outcome, Receiver, Sender }

// Levels that are as loud as can be. They're only sparks if they have a figure.
pub fn loud(count: Size) -> List<Level> { List.filled(count, Level(32_767)) }

// Hears 1,000 loud levels and then 28 of "hot", as two bursts or as one.
pub fn hot_after_loud(take receiver: Receiver) -> Receiver {
  hot = Sender("hot").levels(1000, 28)
  if each(true, false) {
    receiver.receive(0, loud(1000))
    receiver.receive(1000, hot)
  } else {
    receiver.receive(0, loud(1000) + hot)
  }

  receiver
}

// Hears the first 28 levels of two messages, at the same positions, in each order.
pub fn hot_or_gas(take receiver: Receiver, hot: NoiseFigure?, gas: NoiseFigure?) -> Outcome {
  heard_before = receiver.levels_heard
  bursts = [("hot", hot), ("gas", gas)]
  for at in each([0, 1], [1, 0]) {
    (message, figure) = bursts[at]
    receiver.receive(0, Sender(message).levels(0, 28), figure)
  }

  expect receiver.levels_heard == heard_before + 56
  receiver.decode()
}
