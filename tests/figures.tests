// Bursts that come with noise figures, using only what the package exports.
import spinal { Level, NoiseFigure, Outcome, Position, Receiver, Request, Sender }

import ./transfer

// Hears the first 28 levels of two messages, at the same positions, in each order.
fn hot_or_gas(hot: NoiseFigure?, gas: NoiseFigure?, usual_figure: NoiseFigure? = none) -> Outcome {
  var receiver = Receiver(3, usual_figure: usual_figure)
  bursts = [("hot", hot), ("gas", gas)]
  for at in each([0, 1], [1, 0]) {
    (message, figure) = bursts[at]
    receiver.receive(0, Sender(message).levels(0, 28), figure)
  }

  expect receiver.levels_heard == 56
  receiver.decode()
}

test "the burst with the lower figure is believed" {
  expect hot_or_gas(hot: 4, gas: 400) == :delivered("hot")
  expect hot_or_gas(hot: 400, gas: 4) == :delivered("gas")
}

test "the usual figure stands for a burst that has none, and for no other" {
  expect hot_or_gas(hot: none, gas: 400, usual_figure: 4) == :delivered("hot")
  expect hot_or_gas(hot: none, gas: 4, usual_figure: 400) == :delivered("gas")
}

test "a burst with no figure at all is trusted least" {
  expect hot_or_gas(hot: none, gas: 400) == :delivered("gas")
}

test "with no noise, a message takes as many levels whatever the usual figure" {
  figures: List<NoiseFigure?> = [0, 1, 4096, 65_535, none]
  receiver = Receiver(8, usual_figure: figures[each(0..5)])
  expect transfer.as_asked("stopcock", receiver).levels_heard == 13
}

fn after_sparks(usual_figure: NoiseFigure?) -> Receiver {
  var receiver = Receiver(3, usual_figure: usual_figure)
  receiver.receive(0, List.filled(1000, Level(32_767)))
  receiver.receive(1000, Sender("hot").levels(1000, 28))
  receiver
}

test "sparks that have a figure count as heard, and do no harm" {
  expect after_sparks(13).decode() == :delivered("hot")
  expect after_sparks(13).levels_heard == 1028
}

test "sparks that have no figure swamp what follows" {
  expect after_sparks(none).decode() == :needs_more(Request { from: 1028, count: 65 })
}

// Hears enough of "hot" to deliver it, and then one level that's as loud as can be.
fn loud_after_delivery(usual_figure: NoiseFigure?) -> Outcome {
  var receiver = Receiver(3, usual_figure: usual_figure)
  receiver.receive(0, Sender("hot").levels(0, 28))
  expect receiver.decode() == :delivered("hot")
  receiver.receive(28, [32_767])
  receiver.decode()
}

test "a loud level can undo a delivery, unless it has a figure" {
  expect loud_after_delivery(none) == :needs_more(Request { from: 29, count: 2 })
  expect loud_after_delivery(13) == :delivered("hot")
}

test "any bursts with any figures are taken in, and change no request" (
  usual_figure: NoiseFigure?,
  bursts: List<(Position, List<Level>, NoiseFigure?)>,
) {
  var receiver = Receiver(3, 4, usual_figure), without_figures = Receiver(3, 4)
  for (from, levels, figure) in bursts {
    receiver.receive(from, levels, figure)
    without_figures.receive(from, levels)
  }

  expect receiver.levels_heard == bursts.sum(burst => burst.1.size)
  expect receiver.decode() is :needs_more(_)
  expect receiver.decode() == without_figures.decode()
}
