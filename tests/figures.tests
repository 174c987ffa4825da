// Bursts that come with noise figures, using only what the package exports.
import spinal { Level, NoiseFigure, Outcome, Position, Receiver, Request, Sender }

import ./helpers { hot_after_loud, hot_or_gas }
import ./transfer

test "the burst with the lower figure is believed" {
  expect hot_or_gas(Receiver(3), hot: 4, gas: 400) == :delivered("hot")
  expect hot_or_gas(Receiver(3), hot: 400, gas: 4) == :delivered("gas")
}

test "the usual figure stands for a burst that has none, and for no other" {
  expect hot_or_gas(Receiver(3, usual_figure: 4), hot: none, gas: 400) == :delivered("hot")
  expect hot_or_gas(Receiver(3, usual_figure: 400), hot: none, gas: 4) == :delivered("gas")
}

test "a burst with no figure at all is trusted least" {
  expect hot_or_gas(Receiver(3), hot: none, gas: 400) == :delivered("gas")
}

test "with no noise, a message takes as many levels whatever the usual figure" {
  figures: List<NoiseFigure?> = [0, 1, 4096, 65_535, none]
  receiver = Receiver(8, usual_figure: figures[each(0..5)])
  expect transfer.as_asked("stopcock", receiver).levels_heard == 13
}

test "sparks count as heard, and do no harm" {
  receiver = hot_after_loud(Receiver(3, usual_figure: 13))
  expect receiver.decode() == :delivered("hot")
  expect receiver.levels_heard == 1028
}

test "loud levels that have no figure swamp what follows" {
  expect hot_after_loud(Receiver(3)).decode() == :needs_more(Request { from: 1028, count: 65 })
}

// Hears enough of "hot" to deliver it, and then one level that's as loud as can be.
fn loud_after_delivery(usual_figure: NoiseFigure?) -> Outcome {
  var receiver = Receiver(3, usual_figure: usual_figure)
  receiver.receive(0, Sender("hot").levels(0, 28))
  expect receiver.decode() == :delivered("hot")
  receiver.receive(28, [32_767])
  receiver.decode()
}

test "a loud level can undo a delivery, unless it has a figure" {
  expect loud_after_delivery(none) == :needs_more(Request { from: 29, count: 2 })
  expect loud_after_delivery(13) == :delivered("hot")
}

test "any bursts with any figures are taken in, and change no request" (
  usual_figure: NoiseFigure?,
  bursts: List<(Position, List<Level>, NoiseFigure?)>,
) {
  var receiver = Receiver(3, 4, usual_figure), without_figures = Receiver(3, 4)
  for (from, levels, figure) in bursts {
    receiver.receive(from, levels, figure)
    without_figures.receive(from, levels)
  }

  expect receiver.levels_heard == bursts.sum(burst => burst.1.size)
  expect receiver.decode() is :needs_more(_)
  expect receiver.decode() == without_figures.decode()
}
