// Sparks don't count toward the levels that a try needs. This uses only what the package exports.
import spinal { Level, Outcome, Receiver, Request, Sender }

test "sparks alone don't deliver a message of zeros" {
  var receiver = Receiver(955, limit: 65_536, usual_figure: 13)
  receiver.receive(0, List.filled(1000, Level(32_767)))
  expect receiver.decode() == :needs_more(Request { from: 1000, count: 63 })
}

test "an empty message waits for four levels that aren't sparks" {
  var receiver = Receiver(0, usual_figure: 13)
  receiver.receive(0, List.filled(4, Level(30_000)))
  expect receiver.decode() == :needs_more(Request { from: 4, count: 1 })
  receiver.receive(4, Sender("").levels(4, 3))
  expect receiver.decode() == :needs_more(Request { from: 7, count: 1 })
  receiver.receive(7, Sender("").levels(7, 1))
  expect receiver.decode() == :delivered("")
  expect receiver.levels_heard == 8
}

// Hears the empty message's first three levels, and then this one.
fn with_fourth(level: Level) -> Outcome {
  var receiver = Receiver(0, usual_figure: 13)
  receiver.receive(0, Sender("").levels(0, 3) + [level])
  receiver.decode()
}

test "a spark is at least six figures outside the sender's range" {
  expect with_fourth(each(204, -205)) == :delivered("")
  expect with_fourth(each(205, -206)) == :needs_more(Request { from: 4, count: 1 })
}

test "sparks take places in a window, and don't count there either" {
  var receiver = Receiver(0, usual_figure: 13, window: 4)
  receiver.receive(0, List.filled(20, Level(100)))
  receiver.receive(20, List.filled(4, Level(30_000)))
  expect receiver.decode() == :needs_more(Request { from: 24, count: 2 })
}
