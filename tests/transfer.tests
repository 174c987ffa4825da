// `stet test --thorough` damages messages like this, and notes that it may not terminate. It does.
test "a transfer gives up if nothing is ever delivered" {
  expect as_asked("", Receiver(8, limit: 1)) fails :undelivered
}

test "a transfer gives up if nothing is ever heard" {
  expect run("tap", Receiver(3), (_, _, edit _) => {}) fails :undelivered
}

test "a transfer fails if another message is delivered" {
  var receiver = Receiver(3)
  receiver.receive(0, Sender("van").levels(0, 28))
  expect as_asked("tap", receiver) fails :wrong_message
}
