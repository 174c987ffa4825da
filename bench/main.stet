// Measures how many levels a message takes, and how long each end spends on them.
import spinal { Sender }
import extra/timing

import /demo/air
import /tests/transfer

const trials = 100

fn report_transfers(message_size: Size, decibels: Int) {
  start = Clock.monotonic()
  receivers =
    List.filled_by(trials, seed => transfer.of_random_message(message_size, decibels, seed))
  transferred = Clock.monotonic()
  delivered = receivers.count(receiver => receiver.decode() is :delivered(_))
  last_attempt = (Clock.monotonic() - transferred) / delivered

  rate = F64(trials * 8 * message_size) / F64(receivers.sum(receiver => receiver.levels_heard))
  Console.print(
    "{message_size} bytes at {decibels} dB: {rate.to_fixed(2)} bits a level"
      + " (limit {air.capacity(decibels).to_fixed(2)}), last attempt {last_attempt},"
      + " all attempts {(transferred - start) / trials}"
  )
}

fn report_sender() {
  sender = Sender(List.filled(32, u8(7)))
  counts = timing.inputs_with_size([4096], "levels", count => count)
  report =
    timing.run((edit bench) => bench.time("sender", counts, count => sender.levels(0, count)))
  Console.print(report.text())
}

fn main() {
  for message_size in [32, 128] {
    for decibels in [25, 15, 5, -5] { report_transfers(message_size, decibels) }
  }

  report_sender()
}
