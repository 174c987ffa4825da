// Checks README.md's bounds for a clear signal at every size that it gives them for. This takes
// over an hour of one core's time, so the gate doesn't run it.
//
//     stet build slow/every_size.stet -o tmp/every_size && tmp/every_size
import /checks/clear_signal

fn main() {
  for message_size in 0..=1500 { clear_signal.check_size(message_size) }
}
