// Checks that static is seldom taken for an empty message, when nobody is sending.
import parallel
import spinal { Level, Receiver }

import /demo/air { Air }

const trials = 2000
const most_deliveries = 2

data FalseDeliveries { count: Size }

// At -15 dB, the noise's root mean square is 416, so the figure is far too small.
fn is_fooled(seed: Int) -> Bool {
  var link = Air(-15, seed), receiver = Receiver(0, usual_figure: 13)
  while receiver.decode() is :needs_more(request) {
    if receiver.levels_heard >= 100 { return false }
    receiver.receive(request.from, link.carry(List.filled(request.count, Level(0))))
  }

  true
}

fn main() {
  count = parallel.filled_by(trials, seed => is_fooled(seed)).count(was_fooled => was_fooled)
  if count > most_deliveries { fail FalseDeliveries { count } }
}
