// Sends one message to a plumber's handset in five places. Neither end is told how good the signal
// is.
import spinal { Receiver, Sender }

import ./air { Air }

const message = "Burst pipe at 14 Mill Lane. Bring 22 mm fittings."

data Place { name: Str, decibels: Int }

const places = [
  Place { name: "street", decibels: 25 },
  Place { name: "kitchen", decibels: 15 },
  Place { name: "stairwell", decibels: 5 },
  Place { name: "basement", decibels: -5 },
  Place { name: "boiler pit", decibels: -15 },
]

// Sends what the receiver asks for until it has the message. Returns that, and the levels it took.
fn send(edit link: Air) -> (List<u8>, Size) {
  sender = Sender(message)
  var receiver = Receiver(message.size)
  loop {
    match receiver.decode() {
      :delivered(bytes) => return (bytes, receiver.levels_heard)
      :needs_more(request) => {
        receiver.receive(request.from, link.carry(sender.levels(request.from, request.count)))
      }
    }
  }
}

fn main() {
  for place in places {
    var link = Air(place.decibels, seed: 1)
    (bytes, levels) = send(edit link)
    Console.print("{place.name} ({place.decibels} dB), {levels} levels: {bytes.utf8_lossy()}")
  }
}
