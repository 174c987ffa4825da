// Sends one message to a plumber's handset in five places, where neither end is told how good the
// signal is. Then sends it on a walk from the basement to the street, with and without noise
// figures.
import spinal { Receiver, Sender }

import ./air { Air }

const message = "Burst pipe at 14 Mill Lane. Bring 22 mm fittings."

data Place { name: Str, decibels: Int }

const street = Place { name: "street", decibels: 25 }
const basement = Place { name: "basement", decibels: -5 }

// How many levels are heard before the plumber gets to the street.
const levels_in_basement = 100

const places = [
  street,
  Place { name: "kitchen", decibels: 15 },
  Place { name: "stairwell", decibels: 5 },
  basement,
  Place { name: "boiler pit", decibels: -15 },
]

// Sends what the receiver asks for until it has the message. Returns that, and the levels it took.
fn send(edit link: Air) -> (List<u8>, Size) {
  sender = Sender(message)
  var receiver = Receiver(message.size)
  loop {
    match receiver.decode() {
      :delivered(bytes) => return (bytes, receiver.levels_heard)
      :needs_more(request) => {
        receiver.receive(request.from, link.carry(sender.levels(request.from, request.count)))
      }
    }
  }
}

// Does the same while the plumber walks up. A burst ends where the noise changes.
fn send_on_walk(has_figures: Bool) -> (List<u8>, Size) {
  sender = Sender(message)
  var receiver = Receiver(message.size), link = Air(basement.decibels, seed: 1)
  loop {
    match receiver.decode() {
      :delivered(bytes) => return (bytes, receiver.levels_heard)
      :needs_more(request) => {
        left_in_basement = levels_in_basement - receiver.levels_heard
        if left_in_basement == 0 { link.set_ratio(street.decibels) }
        count = if left_in_basement > 0 {
          min(request.count, left_in_basement)
        } else {
          request.count
        }

        burst = link.carry(sender.levels(request.from, count))
        receiver.receive(request.from, burst, if has_figures { link.figure() } else { none })
      }
    }
  }
}

fn main() {
  for place in places {
    var link = Air(place.decibels, seed: 1)
    (bytes, levels) = send(edit link)
    Console.print("{place.name} ({place.decibels} dB), {levels} levels: {bytes.utf8_lossy()}")
  }

  for (has_figures, label) in [(false, "without figures"), (true, "with figures")] {
    (bytes, levels) = send_on_walk(has_figures)
    Console.print("basement to street {label}, {levels} levels: {bytes.utf8_lossy()}")
  }
}
