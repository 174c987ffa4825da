// Checks that a link that loses nothing carries as many bits a level as it should.
import /tests/transfer

const trials = 200
const message_size = 32

data TooSlow { decibels: Int, bits_a_level: F64 }

fn main() {
  for (decibels, least) in [(25, 3.23), (15, 1.85), (5, 0.75)] {
    mean = transfer.mean_levels("{decibels} dB", trials, seed => {
      transfer.of_random_message(message_size, decibels, seed)
    })

    bits_a_level = F64(8 * message_size) / mean
    if bits_a_level < least { fail TooSlow { decibels, bits_a_level } }
  }
}
