// A slow, plain spinal code to compare the package with. It holds each guess as a whole list of
// chunks, and sorts them all. It calls none of the package's code.
import crc
import spinal { Level, Receiver, Sender }
import splitmix

import /demo/air { Air }

fn murmur(word: u32) -> u32 {
  first = (word ^ (word >> 16)) *% 0x85eb_ca6b
  second = (first ^ (first >> 13)) *% 0xc2b2_ae35
  second ^ (second >> 16)
}

// The level that the chain generates in a pass, once it has taken in these chunks.
fn plain_level(chunks: [u8], pass: Int) -> Int {
  var state: u32 = 0, seed = u64(pass)
  for chunk in chunks { state = murmur(state +% ((u32(chunk) + 1) *% 0x9e37_79b9)) }
  i8.wrap(murmur(state ^ u32.wrap(splitmix.next(edit seed))) >> 24)
}

fn plain_chunks(message: [u8]) -> List<u8> {
  concat([message, crc.crc32c(0, message).le_bytes()]).flat_map(byte => [byte >> 4, byte & 15])
}

fn plain_step(position: Int, steps: Int) -> Int {
  var hop = steps * 618_034 / 1_000_000
  while hop.gcd(steps) != 1 { hop -= 1 }
  start = Int((i128(splitmix.mix(u64(position / steps))) * steps) >> 64)
  (start + position) * hop % steps
}

data PlainGuess { cost: Int, chunks: List<u8> }

fn plain_decode(size: Size, limit: Size, heard: [Level]) -> List<u8>? {
  if heard.size < size + 4 { return none }
  steps = 2 * (size + 4)
  var guesses: List<PlainGuess> = [PlainGuess { cost: 0, chunks: [] }]
  for step in 0..steps {
    positions = List.filled_by(heard.size, at => at).filter(at => plain_step(at, steps) == step)
    longer = guesses.flat_map(guess => List.filled_by(16, chunk => {
      chunks = guess.chunks + [u8(chunk)]
      distance = positions.sum(at => (heard[at] - plain_level(chunks, at / steps)).pow(2))
      PlainGuess { cost: guess.cost + distance, chunks }
    }))

    guesses = longer.sorted_by(guess => (guess.cost, guess.chunks[..])).first_items(limit)
  }

  for guess in guesses {
    message = List.filled_by(size, at => 16 * guess.chunks[2 * at] + guess.chunks[2 * at + 1])
    if plain_chunks(message) == guess.chunks { return message }
  }

  none
}

type ShortMessage = List<u8> where it.size <= 5
type SmallLimit = Int where 1 <= it <= 40
type Decibels = Int where 0 <= it <= 40

test "the sender agrees with the plain one" (message: List<u8>, position: u32) {
  chunks = plain_chunks(message)
  expected = plain_level(chunks[..plain_step(position, chunks.size) + 1], position / chunks.size)
  expect Sender(message).level(position) == expected
}

// Compares every attempt of a transfer, so it covers those that only just fail or pass.
fn compare_transfer(message: [u8], limit: spinal.GuessLimit, take link: Air) {
  var receiver = Receiver(message.size, limit), heard = List<Level>()
  while receiver.decode() is :needs_more(request) {
    expect plain_decode(message.size, limit, heard) is none
    burst = link.carry(Sender(message).levels(request.from, request.count))
    receiver.receive(request.from, burst)
    heard.extend(burst)
  }

  expect receiver.decode() == :delivered(message)
  expect plain_decode(message.size, limit, heard) is some(bytes) and bytes == message
}

test "the receiver delivers exactly when the plain one does" (
  message: ShortMessage,
  limit: SmallLimit,
  decibels: Decibels,
  seed: u16,
) {
  compare_transfer(message, limit, Air(decibels, seed))
}

test "they agree with 256 guesses too" { compare_transfer("tap", 256, Air(each(8, 20), 1)) }
