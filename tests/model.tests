// A slow model of the package, to compare it with. It holds each guess as a whole list of chunks,
// and sorts them all. It calls none of the package's code.
import crc
import random
import spinal { GuessLimit, Level, NoiseFigure, Receiver, Sender, WindowSize }
import splitmix

import /demo/air { Air }

fn murmur(word: u32) -> u32 {
  first = (word ^ (word >> 16)) *% 0x85eb_ca6b
  second = (first ^ (first >> 13)) *% 0xc2b2_ae35
  second ^ (second >> 16)
}

// The level that the chain generates in a pass, once it has taken in these chunks.
fn model_level(chunks: [u8], pass: Int) -> Int {
  var state: u32 = 0, seed = u64(pass)
  for chunk in chunks { state = murmur(state +% ((u32(chunk) + 1) *% 0x9e37_79b9)) }
  i8.wrap(murmur(state ^ u32.wrap(splitmix.next(edit seed))) >> 24)
}

fn model_chunks(message: [u8]) -> List<u8> {
  concat([message, crc.crc32c(0, message).le_bytes()]).flat_map(byte => [byte >> 4, byte & 15])
}

// Of the spacings that give each step its own turn, this is the nearest to the golden ratio's two
// whole neighbors. A tie goes to the lower.
fn model_spacing(steps: Int) -> Int {
  golden = steps * 618_034 / 1_000_000
  allowed = List.filled_by(steps, spacing => spacing).filter(spacing => spacing.gcd(steps) == 1)
  allowed.min_by(spacing => max(golden - spacing, spacing - golden - 1)) else panic("1 is allowed")
}

fn model_step(position: Int, steps: Int) -> Int {
  spacing = model_spacing(steps)
  start = Int((i128(splitmix.mix(u64(position / steps))) * steps) >> 64)
  var step = 0
  while step * spacing % steps != (start + position) % steps { step += 1 }
  step
}

data Heard { position: Int, level: Level, figure: NoiseFigure? }

fn as_counted(figure: NoiseFigure) -> Int {
  if figure == 0 { 1 } else if figure > 4096 { 4096 } else { Int(figure) }
}

fn model_cost(heard: Heard, sent: Int) -> Int {
  gap = (heard.level - sent).abs()
  n = as_counted(heard.figure else return gap.pow(2))
  2.pow(24) / n.pow(2) * min(gap, 6 * n).pow(2)
}

fn is_spark(heard: Heard) -> Bool {
  outside = max(Int(heard.level) - 127, -128 - Int(heard.level))
  heard.figure is some(figure) and outside >= 6 * as_counted(figure)
}

data ModelGuess { cost: Int, chunks: List<u8> }

// Returns the message of each final guess whose checksum passes, best first.
fn model_try(size: Size, limit: Size, heard: [Heard]) -> List<List<u8>> {
  if heard.count(sample => not is_spark(sample)) < size + 4 { return [] }
  steps = 2 * (size + 4)
  var guesses: List<ModelGuess> = [ModelGuess { cost: 0, chunks: [] }]
  for step in 0..steps {
    samples = heard.filter(sample => model_step(sample.position, steps) == step)
    longer = guesses.flat_map(guess => List.filled_by(16, chunk => {
      chunks = guess.chunks + [u8(chunk)]
      distance =
        samples.sum(sample => model_cost(sample, model_level(chunks, sample.position / steps)))
      ModelGuess { cost: guess.cost + distance, chunks }
    }))

    guesses = longer.sorted_by(guess => (guess.cost, guess.chunks[..])).first_items(limit)
  }

  guesses.filter_map(guess => {
    message = List.filled_by(size, at => 16 * guess.chunks[2 * at] + guess.chunks[2 * at + 1])
    if model_chunks(message) == guess.chunks { message } else { none }
  })
}

// Levels that deliver nothing get a second try without figures, if only some of them have one.
fn model_tries(size: Size, limit: Size, heard: [Heard]) -> List<List<u8>> {
  passing = model_try(size, limit, heard)
  is_mix = 0 < heard.count(sample => sample.figure is none) < heard.size
  if not passing.is_empty() or not is_mix { return passing }
  model_try(size, limit, heard.map(sample => Heard { ..sample, figure: none }))
}

// A receiver and the model, which hear the same bursts.
type Pair {
  size: Size,
  limit: Size,
  usual_figure: NoiseFigure?,
  window: WindowSize?,
  receiver: Receiver,
  heard: List<Heard> = [],
}

fn Pair.new(
  size: Size,
  limit: GuessLimit,
  usual_figure: NoiseFigure? = none,
  window: WindowSize? = none,
) -> Pair {
  Pair { size, limit, usual_figure, window, receiver: Receiver(size, limit, usual_figure, window) }
}

fn Pair.receive(edit self, from: Int, levels: [Level], figure: NoiseFigure? = none) {
  @receiver.receive(u64(from), levels, figure)
  for offset, level in levels {
    @heard.push(Heard { position: from + offset, level, figure: figure else @usual_figure })
  }
}

// Returns the messages that the model holds, and expects the receiver to deliver the best.
fn Pair.decode(self) -> List<List<u8>> {
  var passing = model_tries(@size, @limit, @heard.last_items(@window else 0))
  if passing.is_empty() { passing = model_tries(@size, @limit, @heard) }
  match passing.first() {
    some(best) => expect @receiver.decode() == :delivered(best)
    none => expect @receiver.decode() is :needs_more(_)
  }

  passing
}

type ShortMessage = List<u8> where it.size <= 5
type SmallLimit = Int where 1 <= it <= 40
type SmallWindow = Int where 1 <= it <= 40
type Decibels = Int where 0 <= it <= 40

test "the sender agrees with the model" (message: List<u8>, position: u32) {
  chunks = model_chunks(message)
  expected = model_level(chunks[..model_step(position, chunks.size) + 1], position / chunks.size)
  expect Sender(message).level(position) == expected
}

// Compares every attempt of a transfer, so it covers those that only just fail or pass.
fn compare_transfer(message: [u8], limit: GuessLimit, take link: Air, window: WindowSize? = none) {
  var pair = Pair(message.size, limit, window: window)
  while pair.receiver.decode() is :needs_more(request) {
    expect pair.decode().is_empty()
    pair.receive(Int(request.from), link.carry(Sender(message).levels(request.from, request.count)))
  }

  expect pair.decode().first() is some(bytes) and bytes == message
}

test "the receiver delivers exactly when the model does" (
  message: ShortMessage,
  limit: SmallLimit,
  decibels: Decibels,
  seed: u16,
) {
  compare_transfer(message, limit, Air(decibels, seed))
}

test "they agree with 256 guesses too" { compare_transfer("tap", 256, Air(each(8, 20), 1)) }

// So few levels leave many steps unheard, and then ties decide which guesses are kept.
test "they agree on scattered bursts, in any order" (
  message: [u8; 2],
  limit: SmallLimit,
  starts: [u16; 8],
) {
  var pair = Pair(message.size, limit)
  for from in starts {
    pair.receive(from, Sender(message).levels(from, 3))
    _ = pair.decode()
  }
}

// These figures may be far from the truth, so the message needn't get through.
test "they agree on bursts with any figures, which overlap and have loud levels" (
  message: [u8; 2],
  limit: SmallLimit,
  seed: u16,
) {
  figures: List<NoiseFigure?> = [none, none, 0, 1, 4, 13, 26, 416, 4096, 65_535]
  var rng = random.stream(seed, 1), link = Air(20, seed)
  var pair = Pair(message.size, limit, figures[rng.below(figures.size)])
  for _ in 0..8 {
    from = rng.below(48)
    var levels = link.carry(Sender(message).levels(u64(from), 6))
    if rng.chance(0.2) { levels[0] = Level(rng.between(-32_768, 32_767)) }
    pair.receive(from, levels, figures[rng.below(figures.size)])
    _ = pair.decode()
  }
}

test "they agree on a transfer with any window" (
  message: [u8; 2],
  limit: SmallLimit,
  window: SmallWindow,
  seed: u16,
) {
  compare_transfer(message, limit, Air(15, seed), window)
}

// The window often delivers one message where all that was heard would deliver the other, or none.
test "they agree on any window, when a second sender takes over among loud levels" (
  messages: [[u8; 2]; 2],
  limit: SmallLimit,
  window: SmallWindow,
  seed: u16,
) {
  figures: List<NoiseFigure?> = [none, none, 4, 13, 416]
  var rng = random.stream(seed, 1), link = Air(30, seed)
  var pair = Pair(2, limit, figures[rng.below(figures.size)], window)
  for burst in 0..6 {
    from = rng.below(100)
    var levels = link.carry(Sender(messages[burst / 3]).levels(u64(from), rng.between(1, 24)))
    if rng.chance(0.2) { levels[0] = Level(rng.between(-32_768, 32_767)) }
    pair.receive(from, levels, figures[rng.below(figures.size)])
    _ = pair.decode()
  }
}

// A few levels have figures and many have none, so any of the four tries can be the first to
// deliver, and a later one would often deliver another message.
test "they agree on the order of tries, when four senders give figures for only some bursts" (
  limit: SmallLimit,
  window: SmallWindow?,
  seed: u16,
) {
  var rng = random.stream(seed, 1), pair = Pair(1, limit, window: window)
  for _ in 0..8 {
    sender = Sender([u8(rng.below(4))])
    from = rng.below(100)
    if rng.chance(0.5) {
      pair.receive(from, sender.levels(u64(from), rng.between(1, 12)), figure: 13)
    } else {
      pair.receive(from, sender.levels(u64(from), rng.between(1, 40)))
    }

    _ = pair.decode()
  }
}

// An empty message wins every tie, so it's delivered almost as soon as a try is allowed.
test "they agree on an empty message, among levels on both sides of a spark's edge" (
  limit: SmallLimit,
  window: SmallWindow?,
  seed: u16,
) {
  figures: List<NoiseFigure?> = [none, 0, 1, 13, 416, 4096, 4097, 65_535]
  var rng = random.stream(seed, 1)
  var pair = Pair(0, limit, figures[rng.below(figures.size)], window)
  for position in 0..12 {
    figure = figures[rng.below(figures.size)]
    outside = 6 * as_counted(figure else pair.usual_figure else 13) + rng.between(-1, 1)
    levels = [Level(127 + outside), Level(-128 - outside), Sender("").level(u64(position))]
    pair.receive(position, [levels[rng.below(3)]], figure)
    _ = pair.decode()
  }
}

// Each message is then exactly as far from what was heard as the other.
fn hearing_both(one: [u8], other: [u8], usual_figure: NoiseFigure? = none) -> Pair {
  var pair = Pair(one.size, 64, usual_figure)
  for message in [one, other] { pair.receive(0, Sender(message).levels(0, 280)) }
  pair
}

test "of two messages that pass and cost the same, the first in dictionary order is delivered" {
  (first, second) = each(("tap", "van"), ("tap", "tar"), ("az!", "ba!"))
  pair = each(hearing_both(first, second), hearing_both(second, first))
  expect pair.decode() == [first.bytes, second.bytes]
}

test "of two messages that pass, the cheaper is delivered" {
  (nearer, further) = each(("tap", "van"), ("van", "tap"), ("tap", "tar"), ("tar", "tap"))
  var pair = hearing_both(nearer, further)
  pair.receive(280, Sender(nearer).levels(280, 7))
  expect pair.decode() == [nearer.bytes, further.bytes]
}

test "a tie between messages that have figures goes to dictionary order too" {
  figure = each(NoiseFigure(4), 400)
  pair = each(hearing_both("tap", "tar", figure), hearing_both("tar", "tap", figure))
  expect pair.decode() == ["tap".bytes, "tar".bytes]
}

test "of two messages that pass, the one that's trusted more is delivered" {
  (trusted, doubted) = each(("tap", "tar"), ("tar", "tap"))
  var pair = Pair(3, 64)
  pair.receive(0, Sender(trusted).levels(0, 280), figure: 40)
  pair.receive(0, Sender(doubted).levels(0, 280), figure: 41)
  expect pair.decode() == [trusted.bytes, doubted.bytes]
}
