# spinal

A spinal code for Stet. It turns a message into an endless supply of signal levels, so that each message takes only as long as conditions require. Neither end needs to know how good the signal is.

The sender feeds the message and its checksum through a chain of hashes, four bits at a time, and every state of the chain generates levels. The receiver replays the chain, and keeps the few guesses whose levels are nearest to what it heard. It delivers one whose checksum passes, or else asks for more.

## Using it

Add the package with `stet add DIR radio/spinal`, where DIR is this folder.

```stet
import radio/spinal { Receiver, Sender }

fn main() {
  message = "Bring 22 mm fittings"
  sender = Sender(message)
  var receiver = Receiver(message.size), sent: u64 = 0
  loop {
    match receiver.decode() {
      :delivered(bytes) => {
        Console.print("{bytes.utf8_lossy()}, in {receiver.levels_heard} levels")
        return
      }
      :needs_more(request) => {
        if sent >= 10_000 { break }  // When to give up is your choice.

        // Move on to new positions, since any that were lost may be lost again.
        levels = sender.levels(sent, request.count)
        receiver.receive(sent, levels)  // Your radio goes between these two lines.
        sent += u64(request.count)
      }
    }
  }

  Console.print("out of range")
}
```

| Call | What it does |
|-|-|
| `Sender(message)` | Runs any bytes through the chain. |
| `sender.levels(from, count)` | Returns levels from any position in the stream, each from -128 to 127. `level(position)` returns one. |
| `Receiver(message_size, limit: 256)` | Starts on one message, and holds at most `limit` guesses. |
| `receiver.receive(from, levels)` | Takes in a burst of i16s. Bursts may be lost, out of order or sent again. |
| `receiver.decode()` | Returns `:delivered(bytes)` or `:needs_more(request)`. |

Your link has five jobs:
- Carry the message's size and each burst's position.
- Check a size or a request's count that came over the air, since a huge one ends the program. Decoding takes about `size * (8 * limit + 200) + 300 * limit` bytes of memory.
- Keep messages apart. A level doesn't say which message it's from, so a late burst of an earlier one of the same size can deliver that again.
- Scale what's heard back to the sender's range, as a gain control does.
- Leave out samples that a spark has swamped. Distances are squared, so one sample that's far louder than the usual noise can take hundreds of passes to outweigh.

The demo sends a job to a plumber through simulated noise. It takes 111 levels in the street, and 3,297 in the basement.

    stet build demo/main.stet -o tmp/demo && tmp/demo

## Listening in time slots

A handset may sleep while the sender streams. Loss that repeats regularly can delay a message of any size, but doesn't shut it out.

With no noise and the default limit, a message is delivered once `16 * (size + 4)` levels have been heard, for every combination of:
- a size from 0 to 128 bytes
- bursts of 1, 8, 16, 32, 36 or 64 levels
- one burst heard in every 2, 3 or 4, starting with any of the first 2, 3 or 4 in the stream

That's tested with one random message for each combination (checks/listening.stet), and isn't proved. So that it doesn't rest on a lucky message, the check also makes sure that no two neighboring states go unheard.

The promise stops here:
- For other sizes, patterns and limits, for a handset that joins later, or with noise, no count is promised, so keep sending. Other periods and starting points are only sampled by the tests.
- The sender has to move on to new positions. A request stays the same until something more arrives, so sending just that again won't help if those positions are always lost.
- The order of the levels is no secret, so a jammer that follows it can still shut a message out.

## Rate and speed

These are means for 32-byte messages with 256 guesses, in Gaussian noise, on one server core with AVX-512. The checksum's bits aren't counted as carried. The sender makes 200 million levels a second.

| Signal to noise | Bits a level | Shannon's limit | Last `decode` | All of a message's `decode`s |
|-:|-:|-:|-:|-:|
| 25 dB | 3.30 | 4.15 | 0.4 ms | 4 ms |
| 15 dB | 1.99 | 2.51 | 0.4 ms | 7 ms |
| 5 dB | 0.80 | 1.03 | 0.5 ms | 14 ms |
| -5 dB | 0.14 | 0.20 | 1.0 ms | 35 ms |

    stet build bench/main.stet -o tmp/bench && tmp/bench

No size of message is unlucky, so there's no need to pad one. From 0 to 1,500 bytes, with the default limit, nothing lost and each request answered as asked, random messages take on average at most:
- `1.65 * (size + 4)` levels with no noise
- `2.45 * (size + 4)` levels at 25 dB

That's tested, and isn't proved. slow/every_size.stet checks both figures at every one of those sizes, with 20 random messages each, and is run by hand. The usual tests do the same for each size up to 50 bytes and a few larger ones (checks/clear_signal.stet). They also check, at every size, that part of a pass leaves no long run of states unheard, which is what would make a size unlucky (src/schedule.tests).

Time grows in proportion to the size and the limit. At 15 dB, 1,500 bytes take under a second in all, and 64 KiB take 140 MB and about 20 seconds, so cut long data into packets.

## On the air

A frame is the message and its CRC-32C (src/frame.stet). Each half byte gives a 32-bit state, and each state gives one level in each *pass* (src/chain.stet). A pass visits the states in a scattered order, each about 0.618 of a pass after its neighbor, and a hash of its number picks where it starts (src/schedule.stet). None of this is secret or signed, so anyone can read or forge a message.

## What's proved

These follow a level from `receive` to the message that `decode` delivers, for every size and limit.

- **Filing.** Each level that's received is filed under its own step and pass, once for each time that it arrives. None is forgotten in the first 4 billion. After that, if a cost could overflow, the receiver forgets them and starts afresh.
- **The limit.** `decode` makes at most one beam, with your limit, and a beam never holds more guesses than its limit. The scratch prices of each guess's 16 branches don't count as guesses.
- **Keeping the cheapest.** A guess costs the exact squared distance from its levels to what was heard. At each step, it's kept exactly when fewer than `limit` of its rivals beat it. The cheaper one wins, and a tie goes to dictionary order over all of their bits. src/plain.stet says this in a few lines, and the decoder is proved to match it.
- **The answer.** What's delivered is a guess that was kept to the end, and whose checksum passes. Once `size + 4` levels have been heard, `decode` delivers whenever there's such a guess, and picks the cheapest, with the same rule for ties. Otherwise it asks for at least one more level, starting after the furthest that has arrived.
- **Delivery.** Once that many have been heard, your message is delivered in either of two cases (src/proofs/delivery.stet).
  - There's no noise, and for each four bits of the frame, each of the 15 other values would have changed some level that was heard from that step. It doesn't matter what else was lost, late or repeated.
  - There's any noise, but each start of the frame is nearer to what was heard than every other guess of that length.
- **No crashes.** `receive` and `decode` always return and never panic, whatever the levels and positions, as long as memory lasts.
- **Passes.** A whole pass visits every step exactly once. Only the last one before positions wrap at 2^64 may be cut short.
- **Sending more.** A sender's level depends only on its position, so sending more never changes what was sent. Every position has a level from -128 to 127, and working it out can't panic or allocate.

The proofs stop here:
- They don't say that either case of delivery ever comes about. That depends on the hashes and the noise, and is only tested.
- A wrong guess can still pass the checksum by chance, about `limit` times in 2^32 attempts, which is once in 17 million at the default limit. A noisy message takes tens of attempts, so at 50 each, about one message in 340,000 is wrong. The checksum is checked on every delivery.
- A receiver keeps each level in 8 bytes or more, so one that never gives up can run out of memory. `Receiver(size)` can also panic or run out of memory if the size is absurd, so check it first.
- The claims use the code's own hashes and order of steps, so they'd still hold if those changed at both ends.
- They take Stet's standard library, including its CRC-32C, to do what it claims.

## What's only tested

- That the levels on the air stay the same, and that the hashes mix well. Both ends are compared with a slow, plain model, attempt by attempt, including scattered bursts and two senders at once.
- That messages get through noise, interference and loss, whether random or regular, and take fewer levels when the signal is clearer. So is the reason that regular loss can't shut one out, which is that evenly spaced positions reach every step.
- How many levels a request asks for, that the first starts at 0, and that nothing is decoded before `size + 4` levels.
- That no size of message is unlucky, as above.
- That with nothing lost, 32-byte messages average at least 3.23 bits a level at 25 dB, 1.85 at 15 dB and 0.75 at 5 dB (checks/rate.stet).
- That with nothing lost, messages of 3, 20 and 45 bytes together take at most 5% more levels or decoding work than if every pass went in the same order, at each of those ratios (checks/fixed_order.stet). The work is counted, and isn't timed.
- That an attempt at 32 KiB takes at most twice as long for each byte as one at 512 bytes (checks/long_message.stet).
- That making a sender and a receiver takes at most a fiftieth as long as one attempt, at 1,500 bytes and at 64 KiB, with the default limit (checks/setup_time.stet).
- That the example above delivers or gives up, over radios that lose levels (test/readme.sh).
- That a receiver still gets its message after starting afresh. The test begins near the limit, and doesn't send 4 billion levels.
