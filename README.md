# spinal

A spinal code for Stet. It turns a message into an endless supply of signal levels, so that each message takes only as long as conditions require. Neither end needs to know how good the signal is, but a receiver that's told trusts each burst as far as it deserves.

The sender feeds the message and its checksum through a chain of hashes, four bits at a time, and every state of the chain generates levels. The receiver replays the chain, and keeps the few guesses whose levels are nearest to what it heard. It delivers one whose checksum passes, or else asks for more.

## Using it

Add the package with `stet add DIR radio/spinal`, where DIR is this folder.

```stet
import radio/spinal { Receiver, Sender }

fn main() {
  message = "Bring 22 mm fittings"
  sender = Sender(message)
  var receiver = Receiver(message.size), sent: u64 = 0
  loop {
    match receiver.decode() {
      :delivered(bytes) => {
        Console.print("{bytes.utf8_lossy()}, in {receiver.levels_heard} levels")
        return
      }
      :needs_more(request) => {
        if sent >= 10_000 { break }  // When to give up is your choice.

        // Move on to new positions, since any that were lost may be lost again.
        levels = sender.levels(sent, request.count)
        receiver.receive(sent, levels)  // Your radio goes between these two lines.
        sent += u64(request.count)
      }
    }
  }

  Console.print("out of range")
}
```

| Call | What it does |
|-|-|
| `Sender(message)` | Runs any bytes through the chain. |
| `sender.levels(from, count)` | Returns levels from any position in the stream, each from -128 to 127. `level(position)` returns one. |
| `Receiver(message_size, limit: 256, usual_figure: none, window: none)` | Starts on one message, and holds at most `limit` guesses. `usual_figure` stands for any burst that has no noise figure of its own. `window` is how many of the newest levels to try by themselves. |
| `receiver.receive(from, levels, figure: none)` | Takes in a burst of i16s, with its noise figure if it has one. Bursts may be lost, out of order or sent again. |
| `receiver.decode()` | Returns `:delivered(bytes)` or `:needs_more(request)`. |

Your link has five jobs:
- Carry the message's size and each burst's position.
- Check a size or a request's count that came over the air, since a huge one ends the program. Decoding takes about `size * (8 * limit + 200) + 300 * limit` bytes of memory.
- Keep messages apart. A level doesn't say which message it's from, so a late burst of an earlier one of the same size can deliver that again.
- Scale what's heard back to the sender's range, as a gain control does. Scale its noise figure with it.
- Give every burst a noise figure, its own or the usual one, and then sparks can be passed in as they're heard. If you give no figures, leave out samples that a spark has swamped. Distances are squared, so one such sample that's far louder than the usual noise can take hundreds of passes to outweigh. A window only helps once the whole of it is free of them, so sparks that keep coming call for a figure.

**An empty message is less safe than any other,** so an acknowledgment should carry at least a byte. Its frame is all zeros, checksum included, so it wins every tie, and static can deliver it when nobody is sending.

The demo sends a job to a plumber through simulated noise. It takes 111 levels in the street, and 3,297 in the basement. On a walk up to the street, with the first 100 levels heard in the basement, it takes 746 without noise figures and 203 with them.

    stet build demo/main.stet -o tmp/demo && tmp/demo

## Noise figures

If your radio measures the noise in each burst, pass that in, so that bad levels don't swamp good ones. A figure is the root mean square of the noise, on the sender's scale, as a whole number from 0 to 65,535. To get one from a ratio of signal to noise in decibels, round `73.9 / 10^(decibels / 20)`. That's 4 at 25 dB, 13 at 15 dB and 416 at -15 dB.

A figure has to cover any offset or interference too, since the noise is all that differs between what's heard and what was sent. At 15 dB, with every level 100 too high, it's the square root of `13^2 + 100^2`, or 101. With that figure, or none, 32 bytes take about 1,100 levels. With 13, nothing comes by 100,000.

```stet
import random
import radio/spinal { Level, NoiseFigure, Receiver, Sender }

fn figure_for(decibels: F64) -> NoiseFigure {
  NoiseFigure((73.9 / 10.0.pow(decibels / 20.0)).round().to_int_clamped(0, 65_535))
}

fn main() {
  message = "Bring 22 mm fittings"
  sender = Sender(message)
  var receiver = Receiver(message.size), sent: u64 = 0, rng = random.new(1)
  loop {
    match receiver.decode() {
      :delivered(bytes) => {
        Console.print("{bytes.utf8_lossy()}, in {receiver.levels_heard} levels")
        return
      }
      :needs_more(request) => {
        if sent >= 10_000 { break }

        // This stands in for your radio, which starts in a basement and comes out to the street.
        figure = figure_for(if sent < 100 { -15.0 } else { 25.0 })
        heard = sender.levels(sent, request.count).map(level => {
          Level((F64(level) + F64(figure) * rng.normal()).round().to_int_clamped(-32_768, 32_767))
        })

        receiver.receive(sent, heard, figure)
        sent += u64(request.count)
      }
    }
  }

  Console.print("out of range")
}
```

That prints `Bring 22 mm fittings, in 162 levels`. If the noise changes within a burst, pass it in as several. If it's steady, `Receiver(size, usual_figure: 13)` is all that you need.

With a figure n, a level adds `floor(2^24 / n^2) * min(gap, 6 * n)^2` to a guess's cost, where the gap is its distance from the level that the guess would have sent. So a noisy level counts for less, but still counts, and a spark's harm is bounded. A figure of 0 counts as 1, and any over 4,096 as 4,096. A level with no figure, its own or the usual one, adds `gap^2`.

A level counts as a *spark* if it has a figure, and is at least six figures outside the sender's range. With a figure of 13, that's from 205 up and from -206 down. Sparks say nothing about the message, so they don't count toward the `size + 4` levels that a try needs. They still count as heard, and take places in a window.

These are the mean levels for 100 random 32-byte messages, with the default limit and nothing lost. The last column is what checks/figures.stet holds them to.

| Signal | Figures | Levels | At most |
|-|-|-:|-:|
| 100 levels at -15 dB, then 25 dB | 416, then 4 | 184 | 200 |
| 500 levels at -15 dB, then 25 dB | 416, then 4 | 584 | 625 |
| Turns of 20 levels at 20 dB and -10 dB | 7 and 234 | 234 | 260 |
| 15 dB, with one spark of 30,000 | 13 | 131 | 140 |
| 15 dB, with a spark in one level of 20 | 13 | 138 | 150 |
| 15 dB | 13 for the first burst, then none | 129 | 140 |
| 15 dB | 7, 13 or 26 | 129 to 132 | 140 |
| 25 dB | 2, 4 or 8 | 78 to 84 | 88 |

Figures have limits:
- The receiver takes a figure on trust, and doesn't check it against what it hears.
- A rough one will do, as the table shows, though a long message feels it more. At 25 dB, 1,500 bytes take a fifth more levels with a figure of 2 than with 4. One that's far too small slows a message, or can stop it, since the right guess's gaps are then clipped like any other's. If in doubt, go higher, though a higher figure only clips louder sparks.
- A link that gives any figures should cover every burst, if only by a usual figure. Beside levels that have figures, one with none is trusted least, however clear it was, and a spark in it isn't clipped.

**If only some levels have a figure,** and they deliver nothing, they get a second try as though none had one. So you get a message whenever the same levels would give you one with no figures. No level counts as a spark in that try, and none is clipped. Where every level has a figure, or none has, there's no second try. It has costs:
- An attempt on such a mix may take three times as long as one without figures, and takes 8 more bytes for each level during `decode`.
- It gives a wrong guess a further chance to pass the checksum, which can double the odds of a wrong message.

## Leaving a bad start behind

A job can start badly, when the radio locks on upside down, or a spark gets through with no figure. A receiver goes on paying for those levels long after the air has cleared. Give it a window, which is a number of levels from 1 up, and it delivers a message as soon as that many of the newest are enough, whatever came before them.

```stet
import radio/spinal { Receiver, Sender }

fn main() {
  message = "Bring 22 mm fittings"
  sender = Sender(message)
  var receiver = Receiver(message.size, window: 120), sent: u64 = 0
  loop {
    match receiver.decode() {
      :delivered(bytes) => {
        Console.print("{bytes.utf8_lossy()}, in {receiver.levels_heard} levels")
        return
      }
      :needs_more(request) => {
        if sent >= 10_000 { break }

        // This stands in for your radio, which hears a spark in its first burst.
        var heard = sender.levels(sent, request.count)
        if sent == 0 { heard[20] = 30_000 }

        receiver.receive(sent, heard)
        sent += u64(request.count)
      }
    }
  }

  Console.print("out of range")
}
```

That prints `Bring 22 mm fittings, in 143 levels`.

- The newest levels are the last that you passed in, whatever their positions. Within a burst, later ones are newer, and one that arrives twice takes two places. Each keeps its position and its figure.
- `decode` tries the window first, and gives it a second try if only some of its levels have figures. If that delivers nothing, it tries all that has been heard, so no window makes a message take more levels than it would without one.
- `levels_heard` and the requests go by everything that has arrived.

**To choose a window,** take the levels that a message needs in the weakest signal that you expect once the air has cleared, and add half. A 32-byte message needs about 80 at 25 dB, 130 at 15 dB and 320 at 5 dB, so 200 suits 15 dB. For other sizes, those grow roughly in proportion to `size + 4`. A window that's too small is never enough, and doesn't help. One that's too large takes longer to be rid of the bad levels. If in doubt, go larger.

Those numbers assume that nothing is lost, so measure with your link's own loss. At 25 dB, 1,500 bytes need about 3,500 levels, which suggests a window of about 5,000. With half of the levels lost at random, they need 7,500 to 8,000 to be heard, so that window is too small, and 12,000 suits.

These are the mean levels for 100 random 32-byte messages at 15 dB, with the default limit and nothing lost. checks/window.stet holds a window of 200 to at most 140, 235 and 1,230.

| Window | A good start | A spark at position 20, with no figure | The first 1,000 upside down, with a figure of 13 |
|-:|-:|-:|-:|
| None | 129 | 16,667 | 1,880 |
| 100 | 129 | 16,667 | 1,880 |
| 150 | 129 | 179 | 1,216 |
| 200 | 129 | 229 | 1,216 |
| 400 | 129 | 424 | 1,334 |
| 1,000 | 129 | 1,044 | 1,567 |

A window has costs and limits:
- A whole window has to be free of sparks that have no figure, so sparks that keep coming call for a figure. For 32 bytes at 15 dB, with a window of 200 and a level of 30,000 in every 100, nothing comes by 100,000 levels. With a usual figure of 13, it takes about 130.
- It saves no memory, since older levels are still kept. Each level in it takes 16 bytes or more besides, and 8 or more during `decode`. Room that isn't filled takes none.
- Once a level has left it, an attempt may search twice as often, which gives a wrong guess twice the chances to pass the checksum. At the default limit, that takes up to about twice as long. At a limit of 1, a very large window can take five or six times as long, since its levels are filed again for each attempt.
- It doesn't keep messages apart. When the window isn't enough, an earlier message's levels can still deliver that.

## Listening in time slots

A handset may sleep while the sender streams. Loss that repeats regularly can delay a message of any size, but doesn't shut it out.

With no noise and the default limit, a message is delivered once `16 * (size + 4)` levels have been heard, for every combination of:
- a size from 0 to 128 bytes
- bursts of 1, 8, 16, 32, 36 or 64 levels
- one burst heard in every 2, 3 or 4, starting with any of the first 2, 3 or 4 in the stream

That's tested with one random message for each combination (checks/listening.stet), and isn't proved. So that it doesn't rest on a lucky message, the check also makes sure that no two neighboring states go unheard.

The promise stops here:
- For other sizes, patterns and limits, for a handset that joins later, or with noise, no count is promised, so keep sending. Other periods and starting points are only sampled by the tests.
- The sender has to move on to new positions. A request stays the same until something more arrives, so sending just that again won't help if those positions are always lost.
- The order of the levels is no secret, so a jammer that follows it can still shut a message out.

## Rate and speed

These are means for 32-byte messages with 256 guesses and no noise figures, in Gaussian noise, on one server core with AVX-512. The checksum's bits aren't counted as carried. The sender makes 200 million levels a second.

| Signal to noise | Bits a level | Shannon's limit | Last `decode` | All of a message's `decode`s |
|-:|-:|-:|-:|-:|
| 25 dB | 3.30 | 4.15 | 0.4 ms | 4 ms |
| 15 dB | 1.99 | 2.51 | 0.4 ms | 7 ms |
| 5 dB | 0.80 | 1.03 | 0.5 ms | 14 ms |
| -5 dB | 0.14 | 0.20 | 1.0 ms | 35 ms |

    stet build bench/main.stet -o tmp/bench && tmp/bench

With noise figures, an attempt takes about as long in a clear signal, and up to about 1.5 times as long in a very weak one. If only some levels have a figure, it may take three times as long. All times here are for native builds.

No size of message is unlucky, so there's no need to pad one. From 0 to 1,500 bytes, with the default limit, nothing lost and each request answered as asked, random messages take on average at most:
- `1.65 * (size + 4)` levels with no noise
- `2.45 * (size + 4)` levels at 25 dB, with no noise figure or the true one

That's tested, and isn't proved. slow/every_size.stet checks both bounds at every one of those sizes, with 20 random messages each and no noise figure, and is run by hand. The usual tests do the same for each size up to 50 bytes and a few larger ones, and try three sizes with a noise figure (checks/clear_signal.stet). They also check, at every size, that part of a pass leaves no long run of states unheard, which is what would make a size unlucky (src/schedule.tests).

Time grows in proportion to the size and the limit. At 15 dB, 1,500 bytes take under a second in all, and 64 KiB take 140 MB and about 20 seconds, so cut long data into packets.

## On the air

A frame is the message and its CRC-32C (src/frame.stet). Each half byte gives a 32-bit state, and each state gives one level in each *pass* (src/chain.stet). A pass visits the states in a scattered order, each about 0.618 of a pass after its neighbor, and a hash of its number picks where it starts (src/schedule.stet). None of this is secret or signed, so anyone can read or forge a message.

## What's proved

These follow a level from `receive` to the message that `decode` delivers, for every size and limit, with noise figures or without, and with any window or none.

- **Filing.** Each level that's received is filed under its own step and pass, once for each time that it arrives. It keeps its burst's figure, or else has the usual one. None is forgotten in the first 4 billion, whatever their figures. After that, levels are only forgotten if a cost could overflow, and the receiver keeps its usual figure and the size of its window. That it then starts afresh, with an empty window, is only tested.
- **The limit.** `decode` searches at most once, or twice with a window, and at most twice as often if only some levels have figures. It makes one search after the other. No step of a search keeps more guesses than your limit. The scratch prices of each guess's 16 branches don't count as guesses.
- **Costs.** A guess costs exactly the sum of what each level from its steps adds, by the formula under Noise figures. With no figures, or in a second try, that's the squared distance from its levels to what was heard. The order in which levels arrive changes no cost, except by deciding which are in a window, or are forgotten.
- **Sparks.** No level that has a figure adds more than `36 * 2^24` to a guess's cost. One that's at least six figures outside the sender's range adds the same to every guess of the same length (src/proofs/figures.stet). In a second try no level has a figure, so this doesn't cover one.
- **Keeping the cheapest.** At each step, a guess is kept exactly when fewer than `limit` of its rivals beat it. The cheaper one wins, and a tie goes to dictionary order over all of their bits. src/plain.stet says this in a few lines, and the decoder is proved to match it.
- **The window.** It holds exactly the newest levels, each with its position and figure. If a receiver with the same size and limit, and no window, would deliver a message from just those, this one delivers that message, whatever came before. If not, this one delivers whatever that receiver would from all that was heard. So a window never holds a message back (src/proofs/window.stet).
- **The answer.** No message is delivered with a failing checksum. `decode` tries the levels in the window, and then all that were heard. Each gets a second try without figures, straight after its first, only if some of its levels have a figure and some have none. A try needs at least `size + 4` levels that aren't sparks, and in a second try all count. Of the guesses that it keeps to the end, it delivers the cheapest whose checksum passes, with the same rule for ties. If no try delivers, `decode` asks for at least one more level, starting after the furthest that has arrived.
- **A figure on only some levels.** If some of the levels in the window have a figure and some have none, a message is delivered whenever just those levels would deliver one with no figures and no window. The same goes for all that were heard. It may be a different message, if an earlier try has one (src/proofs/figures.stet).
- **Delivery.** Once `size + 4` levels that aren't sparks have been heard, your message is delivered in either of two cases, unless the levels in a window deliver a different one first (src/proofs/delivery.stet).
  - There's no noise, and for each four bits of the frame, each of the 15 other values would have changed some level that was heard from that step. It doesn't matter what else was lost, late or repeated.
  - There's noise, but at every step the right guess costs less than any other of that length.
- **No crashes.** `receive` and `decode` always return and never panic, whatever the levels, positions and figures, as long as memory lasts.
- **Passes.** A whole pass visits every step exactly once. Only the last one before positions wrap at 2^64 may be cut short.
- **Sending more.** A sender's level depends only on its position, so sending more never changes what was sent. Every position has a level from -128 to 127, and working it out can't panic or allocate.

The proofs stop here:
- They don't say that either case of delivery ever comes about, or that the levels in a window are ever enough. That depends on the hashes and the noise, and is only tested.
- A message whose checksum passes may not be yours. A late burst of an earlier message can deliver that one, and in a window it can win over any number of your own levels.
- A wrong guess can also pass the checksum by chance, about `limit` times in 2^32 attempts, which is once in 17 million at the default limit. A noisy message takes tens of attempts, so at 50 each, about one message in 340,000 is wrong. A window can double that, and so can a figure on only some levels, so both together can make it four times as likely.
- Those odds don't hold when levels say so little that most guesses tie. Ties go to the frames that are nearest to all zeros, and for an empty message, or a few other sizes at a high limit, one of those passes. Not counting sparks can't stop every such delivery.
- A receiver keeps each level in 8 bytes or more, so one that never gives up can run out of memory. `Receiver(size)` can also panic or run out of memory if the size is absurd, so check it first.
- The claims use the code's own hashes and order of steps, so they'd still hold if those changed at both ends.
- They take Stet's standard library, including its CRC-32C, to do what it claims.

## What's only tested

- That the levels on the air stay the same, and that the hashes mix well. Both ends are compared with a slow, plain model, attempt by attempt, including scattered bursts, mixed figures, windows and two senders at once.
- That messages get through noise, interference and loss, whether random or regular, and take fewer levels when the signal is clearer. So is the reason that regular loss can't shut one out, which is that evenly spaced positions reach every step.
- How many levels a request asks for, and that the first starts at 0.
- That no size of message is unlucky, as above.
- That 100 levels of static at -15 dB, with a usual figure of 13, deliver an empty message in at most 2 runs of 2,000 (checks/static.stet).
- That figures save as many levels as the table says, and change no request. The example of an offset was measured by hand.
- That a window of 200 keeps within the bounds above, and that a window changes no request's size. The table's other rows, a window's time and memory, and the examples of loss and of sparks that keep coming were measured by hand.
- That an attempt with figures takes at most twice as long as one without, or three times if only some levels have one, on a sample of signals, figures and limits (checks/timed/figure_time.stet).
- That with nothing lost, 32-byte messages average at least 3.23 bits a level at 25 dB, 1.85 at 15 dB and 0.75 at 5 dB (checks/rate.stet).
- That with nothing lost, messages of 3, 20 and 45 bytes together take at most 5% more levels or decoding work than if every pass went in the same order, at each of those ratios (checks/fixed_order.stet). The work is counted, and isn't timed.
- That an attempt at 32 KiB takes at most twice as long for each byte as one at 512 bytes (checks/timed/long_message.stet).
- That making a sender and a receiver takes at most a fiftieth as long as one attempt, at 1,500 bytes and at 64 KiB, with the default limit (checks/timed/setup_time.stet).
- That the first example delivers or gives up, over radios that lose levels, and that the other two print what's shown (test/readme.sh).
- That a receiver still gets its message after starting afresh. The test begins near the limit, and doesn't send 4 billion levels.
