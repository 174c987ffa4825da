# spinal

This is a Stet package for sending short messages over a radio link whose quality you can't predict. A plumber's handset may have a clear signal in the street and almost none in a basement, and any fixed rate is too slow for one or too fast for the other. With this package, the sender keeps transmitting until the receiver has the message, so each message takes only as long as conditions require. Neither end has to know how good the signal is.

It's for programmers who are writing a link layer or a simulation of one, and who can send and measure raw signal levels. It turns bytes into levels and back, and you provide the radio.

## Sending and receiving a message

Start in an empty folder, with this package beside it in a folder called spinal. Make a program, and add the package to it.

```sh
stet new . tool empty
stet add ../spinal radio/spinal
```

Replace src/main.stet with this program, which plays both ends of the link.

```stet
import radio/spinal { Receiver, Sender }

fn main() {
  message = "Bring 22 mm fittings"
  sender = Sender(message)
  var receiver = Receiver(message.size), sent: u64 = 0
  loop {
    match receiver.decode() {
      :delivered(bytes) => {
        Console.print("{bytes.utf8_lossy()}, in {receiver.levels_heard} levels")
        return
      }
      :needs_more(request) => {
        if sent >= 10_000 { break }  // When to give up is your choice.

        // Move on to new positions, since any that were lost may be lost again.
        levels = sender.levels(sent, request.count)
        receiver.receive(sent, levels)  // Your radio goes between these two lines.
        sent += u64(request.count)
      }
    }
  }

  Console.print("out of range")
}
```

Then run it.

```sh
stet run
```

That prints `Bring 22 mm fittings, in 30 levels`.

| Call | What it does |
|-|-|
| `Sender(message)` | Makes a sender for any bytes. |
| `sender.levels(from, count)` | Returns levels from any position in an endless stream, each from -128 to 127. `level(position)` returns one. |
| `Receiver(message_size, limit: 256, usual_figure: none, window: none)` | Makes a receiver for one message, which holds at most `limit` guesses at it. |
| `receiver.receive(from, levels, figure: none)` | Takes in a burst of levels, as i16s. Bursts may be lost, out of order or sent again. |
| `receiver.decode()` | Makes one *attempt*, and returns `:delivered(bytes)` or `:needs_more(request)`. |
| `receiver.levels_heard` | Counts every level that has arrived. |

[Noise figures](#noise-figures) and [windows](#windows) are optional, and are explained below.

### What your link has to do

- Carry the message's size and each burst's position.
- Check a size or a request's count that came over the air, since a huge one ends the program. Decoding takes about `size * (8 * limit + 200) + 300 * limit` bytes of memory.
- Scale what's heard back to the sender's range, as a gain control does.
- Move on to new positions. A request stays the same until something more arrives, so repeating it won't help if those positions are always lost.
- Give up at some point. A receiver keeps each level in 8 bytes or more, so it can run out of memory.
- Keep messages apart. A level doesn't say which message it's from, so a late burst of an earlier one of the same size can deliver that again.
- Leave out levels that are far louder than the usual noise, or else give noise figures. It can take thousands of good levels to outweigh one.

### When a message can be wrong

- A wrong guess can pass the checksum by chance, about `limit` times in 2^32 attempts, which is once in 17 million at the default limit. A noisy message takes tens of attempts, so at 50 each, about one message in 340,000 is wrong. A window can double that, and so can a figure on only some levels, so both together can make it four times as likely.
- Those odds don't hold when the levels say so little that most guesses tie. Ties go to the guesses that are nearest to all zeros, and at a high limit, there are a few sizes at which one of those passes.
- **An empty message is less safe than any other,** so an acknowledgment should carry at least a byte. Even its checksum is all zeros, so it wins every tie, and static can deliver it when nobody is sending.
- Nothing is secret or signed, so anyone can read or forge a message, and a jammer that follows the order of the levels can shut one out.

## How it works

This is a *spinal code*. A *frame* is the message and its CRC-32C checksum (src/frame.stet). The sender feeds the frame through a chain of hashes, four bits at each *step*, and each step's 32-bit state gives one level in each *pass* (src/chain.stet). A pass visits the steps in a scattered order, each about 0.618 of a pass after its neighbor, and a hash of its number picks where it starts (src/schedule.stet).

The receiver replays the chain in a *search*, which keeps the cheapest guesses at each step. Each level adds to a guess's *cost* the square of its *gap*, which is how far it is from the level that the guess would have sent. An attempt makes one *try* of all that has been heard, or up to four tries with figures and a window. A try searches once if it has at least `size + 4` levels.

## What's proved

The compiler proves these for every size and limit, with or without figures and a window. The claims are on the calls in spinal.stet and in proved.stet, and src/plain.stet defines what the decoder has to do.

- **The checksum.** No message is delivered with a failing checksum.
- **Sending more.** A sender has one fixed level for every position, from -128 to 127, so sending more never changes what was sent. Working out a level can't panic or allocate.
- **Passes.** A whole pass visits every step exactly once. Only the last one before positions wrap at 2^64 may be cut short.
- **Filing.** Each level is filed under its own step and pass, with its figure, once for each time that it arrives. None is forgotten in the first 4 billion. After that, levels are only forgotten if a cost could overflow, and the receiver keeps its settings.
- **Costs.** A guess costs exactly the sum of what the levels from its steps add. The order in which levels arrive changes no cost, except by deciding which are in a window or are forgotten.
- **The limit.** No step of a search keeps more guesses than your limit, though it prices 16 branches of each. An attempt searches at most once, or twice with a window, and at most twice as often if only some levels have figures. It makes one search after the other.
- **Keeping the cheapest.** At each step, a guess is kept exactly when fewer than `limit` of its rivals beat it. The cheaper one wins, and a tie goes to dictionary order over all of their bits.
- **The answer.** Of the guesses that a try keeps to the end, it delivers the best whose checksum passes. If no try delivers, `decode` asks for at least one more level, starting after the furthest that has arrived.
- **Delivery.** Once `size + 4` levels have been heard, not counting [sparks](#sparks), your message is delivered in either of two cases, unless a window delivers a different one first.
  - There's no noise, and for each four bits of the frame, each of the 15 other values would have changed some level that was heard from that step. It doesn't matter what else was lost, late or repeated.
  - There's noise, but at every step the right guess costs less than any other of that length.
- **No crashes.** `receive` and `decode` always return and never panic, whatever the levels, positions and figures, as long as memory lasts.

The proofs don't say that either case of delivery ever comes about, or that a window's levels are ever enough, since that depends on the hashes and the noise. They use the code's own hashes and order of steps, so they'd still hold if those changed at both ends. They take Stet's standard library, including its CRC-32C, to do what it claims.

## What's only tested

- The levels on the air stay the same, and the hashes mix well. Both ends are compared with a slow model, attempt by attempt, including scattered bursts, mixed figures, windows and two senders at once.
- Messages get through noise, interference and loss, and take fewer levels when the signal is clearer. Regular loss can't shut one out, because evenly spaced positions reach every step.
- Requests are of the right size, which neither figures nor a window changes, and the first starts at 0.
- A receiver that has to forget starts afresh, with an empty window, and still gets its message. The tests begin near the limit, and don't send 4 billion levels.
- With a usual figure of 13, 100 levels of static at -15 dB deliver an empty message in at most 2 runs of 2,000 (checks/static.stet).
- This page's examples print what's shown, and the first delivers or gives up over radios that lose levels (test/readme.sh).

The sections below say what else is proved of figures and windows. None of their measurements is proved. Each is tested where a check is named, and was otherwise taken by hand.

## Noise figures

If your radio measures the noise in each burst, pass that to `receive`, so that bad levels don't swamp good ones. If the noise changes within a burst, pass it in as several. A receiver's `usual_figure` stands for any burst that has none, and is all that you need if the noise is steady.

A figure is the root mean square of the noise, scaled as the levels are, as a whole number from 0 to 65,535. A figure of 0 counts as 1, and any over 4,096 as 4,096. To get one from a ratio of signal to noise in decibels, round `73.9 / 10^(decibels / 20)`. That's 4 at 25 dB, 13 at 15 dB and 416 at -15 dB.

```stet
import random
import radio/spinal { Level, NoiseFigure, Receiver, Sender }

fn figure_for(decibels: F64) -> NoiseFigure {
  NoiseFigure((73.9 / 10.0.pow(decibels / 20.0)).round().to_int_clamped(0, 65_535))
}

fn main() {
  message = "Bring 22 mm fittings"
  sender = Sender(message)
  var receiver = Receiver(message.size), sent: u64 = 0, rng = random.new(1)
  loop {
    match receiver.decode() {
      :delivered(bytes) => {
        Console.print("{bytes.utf8_lossy()}, in {receiver.levels_heard} levels")
        return
      }
      :needs_more(request) => {
        if sent >= 10_000 { break }

        // This stands in for your radio, which starts in a basement and comes out to the street.
        figure = figure_for(if sent < 100 { -15.0 } else { 25.0 })
        heard = sender.levels(sent, request.count).map(level => {
          Level((F64(level) + F64(figure) * rng.normal()).round().to_int_clamped(-32_768, 32_767))
        })

        receiver.receive(sent, heard, figure)
        sent += u64(request.count)
      }
    }
  }

  Console.print("out of range")
}
```

That prints `Bring 22 mm fittings, in 162 levels`.

With a figure n, a level adds `floor(2^24 / n^2) * min(gap, 6 * n)^2` to a guess's cost, so a noisy level counts for less, and its gap is clipped at six figures. A level with no figure isn't clipped, and beside levels that have figures it's trusted least, however clear it was. So a link that gives any figures should cover every burst, if only by a usual figure.

These are the mean levels for 100 random 32-byte messages, with the default limit and nothing lost. checks/figures.stet holds them to the last column.

| Signal | Figures | Levels | At most |
|-|-|-:|-:|
| 100 levels at -15 dB, then 25 dB | 416, then 4 | 184 | 200 |
| 500 levels at -15 dB, then 25 dB | 416, then 4 | 584 | 625 |
| Turns of 20 levels at 20 dB and -10 dB | 7 and 234 | 234 | 260 |
| 15 dB, with one spark of 30,000 | 13 | 131 | 140 |
| 15 dB, with a spark in one level of 20 | 13 | 138 | 150 |
| 15 dB | 13 for the first burst, then none | 129 | 140 |
| 15 dB | 7, 13 or 26 | 129 to 132 | 140 |
| 25 dB | 2, 4 or 8 | 78 to 84 | 88 |

### Choosing a figure

The receiver takes a figure on trust. A rough one will do, though a long message feels it more. At 25 dB, 1,500 bytes take a fifth more levels with a figure of 2 than with 4.

A figure that's far too small slows a message or stops it, since the right guess's gaps are then clipped like any other's. It has to cover any offset or interference too. At 15 dB, with every level 100 too high, it's the square root of `13^2 + 100^2`, or 101. With that figure, or none, 32 bytes take about 1,100 levels. With 13, nothing comes by 100,000.

If in doubt, go higher, but know that a higher figure protects you less from loud levels, so each one costs more air time. At 15 dB, with one level of 2,400 among them, 32 bytes take 131 levels with a figure of 13, and about 1,450 with a figure of 416.

### Sparks

A *spark* is a level that has a figure, and is at least six figures outside the sender's range. With a figure of 13, that's from 205 up and from -206 down. You can pass sparks in as they're heard.

It's proved that no level that has a figure adds more than `36 * 2^24` to a guess's cost, and that a spark adds the same to every guess of the same length. It's also proved that sparks don't count toward the `size + 4` levels that a try needs, though that can't stop every delivery by a tie. They still count as heard, and take places in a window.

### The second try

If only some of a try's levels have a figure, and they deliver nothing, they get a second try straight away, as though none had one. No level is then clipped or is a spark. Where every level has a figure, or none has, there's no second try.

It's proved that such a mix delivers a message whenever just those levels would with no figures and no window, though an earlier try may deliver a different one. A second try takes 8 more bytes for each level during `decode`.

## Windows

A job can start badly, as when the radio locks on upside down, and a receiver goes on paying for those levels long after the air has cleared. Give it a window, which is a number of levels from 1 up, and it first tries that many of the newest by themselves. If they deliver nothing, even in any second try, it tries all that it has heard.

```stet
import radio/spinal { Receiver, Sender }

fn main() {
  message = "Bring 22 mm fittings"
  sender = Sender(message)
  var receiver = Receiver(message.size, window: 120), sent: u64 = 0
  loop {
    match receiver.decode() {
      :delivered(bytes) => {
        Console.print("{bytes.utf8_lossy()}, in {receiver.levels_heard} levels")
        return
      }
      :needs_more(request) => {
        if sent >= 10_000 { break }

        // This stands in for your radio, which hears one very loud level in its first burst.
        var heard = sender.levels(sent, request.count)
        if sent == 0 { heard[20] = 30_000 }

        receiver.receive(sent, heard)
        sent += u64(request.count)
      }
    }
  }

  Console.print("out of range")
}
```

That prints `Bring 22 mm fittings, in 143 levels`.

The newest levels are the last that you passed in, whatever their positions. Within a burst, later ones are newer, and one that arrives twice takes two places.

It's proved that the window holds exactly those, each with its position and figure. If a receiver with the same size and limit, and no window, would deliver a message from just those, this one delivers that message, whatever came before. If not, it delivers whatever that receiver would from all that was heard. So a window never makes a message take more levels.

### Choosing a window

Take the levels that a message needs in the weakest signal that you expect once the air has cleared, and add half. A 32-byte message needs about 80 at 25 dB, 130 at 15 dB and 320 at 5 dB, so 200 suits 15 dB. For other sizes, those grow roughly in proportion to `size + 4`. A window that's too small doesn't help, and one that's too large takes longer to be rid of the bad levels. If in doubt, go larger.

Those numbers assume that nothing is lost, so measure with your link's own loss. At 25 dB, 1,500 bytes need about 3,500 levels, which suggests a window of about 5,000. With half of the levels lost at random, they need 7,500 to 8,000 to be heard, and 12,000 suits.

These are the mean levels for 100 random 32-byte messages at 15 dB, with the default limit and nothing lost. checks/window.stet holds a window of 200 to at most 140, 235 and 1,230.

| Window | A good start | A level of 30,000 at position 20, with no figure | The first 1,000 upside down, with a figure of 13 |
|-:|-:|-:|-:|
| None | 129 | 16,667 | 1,880 |
| 100 | 129 | 16,667 | 1,880 |
| 150 | 129 | 179 | 1,216 |
| 200 | 129 | 229 | 1,216 |
| 400 | 129 | 424 | 1,334 |
| 1,000 | 129 | 1,044 | 1,567 |

A window has costs and limits:
- It only gets past loud levels once the whole of it is free of them, so those that keep coming call for a figure. For 32 bytes at 15 dB, with a window of 200 and a level of 30,000 in every 100, nothing comes by 100,000 levels. With a usual figure of 13, it takes about 130.
- It saves no memory, since older levels are still kept. Each level in it takes 16 bytes or more besides, and 8 or more during `decode`. Room that isn't filled takes none.
- Once a level has left it, an attempt takes up to about twice as long at the default limit. At a limit of 1, a very large window can take five or six times as long, since its levels are filed again for each attempt.
- It doesn't keep messages apart. A late burst of an earlier message can win in the window over any number of your own levels, and when the window isn't enough, that message's older levels can still deliver it.

## Measurements

### Rate

The demo sends a job to a plumber through simulated noise. It takes 111 levels in the street, and 3,297 in the basement. On a walk up to the street, with the first 100 levels heard in the basement, it takes 746 without noise figures and 203 with them. Run it and the benchmark from this package's folder.

    stet build demo/main.stet -o tmp/demo && tmp/demo
    stet build bench/main.stet -o tmp/bench && tmp/bench

The benchmark gave these means for 32-byte messages with the default limit and no figures, in Gaussian noise, on one server core with AVX-512. The checksum's bits aren't counted as carried. checks/rate.stet holds the first three rates to at least 3.23, 1.85 and 0.75.

| Signal to noise | Bits a level | Shannon's limit | Last attempt | All attempts |
|-:|-:|-:|-:|-:|
| 25 dB | 3.30 | 4.15 | 0.4 ms | 4 ms |
| 15 dB | 1.99 | 2.51 | 0.4 ms | 7 ms |
| 5 dB | 0.80 | 1.03 | 0.5 ms | 14 ms |
| -5 dB | 0.14 | 0.20 | 1.0 ms | 35 ms |

No size of message is unlucky, so there's no need to pad one. From 0 to 1,500 bytes, with the default limit, nothing lost and each request answered as asked, random messages take on average at most `1.65 * (size + 4)` levels with no noise. At 25 dB, with no figure or the true one, they take at most `2.45 * (size + 4)`.

checks/clear_signal.stet tests each size up to 50 bytes, a few larger ones, and three with a figure. slow/every_size.stet, which is run by hand, tests them all with 20 messages each and no figure. src/schedule.tests makes sure at every size that part of a pass leaves no long run of steps unheard, which is what would make one unlucky.

### Time

All times are for native builds. The sender makes 200 million levels a second. Decoding time grows in proportion to the size and the limit. At 15 dB, 1,500 bytes take under a second in all, and 64 KiB take 140 MB and about 20 seconds, so cut long data into packets. With figures, an attempt takes about as long in a clear signal, and up to about 1.5 times as long in a very weak one.

The checks in checks/timed/ hold it to these bounds:
- An attempt with figures takes at most twice as long as one without, or three times if only some levels have one, on a sample of signals, figures and limits.
- An attempt at 32 KiB takes at most twice as long for each byte as one at 512 bytes.
- Making a sender and a receiver takes at most a fiftieth as long as one attempt, at 1,500 bytes and at 64 KiB, with the default limit.

### Listening in time slots

A handset may sleep while the sender streams, which can delay a message. With no noise and the default limit, a message is delivered once `16 * (size + 4)` levels have been heard, for every combination of:
- a size from 0 to 128 bytes
- bursts of 1, 8, 16, 32, 36 or 64 levels
- one burst heard in every 2, 3 or 4, starting with any of the first 2, 3 or 4 in the stream

checks/listening.stet tests one random message for each combination. So as not to rest on a lucky message, it also makes sure that no two neighboring steps go unheard. For other sizes, patterns and limits, for a handset that joins later, or with noise, no count is promised, so keep sending. The tests only sample other periods and starting points.

A link that loses nothing pays little for this. At 25, 15 and 5 dB, messages of 3, 20 and 45 bytes together take at most 5% more levels or decoding work than if every pass went in the same order. checks/fixed_order.stet counts that work, and doesn't time it.
