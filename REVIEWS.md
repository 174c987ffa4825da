# Reviews

## 2027-01-09, after windows were added

**No bug found.**

### What I tried
Messages are random, with the default limit, unless it says otherwise.
- **Windows.** 20,000 runs of eight bursts from two senders, with mixed figures, limits and windows, and repeated or wrapping positions. After each burst, the answer was that of a new receiver given just the window's levels in reverse, or else that of one with no window. On new seeds, the ticket's cases 6 and 7 took 229, 128 and 1,216 levels. README.md's advice on choosing a window worked from 0 to 8,000 bytes, at 25, 15 and 5 dB.
- **Rule 8 with the true figure,** at each size to 100 and every 23rd after that. The worst means were 1.31 and 2.33 times `size + 4`, where 1.65 and 2.45 are allowed. I also tried true figures from 15 to 60 dB, and messages of one repeated byte.
- **Regular loss.** The time-slot promise held for every combination, with new messages and with all-0xff ones. Periods of one pass, its square and 2^32 got through too, even across the wrap.
- **Time.** With figures, an attempt took at most 1.72 times as long, over 2,375 settings. With a window it took at most 2.3 times as long, but for 2.5 in one setting (32 bytes, a window of 36, 37 levels at -15 dB). With neither, five timings and the levels for 2,000 transfers matched the builds from before each was added.
- **Large inputs.** 64 KiB, a million bytes at a limit of 1, and a limit of 4 million were all delivered, in about the memory that README.md gives.

I didn't try 4 billion levels or a limit of 2^28, which need more memory than I had.

### For the owner to decide
These follow the rules as they're written, but could hurt a user. In the first three, a 32-byte message at 15 dB would otherwise take about 130 levels.
1. **A window doesn't help with sparks that keep coming.** With no figures, a window of 200 and a spark of 30,000 in every 100 levels, a message took about 930,000 levels. With a usual figure of 13, it took 132. README.md's list of the link's jobs offers "or use a window" for sparks, and doesn't say that a whole window has to be free of them. Should it?
2. **A figure on only some bursts all but stops a message.** With a true figure of 13 on the first burst, none after it and no usual figure, 14 of 20 messages took about 170,000 levels, and the rest hadn't come by 200,000. README.md warns of the mix, but not of how much it costs. Should a burst with no figure take the last one given?
3. **A figure of 0 means the greatest trust,** though a radio may well report 0 for "not measured". It took 848 levels at 15 dB. At -5 dB, where no figure takes about 1,900, 11 of 12 messages hadn't come by 200,000. Should 0 count as no figure?
4. **A window lets a late burst of an earlier message win.** A receiver for 20 bytes hears 2,000 clean levels of "Bring 15 mm fittings", and then 120 of "Bring 22 mm fittings", both from position 0, before `decode` is called. With no window it delivers the first, and with a window of 120 the second, without warning. The ticket asks for this, and keeping messages apart is the link's job. Should a message carry a number, so that the package can do it?
5. **A wrong message can pass the checksum,** by README.md's sum about once in 340,000 noisy messages, and up to twice as often with a window. I saw none in 2,600 attempts at a limit of 2^20, where 0.6 were expected. Is that rare enough?

## 2027-01-09, a second look

**No bug found.** The first point for the owner comes nearest, since it's a wrong message without warning. But the rules for costs, ties and the checksum require that answer.

### What I tried
I looked where the review above didn't. Messages are random, with the default limit, unless it says otherwise.
- **As a dependency.** After `stet add` in a new project, README.md's three examples ran as shown, and the third passed `stet release`.
- **Other builds.** 18,000 attempts, with mixed limits, figures and windows, and positions around 2^32, 2^53, 2^63 and 2^64, gave the same levels and answers with AVX-512, without it, in a development build, in Wasm and in JavaScript. An aarch64 build compiles, but I couldn't run it.
- **Rule 7, size by size,** where its check adds three sizes together. For 18 sizes from 0 to 1,500, at six ratios from 5 dB to no noise, levels and attempts were at most about 1% over those of a fixed order.
- **Rule 8 with no figure, on new seeds.** I screened every size, and ran the worst 200 times each. The highest means were 1.30 and 2.32 times `size + 4`. Eight sizes from 2,306 to 15,012 kept within the bounds too.
- **Faults that aren't Gaussian,** with a figure and without: an offset, a wrong gain, clipping, hearing only signs, dropouts, an echo, a steady tone and positions that are off by one. No wrong message was delivered. Limits of 1, 2, 15, 16 and 17 got messages through, down to -5 dB.
- **Ties.** Silence, nothing but sparks, and one position heard over and over took about as long as an ordinary attempt, or less. Time kept in proportion to the limit from 16 to 65,536. A window's extra time was about as README.md says, up to 64 KiB.

I didn't try 4 billion levels or a limit of 2^28 either.

### For the owner to decide
1. **Sparks alone can deliver a message of zeros, every time.** With a figure, sparks leave all guesses tied, and ties go to the frames that are nearest to all zeros. At a few sizes, one of those passes the checksum. README.md's chance of `limit` in 2^32 doesn't hold for them. Should a receiver refuse a guess that has won only by ties?
   - `Receiver(955, limit: 65_536, usual_figure: 13)` hears 1,000 levels of 32,767 from position 0, and delivers 955 zero bytes. For 954 or 956 bytes, it asks for more. This happens from a limit of 38,890, and for 840 bytes from 131,663. By my sums, no size from 1 to 64 KiB does it at a lower limit.
   - An empty message does it at the default limit. `Receiver(0, usual_figure: 13)` delivers after four levels of 30,000. With nobody sending, and about 100 levels of static with a root mean square of 416, it delivered in 333 of 2,000 runs, and with the true figure in none. So an empty message isn't safe as an acknowledgment.
2. **A figure that leaves out interference can stop a message that needs no figure.** For 32 bytes at 15 dB, with every level 100 too high, no figure took about 1,130 levels. With a usual figure of 13, none of 40 messages had come by 100,000. With a steady tone that peaks at 100, it was 630 against 11,900. README.md warns of a figure that's too small. Should it say that the noise includes any offset or interference?
3. **A high figure doesn't tame sparks.** README.md says that with figures, sparks can be passed in as they're heard, and "If in doubt, go higher". For 32 bytes at 15 dB, one spark of 2,400 took 130 levels with a usual figure of 13, and about 1,300 with the basement's 416. One of 24,000 took about 12,000 with a figure of 4,096. Should it warn that only a gap of over six figures is clipped, so going higher has this cost?
4. **The figures for choosing a window assume that nothing is lost,** and that paragraph doesn't say so. Scaled to 1,500 bytes at 25 dB, they give a window of about 5,000. With half of the levels lost at random, a good start needs about 7,500. After a spark of 30,000 at position 20, with no figure, 4 of 12 messages hadn't come by 150,000 levels heard. Should it say to measure with the link's own loss?
5. **Built as JavaScript, an attempt with figures takes up to 2.2 times as long,** where NOTES.md allows twice. checks/figure_time.stet, built with `--js` and run by Node, failed four times of four, at -15 dB. It passes as Wasm and without AVX-512. Nothing here offers a JavaScript build. Does the rule cover one?
