# Reviews

## 2027-01-09, after windows were added

**No bug found.**

### What I tried
Messages are random, with the default limit, unless it says otherwise.
- **Windows.** 20,000 runs of eight bursts from two senders, with mixed figures, limits and windows, and repeated or wrapping positions. After each burst, the answer was that of a new receiver given just the window's levels in reverse, or else that of one with no window. On new seeds, the ticket's cases 6 and 7 took 229, 128 and 1,216 levels. README.md's advice on choosing a window worked from 0 to 8,000 bytes, at 25, 15 and 5 dB.
- **Rule 8 with the true figure,** at each size to 100 and every 23rd after that. The worst means were 1.31 and 2.33 times `size + 4`, where 1.65 and 2.45 are allowed. I also tried true figures from 15 to 60 dB, and messages of one repeated byte.
- **Regular loss.** The time-slot promise held for every combination, with new messages and with all-0xff ones. Periods of one pass, its square and 2^32 got through too, even across the wrap.
- **Time.** With figures, an attempt took at most 1.72 times as long, over 2,375 settings. With a window it took at most 2.3 times as long, but for 2.5 in one setting (32 bytes, a window of 36, 37 levels at -15 dB). With neither, five timings and the levels for 2,000 transfers matched the builds from before each was added.
- **Large inputs.** 64 KiB, a million bytes at a limit of 1, and a limit of 4 million were all delivered, in about the memory that README.md gives.

I didn't try 4 billion levels or a limit of 2^28, which need more memory than I had.

### For the owner to decide
These follow the rules as they're written, but could hurt a user. In the first three, a 32-byte message at 15 dB would otherwise take about 130 levels.
1. **A window doesn't help with sparks that keep coming.** With no figures, a window of 200 and a spark of 30,000 in every 100 levels, a message took about 930,000 levels. With a usual figure of 13, it took 132. README.md's list of the link's jobs offers "or use a window" for sparks, and doesn't say that a whole window has to be free of them. Should it?
2. **A figure on only some bursts all but stops a message.** With a true figure of 13 on the first burst, none after it and no usual figure, 14 of 20 messages took about 170,000 levels, and the rest hadn't come by 200,000. README.md warns of the mix, but not of how much it costs. Should a burst with no figure take the last one given?
3. **A figure of 0 means the greatest trust,** though a radio may well report 0 for "not measured". It took 848 levels at 15 dB. At -5 dB, where no figure takes about 1,900, 11 of 12 messages hadn't come by 200,000. Should 0 count as no figure?
4. **A window lets a late burst of an earlier message win.** A receiver for 20 bytes hears 2,000 clean levels of "Bring 15 mm fittings", and then 120 of "Bring 22 mm fittings", both from position 0, before `decode` is called. With no window it delivers the first, and with a window of 120 the second, without warning. The ticket asks for this, and keeping messages apart is the link's job. Should a message carry a number, so that the package can do it?
5. **A wrong message can pass the checksum,** by README.md's sum about once in 340,000 noisy messages, and up to twice as often with a window. I saw none in 2,600 attempts at a limit of 2^20, where 0.6 were expected. Is that rare enough?
