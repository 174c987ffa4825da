# Notes

## Open questions
None.

## Rules that must always hold
1. The decoder never holds more guesses than my limit. The scratch prices of a guess's branches don't count.
2. It never drops a guess while it has room for it, or keeps a dearer one in its place. Of two that cost the same, it keeps the one whose bits come first in dictionary order.
3. Sending more never changes the levels that were already sent, and there are always more to send.
4. I'm never given a message whose checksum fails.
5. My message gets through if I keep sending, even when the handset only listens at regular intervals, and it takes fewer levels when the signal is clearer. The receiver takes a noise figure on trust, so one that's far too small can slow a message or stop it. No window stops one, however small it is.
6. No level, position or figure that comes over the air crashes the receiver, however loud, late or repeated it is. This doesn't cover memory. There's no cap on stored levels, since I choose when to give up, and none on a size or a count, which my link checks.
7. A link that loses nothing doesn't pay for rule 5. On average, it needs at most 5% more levels or time than if every pass went in the same order.
8. No size of message is unlucky. Up to 1,500 bytes, with the default limit, nothing lost and each request answered as asked, random messages take on average at most `1.65 * (size + 4)` levels with no noise, and `2.45 * (size + 4)` at 25 dB. This covers no figure, or the true one.
9. No level that has a figure, however loud, adds more than `36 * 2^24` to a guess's cost. One that's at least six figures outside the sender's range favors no guess over another.
10. With no figures and no window, every answer is as it was before there were figures.
11. Once the levels in the window are enough to deliver a message, nothing that came before them holds it back or changes it. They're enough if a receiver that's made the same way, but with no window, would deliver it from just those.
12. With no window, every answer is as it was before there were windows, and no slower, except where rules 13 and 14 change it.
13. No message is delivered from fewer than `size + 4` levels that aren't sparks, in a window or out. A spark is a level that has a figure, and is at least six figures outside the sender's range. In a second try no level has a figure, so all count, and rule 9 covers none of them.
14. If some but not all of a try's levels have figures, I get a message whenever just those levels, with no figures and no window, would give me one.
15. With no figures, every answer is as it was before rules 13 and 14, with a window or without, and no slower.

## Other rules
- A burst may have a noise figure from 0 to 65,535, and a receiver's usual figure stands for any burst that has none. A figure of 0 counts as 1, and any over 4,096 as 4,096.
- With a figure n, a level adds `floor(2^24 / n^2) * min(gap, 6 * n)^2` to a guess's cost, where the gap is its distance from what that guess would have sent. The limit, ties and the choice among passing frames all go by this cost, which the order of bursts doesn't change, except by changing what's in a window.
- Without figures, decoding is no slower than before there were any. With a figure on every level, an attempt takes at most twice as long, and with one on only some, three times. All bounds on time are for native builds.
- A receiver may have a window of any size from 1 up. It holds that many of the levels that were passed in last, whatever their positions, each with its position and figure. Within a burst, later levels are newer, and a level that arrives twice takes two places.
- When the levels in the window deliver nothing, the receiver tries all that it has heard, as it would with no window. Otherwise a window that's too small for the signal would break rule 5.
- If some of a try's levels have a figure and some have none, and it delivers nothing, they get a second try as though none had a figure. That includes a try that had too few levels that aren't sparks. The window's second try comes before all that has been heard is tried.
- `levels_heard` and the requests go by everything that has arrived, with a window or without.
- A receiver doesn't try to decode until it has one level that isn't a spark for each byte of the message and its checksum. It first asks for that many levels, and after that for a sixteenth of what it has heard, rounded up.
- A request starts after the furthest level that has arrived, and doesn't go back for gaps, since a new level is as good as a lost one.
- Every level counts as heard, even a spark, so a spark also counts toward the size of a request and takes a place in a window.
- A level that arrives twice counts as two samples, each with the figure that it came with, so don't pass in the same reception twice.
- A level with no figure adds `gap^2` and isn't clipped, since loudness alone can't tell a spark from a very weak signal. Beside levels that have figures, it's trusted least in the first try.
- When one more level could take a cost past 62 bits, the receiver forgets what it has heard and starts afresh with that level, so `levels_heard` goes back to 1. A second try's costs count too, once only some levels have figures. It keeps its usual figure and the size of its window, but not the levels that were in it. That takes over 4 billion levels, even at their loudest and whatever their figures. Refusing more instead would break rule 5.
- Positions wrap around after 2^64, and the furthest is judged the short way round. The first level to arrive may be from any position. If levels are spread over half the range or more, a request starts after one of them.
- If several of the final guesses pass the checksum, the cheapest is delivered. One from the window comes before any from all that has been heard, and within each, one from the first try comes before any from the second.
- A message may be empty. The limit on guesses runs from 1 to 2^28, as branches are numbered in 32 bits.
