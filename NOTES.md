# Notes

## Open questions
None.

## Rules that must always hold
- **The limit.** The decoder never holds more guesses than my limit. The scratch prices of a guess's branches don't count.
- **Keeping the cheapest.** It never drops a guess while it has room for it, or keeps a dearer one in its place. Of two that cost the same, it keeps the one whose bits come first in dictionary order.
- **Sending more.** Sending more never changes the levels that were already sent, and there are always more to send.
- **The checksum.** I'm never given a message whose checksum fails.
- **Getting through.** My message gets through if I keep sending, even when the handset only listens at regular intervals, and it takes fewer levels when the signal is clearer. The receiver takes a noise figure on trust, so one that's far too small can slow a message or stop it. No window stops one, however small it is.
- **No crashes.** No level, position or figure that comes over the air crashes the receiver, however loud, late or repeated it is. This doesn't cover memory. There's no cap on stored levels, since I choose when to give up, and none on a size or a count, which my link checks.
- **A link that loses nothing** doesn't pay for getting through regular loss. On average, it needs at most 5% more levels or time than if every pass went in the same order.
- **No size of message is unlucky.** Up to 1,500 bytes, with the default limit, nothing lost and each request answered as asked, random messages take on average at most `1.65 * (size + 4)` levels with no noise, and `2.45 * (size + 4)` at 25 dB. This covers no figure, or the true one.
- **Loud levels.** No level that has a figure, however loud, adds more than `36 * 2^24` to a guess's cost. A spark, which is a level that has a figure and is at least six figures outside the sender's range, favors no guess over another.
- **Enough levels.** A receiver doesn't search some levels, in a window or out, until `size + 4` of them aren't sparks. That's one for each byte of the message and its checksum, and no message is delivered from fewer.
- **The window.** Once the levels in the window are enough to deliver a message, nothing that came before them holds it back or changes it. They're enough if a receiver that's made the same way, but with no window, would deliver it from just those.
- **The second try.** If some but not all of a try's levels have figures, I get a message whenever just those levels, with no figures and no window, would give me one. For that, they get a second try if the first delivers nothing, even if it had too few levels to search. In a second try no level has a figure, so none is clipped or is a spark.

## Other rules
- A receiver asks for a sixteenth of what it has heard, rounded up, or for enough to have heard `size + 4` levels if that's more.
- A request doesn't go back for gaps, since a new level is as good as a lost one.
- Positions wrap around after 2^64, and the furthest is judged the short way round. The first level to arrive may be from any position. If levels are spread over half the range or more, a request starts after one of them.
- A level that arrives twice counts as two samples, each with the figure that it came with, so don't pass in the same reception twice.
- When one more level could take a cost past 62 bits, the receiver forgets what it has heard and starts afresh with that level, so `levels_heard` goes back to 1. A second try's costs count too, once only some levels have figures. Refusing more levels instead would stop a message from getting through.
- The limit on guesses runs from 1 to 2^28, as branches are numbered in 32 bits.
