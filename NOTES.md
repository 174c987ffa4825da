# Notes

## Open questions
- **What counts as a guess that's held?** Here it's a start of the message that the decoder carries from one step to the next. To choose those, it prices the 16 ways to continue each one, in a scratch list of 16 numbers for each guess. Those prices aren't counted against the limit.
- **How rare must a wrong delivery be?** The spec names no checksum. This uses CRC-32C, and tries every guess that's left at the end. So an attempt that should fail lets a wrong message through about `limit` times in 2^32, which is once in 17 million at the default limit. A longer checksum would cost air time on every message.
- **How does the receiver learn a message's size, and where a burst belongs?** The spec doesn't say, so the caller supplies both, as from a link's own header.

## Rules that must always hold
1. The decoder never holds more guesses than my limit.
2. It never drops a guess while it has room for it, or keeps a dearer one in its place. Of two that cost the same, it keeps the one whose bits come first in dictionary order.
3. Sending more never changes the levels that were already sent, and there are always more to send.
4. I'm never given a message whose checksum fails.
5. My message gets through if I keep sending, and it takes fewer levels when the signal is clearer.
6. Nothing that comes over the air crashes the receiver, however loud, late or repeated it is.

## Other rules
- A receiver doesn't try to decode until it has one level for each byte of the message and its checksum. It first asks for that many, and after that for a sixteenth of what it has heard, rounded up.
- A request starts after the furthest level that has arrived, and doesn't go back for gaps, since a new level is as good as a lost one.
- A level that arrives twice counts as two samples, so don't pass in the same reception twice.
- Positions wrap around after 2^64, and the furthest is judged the short way round.
- If several of the final guesses pass the checksum, the cheapest is delivered.
- A message may be empty. The limit on guesses runs from 1 to 2^28, as branches are numbered in 32 bits.
