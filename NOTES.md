# Notes

## Open questions
- Does rule 6 cover memory? A receiver keeps every level that it hears, so an endless stream uses memory up unless the caller gives up first. A cap would stop the weakest signals getting through, against rule 5, so for now there's none. Nor is there one on a message's size or a request's count, so a link that passes on a damaged one, such as 10^12, ends the program. Those could be limits that the caller sets.
- Should the receiver cope with a spark by itself? For now that's the link's job. At 25 dB, 20 bytes take about 46 levels, but one sample of 1,000 makes that 130 to 800, and one of 32,767 makes it 1,000 to 24,000. Clipping what's heard would bound the harm, but would cost levels on the weakest signals, where ordinary noise is that loud.
- May the levels on the air change again, to suit every size? At some sizes, part of a pass leaves runs of neighboring steps unheard. With no noise, 62 bytes take about 129 levels, while 64 bytes take 78. At 25 dB, 200 bytes take 18% more than 199 or 201. Choosing the hop in src/schedule.stet by how evenly it spreads should mend that, but old and new handsets couldn't hear each other.

## Rules that must always hold
1. The decoder never holds more guesses than my limit. The scratch prices of a guess's branches don't count.
2. It never drops a guess while it has room for it, or keeps a dearer one in its place. Of two that cost the same, it keeps the one whose bits come first in dictionary order.
3. Sending more never changes the levels that were already sent, and there are always more to send.
4. I'm never given a message whose checksum fails.
5. My message gets through if I keep sending, even when the handset only listens at regular intervals, and it takes fewer levels when the signal is clearer.
6. Nothing that comes over the air crashes the receiver, however loud, late or repeated it is.
7. A link that loses nothing doesn't pay for rule 5. On average, it needs at most 5% more levels or time than if every pass went in the same order.

## Other rules
- A receiver doesn't try to decode until it has one level for each byte of the message and its checksum. It first asks for that many, and after that for a sixteenth of what it has heard, rounded up.
- A request starts after the furthest level that has arrived, and doesn't go back for gaps, since a new level is as good as a lost one.
- A level that arrives twice counts as two samples, so don't pass in the same reception twice.
- When one more level could take a cost past 62 bits, the receiver forgets what it has heard and starts afresh with that level, so `levels_heard` goes back to 1. That takes over 4 billion levels, even at their loudest. Refusing more instead would break rule 5.
- Positions wrap around after 2^64, and the furthest is judged the short way round. The first level to arrive may be from any position. If levels are spread over half the range or more, a request starts after one of them.
- If several of the final guesses pass the checksum, the cheapest is delivered.
- A message may be empty. The limit on guesses runs from 1 to 2^28, as branches are numbered in 32 bits.
