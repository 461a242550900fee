# Reviews

## 2027-01-09, after "Let me merge two landmarks myself"

I found no bug in the package, and one in a demo.

### What I tried
- A new program that imports the package, against a model written apart from the project's own: 12,000 flows with 443,231 adds and merges, limits from 1 to 15, and five distances, one by `whole_units`. They had many ties, lengths on both sides of 2^48 and 2^60, wrong numbers, 3,449 accepted merges and 42,871 growths. Every receipt, landmark, witness and reason for refusing a merge agreed, and every filed item ended within its reach.
- Items that are texts, lists, optionals and records, and the largest Int as the limit. An importer's release passes, also with a claim of its own about a cover.
- Times, changing one thing: 200,000 items take 0.02 s at a limit of 100, and 6.4 s at 10,000. Items of 100,000 numbers each take 0.3 s at a limit of 50.
- The messages demo on empty input, CR LF, bad UTF-8, control characters and long lines, and its distance against a plain table on about 400 pairs with moved and replaced blocks of words.

### Bug: one long line makes the messages demo slow for all the short lines after it
**Input:** a log of a million ordinary lines, with one line of 10,000 words (49 KB) before them, as when a program dumps its settings as it starts.

    stet build demo/messages.stet -o tmp/messages
    { seq -s ' ' 10000; yes "$(cat demo/sample.log)" | head -1000000; } > tmp/long.log
    time tmp/messages < tmp/long.log

**Right answer:** the summary in a few seconds. The log takes 0.7 s without that line, and 0.7 s with it at the end. The line is 0.15% of the input, and is never the nearest to any other. README.md says that comparing long lines is slower, but not that one of them slows every later short line.

**What it did:** it took 2 min 55 s. The time grows with both sizes: 100,000 short lines take 0.9 s after a line of 500 words, 3.4 s after 2,000 and 17 s after 10,000.

### For the owner to decide
README.md or NOTES.md allows each of these, but each could hurt a user.

1. **A formula that's accurate enough for `whole_units` can get ordinary items refused.** With the spherical law of cosines in meters, a place can come out 0.1 m from itself, which is within the third of a unit that's asked for. `whole_units(a, a, 0.1)` is 2, so `add` fails with `:not_zero_to_itself(2)`. Of the 90 places at latitudes 0 to 89 and longitude 10, with a limit of 100, it refused 21. Should equal items be 0 apart even then?
2. **Many merges that you may want are refused** (the open question in NOTES.md). With a limit of 3 and the items 0, 1, 100, merging #2 into #1 is `:too_far`, since the radius is still 0. So the growth that the ticket wants to avoid still comes. Some are refused though every item would stay within the radius: after 0, 6, 5, 100, 104, 3 the radius is 8, and #1 into #2 is refused, though #1's items, 0 and 3, are within 6 of the heir. In my flows, such refusals were about as common as accepted merges.
3. **A wild first item spoils a cover for good.** With the README's `millimeters_apart`, the point (1e30, 0) is kept, and then (1, 2) is refused. With plain Ints, a first timestamp of 0 gets today's in nanoseconds (1.8e18) refused. No call removes a landmark, and the failure doesn't say which one is at fault.
4. **An item that was accepted can be refused later.** With a limit of 2 and `whole_units` on a line, add 0, -5, 100 and 2^48. Adding -5 again fails, though it's within the radius of 0.
5. **A distance that breaks the triangle inequality gives a wrong radius without warning,** even when the cover holds the evidence. With squared differences, a limit of 2 and the items 0, 10, 14, 100, 110, the radius is 128, and landmark 0 has reach 116 and a farthest example at 196.
