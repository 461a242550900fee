# Reviews

## 2027-01-09, after "Let me merge two landmarks myself"

I found no bug in the package, and one in a demo.

### What I tried
- A new program that imports the package, against a model written apart from the project's own: 12,000 flows with 443,231 adds and merges, limits from 1 to 15, and five distances, one by `whole_units`. They had many ties, lengths on both sides of 2^48 and 2^60, wrong numbers, 3,449 accepted merges and 42,871 growths. Every receipt, landmark, witness and reason for refusing a merge agreed, and every filed item ended within its reach.
- Items that are texts, lists, optionals and records, and the largest Int as the limit. An importer's release passes, also with a claim of its own about a cover.
- Times, changing one thing: 200,000 items take 0.02 s at a limit of 100, and 6.4 s at 10,000. Items of 100,000 numbers each take 0.3 s at a limit of 50.
- The messages demo on empty input, CR LF, bad UTF-8, control characters and long lines, and its distance against a plain table on about 400 pairs with moved and replaced blocks of words.

### Bug: one long line makes the messages demo slow for all the short lines after it
**Input:** a log of a million ordinary lines, with one line of 10,000 words (49 KB) before them, as when a program dumps its settings as it starts.

    stet build demo/messages.stet -o tmp/messages
    { seq -s ' ' 10000; yes "$(cat demo/sample.log)" | head -1000000; } > tmp/long.log
    time tmp/messages < tmp/long.log

**Right answer:** the summary in a few seconds. The log takes 0.7 s without that line, and 0.7 s with it at the end. The line is 0.15% of the input, and is never the nearest to any other. README.md says that comparing long lines is slower, but not that one of them slows every later short line.

**What it did:** it took 2 min 55 s. The time grows with both sizes: 100,000 short lines take 0.9 s after a line of 500 words, 3.4 s after 2,000 and 17 s after 10,000.

### For the owner to decide
README.md or NOTES.md allows each of these, but each could hurt a user.

1. **A formula that's accurate enough for `whole_units` can get ordinary items refused.** With the spherical law of cosines in meters, a place can come out 0.1 m from itself, which is within the third of a unit that's asked for. `whole_units(a, a, 0.1)` is 2, so `add` fails with `:not_zero_to_itself(2)`. Of the 90 places at latitudes 0 to 89 and longitude 10, with a limit of 100, it refused 21. Should equal items be 0 apart even then?
2. **Many merges that you may want are refused** (the open question in NOTES.md). With a limit of 3 and the items 0, 1, 100, merging #2 into #1 is `:too_far`, since the radius is still 0. So the growth that the ticket wants to avoid still comes. Some are refused though every item would stay within the radius: after 0, 6, 5, 100, 104, 3 the radius is 8, and #1 into #2 is refused, though #1's items, 0 and 3, are within 6 of the heir. In my flows, such refusals were about as common as accepted merges.
3. **A wild first item spoils a cover for good.** With the README's `millimeters_apart`, the point (1e30, 0) is kept, and then (1, 2) is refused. With plain Ints, a first timestamp of 0 gets today's in nanoseconds (1.8e18) refused. No call removes a landmark, and the failure doesn't say which one is at fault.
4. **An item that was accepted can be refused later.** With a limit of 2 and `whole_units` on a line, add 0, -5, 100 and 2^48. Adding -5 again fails, though it's within the radius of 0.
5. **A distance that breaks the triangle inequality gives a wrong radius without warning,** even when the cover holds the evidence. With squared differences, a limit of 2 and the items 0, 10, 14, 100, 110, the radius is 128, and landmark 0 has reach 116 and a farthest example at 196.

## 2027-01-09, a second look, where that review didn't

I found no bug in the package, and one more in the messages demo. The code hasn't changed since the review above, so its bug and its questions still stand.

### What I tried
- Known answers: 20,000 flows with 36,295 growths and 4,790 merges of my own, against the best landmarks found by brute force. The distances were graphs, trees, stars, all ties, a grid and a line up to 2^60. Counts, reaches, examples and witnesses were always right, `lower_bound()` never passed the best radius, and the worst radius was 7.9 times the best.
- Covers inside larger programs: a cover of covers, a Map of covers, a copy kept across a merge, a cover given its own example, and one shared by eight tasks that add and merge. Releases pass with `must only panic explicitly`, and with a claim about `add` and `merge` on texts. Three small programs and the places demo print the same with `--js`.
- NaN, infinities, -0.0, the smallest float and a limit of 0, which all behave as README.md says.
- Times: a stored argument of a million numbers costs nothing. Forcing 45 growths at a limit of 10,000 takes 6.5 s.
- The places demo's distance, on 30 million triangles with two corners on nearly opposite sides of the earth. None broke a rule.
- The messages demo on a real log, its own output, the same log twice, blank lines, other encodings, a folder as input and a full disk as output. Ten million lines take no more memory than 100,000.

### Bug: in a log that isn't UTF-8, the messages demo counts different messages as the same one
**Input:** "disk ready" and "link failure" in Russian, as a Windows program would write them.

    stet build demo/messages.stet -o tmp/messages
    printf 'диск готов\nсбой связи\n' | iconv -f UTF-8 -t CP1251 | tmp/messages

**Right answer:** two landmarks, as the same lines give in UTF-8, or else an error. They have no word in common, so they're 2 words apart, and SPEC.md says that every item is within the reported radius of a landmark. README.md doesn't say that the log has to be UTF-8.

**What it did:** it printed one unreadable landmark with a count of 2 and a reach of 0, then "Every message is within 0 words of one of those", and exited with 0. In Latin-1 the line stays readable, so the mistake is easier to miss: `printf 'user M\374ller in\nuser M\366ller in\n'` (Müller and Möller) gives the same counts.

### For the owner to decide
README.md or NOTES.md allows each of these, but each could hurt a user.

1. **One growth can double the radius twice where once would cover everything.** With a limit of 2, the items 0, 4, 100 and 105 take it from 4 to 16, though the reaches are then 4 and 5. On 3,000 lines of 300 random words, the demo reports a radius of 1,196 words, though no two lines can be over 300 apart. SPEC.md says "doubling that distance only when forced to". Should the second doubling depend on the reaches that the merges really leave?
2. **After nine kinds of message, the messages demo can miss a new kind altogether.** Its radius is then 8 words, which covers any two lines of up to 8 words. Below, 1,000 kernel panics are counted under "job 401 sent 12 emails" and appear nowhere in the summary, though one of the eight places is free. Should the demo use a distance with finer steps, or README.md warn of this?

       { cat demo/sample.log
         printf '%s\n' 'backup finished without errors at noon' 'cache was cleared by admin today' \
           'payment 77 declined by the bank' 'worker 3 restarted after a crash'
         yes 'KERNEL PANIC out of memory' | head -1000; } | tmp/messages

3. **A line without spaces is one word,** so a log in compact JSON or in Chinese ends up as one landmark. A fatal error after 1,000 logins is counted under the first login, and isn't shown.
4. **A NaN in a field that the distance doesn't read gets an item refused, just when it's new.** With `whole_units(a, b, …)` on temperatures alone, a reading of 90 degrees whose humidity is NaN fails with `:not_zero_to_itself(1)`, since it isn't `==` to itself. Passing only the temperatures avoids that, but README.md offers it without saying that it matters here.
5. **A cover can't be saved.** `Cover` isn't `Json`, and nothing builds one from its fields. So a program that follows an endless flow loses its counts, numbers and merges at a restart, unless it keeps the whole flow. SPEC.md doesn't ask for saving.
