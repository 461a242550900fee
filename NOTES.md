# Notes

## Open questions about the spec
None.

## Rules that must always hold
1. With a distance that obeys the triangle inequality, every item that I've ever added is within the reach of the landmark that it's counted under. No reach is ever more than the radius, even after a merge of my own, so every item is within the reported radius of some landmark.
2. Every landmark is an item that I added, and there are never more than my limit.
3. The landmarks' counts add up to exactly the number of items that I added. If I file each item under the landmark that I'm told, and move the files as the merges say, my own included, each landmark has exactly its count of items, and its farthest example is among them.
4. The radius never shrinks. It grows only when a new item is outside it and there's no room for another landmark, and then I get witnesses: one more real item than my limit, each more than half the old radius from all the others. That's all that it means for a growth to be "forced".
5. The radius is never more than 8 times the best that any choice of that many landmarks could have.
6. An item or a merge that's refused changes nothing, and takes no number.
7. An item costs at most `limit + 1` distances, and a growth `limit * (limit + 1)` more. A merge of my own costs at most two. The radius grows at most 62 times. Between calls a cover holds at most `3 * limit + 1` items, and nothing that grows with the flow.
8. If my float lengths are never negative and are right to a third of a unit, and my formula treats items that are `==` alike, then by `whole_units` every item that equals itself is 0 from itself, and the distances that aren't refused obey the triangle inequality.
9. In the messages demo, two lines are 0 apart only if they have the same words, byte for byte.
10. In the messages demo, a landmark without the warning shares a word with every message that's counted under it, unless they're all blank.

## Other rules
- Of two landmarks that are equally near, the older is the nearest. Different items that are 0 apart count as repeats of the first.
- A landmark's reach starts at 0. Counting an item under it raises the reach to that item's distance, if that's more. A merge raises the heir's reach to the distance between the two plus the departing landmark's reach, if that's more, and adds the departing count to the heir's.
- A landmark's farthest example is at first itself, at 0. Each item counted under it is a candidate. At a merge, so are the departing landmark and its farthest example, measured to the heir. The farthest wins, and the lowest number wins a tie.
- The radius is 0 until there are more distinct items than the limit. It then becomes the witnesses' gap, which is the distance between the closest two. At each later growth it doubles once, and then again only while it's less than the gap plus the largest reach before the merges.
- A growth goes from the oldest landmark to the newest, and merges each that's within the gap, or half the new radius, of an older survivor. The nearest of those is its heir. So a growth may leave far fewer landmarks than the limit, a merge may span more than the radius grew, and a value that was never added may be within the radius before a growth and outside it afterward.
- After a merge, the landmark that an item is counted under may not be its nearest.
- My merge is refused with the first of these reasons that applies: no landmark has the departing number, or the heir's; they're the same; the distance between the two is negative; the heir's reach would be more than the radius; the departing farthest example's distance to the heir is negative.
- A merge's distance, or a farthest example's, may be over 2^60.
- The messages demo drops a UTF-8 byte-order mark at the very start of its input, so that isn't part of the first line's first word.
