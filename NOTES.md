# Notes

## Open questions about the spec
None.

## Rules that must always hold
1. Every item that I've ever added is within the reported radius of some landmark.
2. Every landmark is an item that I added, and there are never more than my limit.
3. The landmarks' counts add up to exactly the number of items that I added. If I file each item under the landmark that I'm told, and move the files as the merges say, my own included, each landmark has exactly its count of items, and its farthest example is among them.
4. The radius never shrinks. It grows only when a new item is outside it and there's no room for another landmark, and then I get witnesses: one more real item than my limit, each more than half the old radius from all the others.
5. The radius is never more than 8 times the best that any choice of that many landmarks could have.
6. An item that's refused changes nothing, and takes no number. A merge that's refused changes nothing.
7. An item costs at most `limit + 1` distances, and a growth `limit * (limit + 1)` more. A merge of my own costs at most two. The radius grows at most 62 times. Between calls a cover holds at most `3 * limit + 1` items, and nothing that grows with the flow.
8. If my float lengths are never negative and are right to a third of a unit, and my formula treats items that are `==` alike, then by `whole_units` every item that equals itself is 0 from itself, and the distances that aren't refused obey the triangle inequality.
9. With a distance that obeys the triangle inequality, every item that I file as in rule 3 is within its own landmark's reach.
10. No reach is ever more than the radius. My own merge is refused if it would take the heir's reach past the radius.
11. In the messages demo, two lines are 0 apart only if they have the same words, byte for byte.
12. In the messages demo, a landmark without the warning shares a word with every message that's counted under it, unless they're all blank.

## Other rules
- Accepted items are numbered 1, 2, 3 and so on. A landmark shows its item's number, which never changes. Looking up a number gives none if no landmark has it now.
- Each accepted item reports its number, and that of the landmark that it's now counted under, also when it caused a growth.
- A growth lists its merges, oldest departing landmark first, including the new item if it was merged. Each gives the departing landmark's number and count, its heir's number, and the distance between them.
- A landmark's reach starts at 0. Counting an item under it raises the reach to that item's distance, if that's more. A merge raises the heir's reach to the distance between the two plus the departing landmark's reach, if that's more.
- A landmark's farthest example is at first itself, at 0. Each item counted under it is a candidate. At a merge, so are the departing landmark and its farthest example, measured to the heir. The farthest wins, and the lowest number wins a tie.
- The radius is 0 until there are more distinct items than the limit. It then becomes the witnesses' gap, which is the distance between the closest two. At each later growth it doubles once, and then again only while it's less than the gap plus the largest reach before the merges.
- A growth merges each landmark that's within the gap, or half the new radius, of an older survivor. So a merge may span more than the radius grew, and a value that was never added may be within the radius before a growth and outside it afterward.
- In a growth, older landmarks outlive newer ones. A merged landmark's whole count goes to its heir, which is the nearest older one that survived.
- I can merge two landmarks myself, by their numbers. The heir may be older or newer, and needn't be the nearest, so the first item may stop being a landmark. The heir changes as it would in a growth, and I get the merge in the same form. It frees a place, takes no number, and leaves the radius, the witnesses, the number of items seen and the other landmarks as they are.
- My merge is refused, with the first of these reasons that applies: no landmark has the departing number, or the heir's; they're the same; the distance between the two is negative; the heir's reach would be more than the radius; the departing farthest example's distance to the heir is negative.
- So after a merge, the landmark that an item is counted under may not be its nearest.
- A growth may merge several landmarks, including the item that caused it, and leave far fewer than the limit.
- The witnesses of rule 4 are all that it means for a growth to be "forced". Another choice of landmarks might have kept the old radius: with a limit of 3, the items 0, 10, 100, 130, 155 and 500 end by doubling it from 40 to 80, though 0, 130 and 500 cover them all within 30.
- Distances are whole numbers, in a unit that the user chooses.
- Float lengths stop at 2^48 units, and a longer one to any landmark refuses the item, even if it's close to another. An Int distance over 2^60 only refuses an item if it's the nearest, so a merge's or a farthest example's may be larger.
- After I merge into a newer heir, an item may end up under a landmark that's too far from it for a float length. It's still within that landmark's reach. A later growth passes over a farthest example that it can't measure to the heir.
- Different items that are 0 apart count as repeats of the first.
- The result depends on the order of the items, and is always the same for the same order.
- The messages demo drops a UTF-8 byte-order mark at the very start of its input, so that isn't part of the first line's first word.
