# Notes

## Open questions about the spec
- **How far apart do witnesses have to be to "force" the radius to grow?** The spec doesn't say. Here they are one more item than the limit, each more than half the old radius from all the others. That keeps the radius under 8 times the best possible, but doesn't show that no other choice of landmarks could have kept the old radius: the items that were forgotten can't be chosen again. With a limit of 3, the items 0, 10, 100, 130, 155 and 500 end by doubling the radius from 40 to 80, though 0, 130 and 500 cover them all within 30.
- **What kind of number is a distance?** Here it's a whole number, in a unit that the user chooses, since rounding makes most float distances break the triangle inequality, and then an item can end up just outside the radius. `whole_units` converts a float length, but refuses one over 2^48 units. A limit of 2^53 would do for a length that's rounded just once, but the README's own example breaks the inequality below that.
- **Should a float length that's too long refuse an item that's close to another landmark?** Here it does, though an Int distance over 2^60 only matters if it's the nearest. With landmarks at 0 and 2^48, `add` and `nearest` refuse -5, even if it was accepted earlier. Calling such a length "very far" would accept it, but would break the triangle inequality without a word.

## Rules that must always hold
1. Every item that I've ever added is within the reported radius of some landmark.
2. Every landmark is an item that I added, and there are never more than my limit.
3. The landmarks' counts add up to exactly the number of items that I added. Each item is counted under one landmark, which is within the radius of it, also after merges.
4. The radius never shrinks. It grows only when a new item is outside it and there's no room for another landmark, and then I get witnesses: one more real item than my limit, all far from each other.
5. The radius is never more than 8 times the best that any choice of that many landmarks could have.
6. An item that's refused changes nothing.
7. An item costs at most `limit + 1` distances, and a growth `limit` squared more. The radius grows at most 62 times.
8. If my float lengths are right to a third of a unit, and my formula treats items that are `==` alike, `whole_units` turns them into distances that obey the triangle inequality, or else refuses them.

## Other rules
- The radius is 0 until there are more distinct items than the limit. It then becomes the distance between the closest two, and every later growth is one or more doublings.
- Older landmarks outlive newer ones, so the first item is always a landmark. A merged landmark's whole count goes to the nearest older one that survived.
- So after a merge, the landmark that an item is counted under may not be its nearest.
- A growth may merge several landmarks, including the item that caused it, and leave far fewer than the limit.
- Different items that are 0 apart count as repeats of the first.
- The result depends on the order of the items, and is always the same for the same order.
