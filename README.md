# landmarks

A Stet package that keeps a fixed number of real items from an endless flow, so that everything seen lies within a known distance of one of them. Give it messages, shapes, locations or anything else with a distance function, and it gives you a few examples that leave nothing unrepresented.

An item that's within the *radius* of a landmark is counted and forgotten, and any other becomes a landmark. When that makes one too many, the radius doubles until some landmarks can be merged, and the items that forced this are kept as *witnesses*.

## Using it

Add it to a program with `stet add PATH/TO/THIS/FOLDER acme/landmarks`, choosing any scope for `acme`.

```stet
import acme/landmarks { Cover }

fn degrees_apart(a: Int, b: Int) -> Int { (a - b).abs() }

fn main() {
  var cover = Cover<Int>.new(3, degrees_apart)
  for reading in [20, 21, 20, 23, 90, 22, -40, 19] { _ = cover.add(reading) }

  for landmark in cover.landmarks {
    Console.print("{landmark.item} stands for {landmark.count}, all within {landmark.reach}")
  }

  Console.print("radius {cover.radius}, and no choice could beat {cover.lower_bound()}")
  if cover.witnesses is some(witnesses) {
    Console.print("{witnesses.items} are at least {witnesses.gap} apart")
  }
}
```
```text
20 stands for 6, all within 4
90 stands for 1, all within 0
-40 stands for 1, all within 0
radius 4, and no choice could beat 2
[20, 23, 90, -40] are at least 3 apart
```

| Call or field | What it gives |
|-|-|
| `Cover<Item>.new(limit, distance)` | An empty cover that keeps at most `limit` landmarks, which is at least 1. |
| `add(item)` | A receipt, with the item's `number`, the number of the `landmark` that it's now counted under, and an `outcome`: `:covered(nearest)`, `:kept` as a new landmark, or `:grew(merges)` if the radius had to grow. |
| `merge(departing, heir)` | Merges two landmarks, by their numbers, and returns the merge. It fails with `BadMerge` if that can't be done. |
| `nearest(item)` | The `index` of the item's nearest landmark and its `distance`, without adding it. |
| `landmarks` | Each landmark's `item`, `number`, `count`, `reach` and `farthest` example, oldest first. A merge changes their positions, but not their numbers. |
| `landmark(number)` | The landmark that has this number, or none if no landmark has it now. |
| `radius`, `seen` | The covering radius, and the number of items added. |
| `witnesses` | `limit + 1` real `items`, no two closer than `gap`. It's none while the radius is 0. |
| `lower_bound()` | Half that gap, rounded up. No `limit` landmarks could have a smaller radius. |

Accepted items are numbered from 1. A landmark's `reach` is its own radius: nothing that's counted under it is farther away. Its `farthest` example has an `item`, with its `number` and exact `distance`. That's the farthest that it knows of, and after a merge a forgotten item may be farther.

An item costs at most `limit + 1` distances. A growth costs at most `limit * (limit + 1)` more, and happens at most 62 times. A merge of your own costs at most two. The cover holds at most `3 * limit + 1` items between calls, however many it has seen.

### The distance function

It's a named function that returns an Int, and may have stored arguments, as in `weighted(_, _, weights)`. It has to be 0 from an item to itself, be the same in both directions, and obey the triangle inequality: going from a to c is never farther than going by way of b. A squared distance doesn't, and nor does cosine distance. **The package can't check the last two,** and without them the radius, the reaches and the lower bound can be wrong.

`add` fails with `BadDistance`, and changes nothing, if the nearest landmark's distance is negative or over 2^60, or if an item that it would keep isn't 0 from itself.

For a float length, pick a unit that's too small to matter, and call `whole_units` with the two items and the length between them. It adds less than 2 units, which absorbs an error of up to a third of a unit in each length, so that rounding doesn't break the triangle inequality. Errors grow with the length, so it only accepts lengths up to `max_length`, which is 2^48 units, or 281 million km in millimeters. Up to there, a formula that's right to 1 part in 10^15 is good enough, and a rougher one needs a larger unit. A length that's longer, negative or NaN becomes -1. If that's the distance to any landmark, `add` and `nearest` refuse the item, so leave out wild values: one that comes first is kept, and gets every ordinary item refused.

Only items that are `==` can be 0 apart, and your formula has to treat those alike (0.0 and -0.0 are `==`, but `atan2` tells them apart). Any others are at least 1 apart, even in the same place, as bearings of 0 and 360 are. An item's length to itself has to be from 0 to a third of a unit, or `add` won't keep it. So a formula that ends in `acos`, and can put a place 0.1 m from itself, will do for meters but not for millimeters.

**An item that holds a NaN isn't equal to itself, so pass only the part that your formula reads,** such as its coordinates or its temperature. Otherwise a NaN in any other field keeps the item from being 0 from itself, and `add` won't keep it.

```stet
import acme/landmarks { Cover, whole_units }

data Point { x: F64, y: F64 }  // in meters

fn millimeters_apart(a: Point, b: Point) -> Int {
  whole_units(a, b, (a.x - b.x).hypot(a.y - b.y) * 1000.0)
}

fn main() {
  var cover = Cover<Point>.new(1, millimeters_apart)
  _ = cover.add(Point { x: 0.0, y: 0.0 })
  _ = cover.add(Point { x: 3.0, y: 4.0 })
  Console.print("everything is within {cover.radius} mm")
}
```
```text
everything is within 5001 mm
```

### Keeping a label or a total

Keep it by the landmark's number, and follow each growth's merges. Each has the `departing` landmark's number and `count`, its `heir`'s number and the `distance` between them, and the oldest to depart is first. A new item that's merged at once is listed too, with a count of 1, but its receipt already names the heir, so don't count it twice.

```stet
import acme/landmarks { Cover }

fn degrees_apart(a: Int, b: Int) -> Int { (a - b).abs() }

fn main() {
  var cover = Cover<Int>.new(3, degrees_apart), totals = Map<Int, Int>()
  for reading in [5, 10, 20, 25, 90, 200] {
    receipt = cover.add(reading)
    totals.get_or_insert(receipt.landmark, 0) += reading
    if receipt.outcome is :grew(merges) {
      for merge in merges {
        if totals.swap_remove(merge.departing) is some(total) {
          totals.get_or_insert(merge.heir, 0) += total
        }
      }
    }
  }

  for landmark in cover.landmarks {
    Console.print("#{landmark.number} has a total of {totals[landmark.number]}")
  }
}
```
```text
#1 has a total of 60
#5 has a total of 90
#6 has a total of 200
```

### Merging two landmarks yourself

If two landmarks are the same kind of thing, merge them to free a place. Give the number of the one that's to depart, and then its heir's. The heir may be older or newer, and needn't be the nearest. It keeps its item and number, and its count, reach and farthest example change as they would in a growth. You get the merge in the form that a growth lists it, so move your labels or totals in the same way. The radius, the witnesses, `seen` and the other landmarks stay as they are.

```stet
import acme/landmarks { Cover }

fn degrees_apart(a: Int, b: Int) -> Int { (a - b).abs() }

fn main() {
  var cover = Cover<Int>.new(3, degrees_apart)
  for reading in [0, 6, 7, 100, 104] { _ = cover.add(reading) }

  // The radius is 8, and the landmarks are 0 (#1), 6 (#2) and 100 (#4).
  for (departing, heir) in [(2, 1), (2, 1), (4, 1)] {
    merge = cover.merge(departing, heir) catch why {
      Console.print("refused: {why}")
      continue
    }

    Console.print("#{merge.departing} gave {merge.count} items to #{merge.heir}")
  }

  _ = cover.add(200)
  Console.print("{cover.landmarks.map(landmark => landmark.item)} at radius {cover.radius}")
}
```
```text
#2 gave 2 items to #1
refused: no landmark has the number 2
refused: the landmarks are 100 apart, so the heir's reach would pass the radius
[0, 100, 200] at radius 8
```

A refused merge changes nothing, and its `BadMerge` says why:

| Case | Why |
|-|-|
| `:no_landmark(number)` | No landmark has that number now. |
| `:same_landmark(number)` | You gave that number twice. |
| `:too_far(distance)` | The distance between the two, plus the departing landmark's reach, is more than the radius. |
| `:negative_distance(answer)` | The distance to the heir was negative, from the departing landmark or its farthest example. `whole_units` gives -1 for a length that's too long. |

**Only landmarks that are close enough can be merged,** since everything has to stay within the radius. So no merge fits while the radius is 0, and a newly kept landmark can't be merged before the next growth. If the departing landmark's reach is what's in the way, the merge may fit the other way round.

## Demos

    stet build demo/places.stet -o tmp/places && tmp/places
    stet build demo/messages.stet -o tmp/messages && tmp/messages < demo/sample.log

The first summarizes a million made-up locations. The second picks examples from the lines that you give it, such as a log's. Both show each landmark's reach and, where that isn't 0, its farthest example. Each takes about a second for a million items. Lines of many thousands of words are slower: comparing two takes time in proportion to their length times the number of words that differ. Such a line hardly slows the short ones after it, and adds about a second for a million of them.

The messages demo splits a line into words at ASCII white space, and two words are the same only if their bytes are. A byte that isn't valid UTF-8 is part of a word, and is shown in the form `\xFC`.

**Eight examples can't always show every kind of message.** Once the radius is as long as the lines, a new kind can go unseen. And a line without spaces is one word, so any two different lines of compact JSON are 1 apart. So if a landmark's reach is above 0, and is at least its own number of words, it gets the warning `may stand for messages that share no word with it`. One without the warning shares a word with every message that's counted under it, unless they're all blank.

## What's proved

These hold for any flow, limit and distance function, with any merges of your own along the way. The prover checks them with Ints as the items, which can stand for any others. It checks the rules about a single `add` again for the demos' types.

Some rules speak of *filing*. That means that you file each item under the landmark that its receipt names, and move the files as the merges say, your own included.

**Covering.** These rules need a distance that obeys the triangle inequality among the items that were accepted.
- Every accepted item is within the radius of some landmark.
- Every filed item is within its own landmark's reach.
- No `limit` centers, real items or not, can cover the items with a radius under `lower_bound()`. For this, the distance also has to obey the inequality for those centers, and be the same in both directions.

**Landmarks**
- Landmarks are items that were added, and there are never more than the limit. Their counts add up to the number of items added.
- Each landmark has exactly its count of items filed under it. It's among them, and so is its farthest example, each with the right number. That example's distance is exact.
- No reach is more than the radius.
- Looking up a number finds the landmark that has it, or none if there isn't one.

**Adding an item**
- Accepted items are numbered 1, 2, 3 and so on.
- An item that's within the radius is counted under its nearest landmark, and the oldest wins a tie. That landmark's reach and its farthest example's distance rise to the item's distance, if that's more.
- An item is never refused if it's 0 from itself, and from 0 to 2^60 from every landmark. It's always refused if its nearest distance is outside that range, or if it would be kept and isn't 0 from itself. A refused item changes nothing.

**Growing**
- The radius never shrinks. It grows only for an item that's outside it when there's no room for another landmark. Other landmarks might still have covered everything with the old radius.
- The first growth takes it from 0 to the witnesses' `gap`. Each later one doubles it once, and again only while it's less than the gap plus the largest reach.
- The witnesses are `limit + 1` items that were added. The closest two are exactly `gap` apart, which is more than half the old radius.
- The radius is at most 8 times `lower_bound()`.
- A growth's merges are in the order of the departing landmarks' numbers, and each has the right count and distance.

**Your own merge**
- It's refused just when one of the four `BadMerge` reasons applies, and then it changes nothing.
- Otherwise it returns the right numbers, count and distance, and the departing landmark is gone.
- The heir keeps its item and number, and adds the departing count to its own. Its reach rises to the distance plus the departing reach, if that's more.
- The heir's farthest example is the farthest of three: the one that it had, the departing landmark, and that landmark's example. The lowest number wins a tie.
- Nothing else changes, and the landmarks stay oldest first.

**`whole_units`**
- It accepts exactly the lengths from 0 to 2^48.
- It gives 0 just when the items are equal and the length is from 0 to a third of a unit. It rounds any other length up and adds 1, even an item's length to itself.
- If it accepts the lengths among three items, and those miss the triangle inequality by at most a unit, their distances obey it. It's up to you that your formula is so accurate, and that it gives the same lengths for items that are `==`, such as 0.0 and -0.0.

**The messages demo**
- Two lines are 0 apart only if they have the same words, byte for byte.
- If the demo decides that a landmark needs no warning, it shares a word with every message within its reach, unless both are blank. That the messages counted under it are within its reach needs the triangle inequality, which is only tested.

**Costs and panics**
- The costs under "Using it" hold: the number of distances for an item, a growth and your own merge, the number of growths, and the number of items held.
- No index or arithmetic in the package can fail. Its one `panic`, which `stet add` mentions, is reached only by a cover's 2^63rd item. Your distance function's own panics aren't covered.

## What's only tested

- That in a growth a merged landmark's heir is the nearest older survivor, and just which landmarks survive. Also that a growth's merge raises a reach just as NOTES.md says and picks the farthest candidate as the example, and that the lowest number wins any tie for that. Generated flows are compared with a slow model that remembers every item. They have refused items among the good ones, merges of the user's own, limits up to 40 (150 in a fixed flow), and distances up to 2^60 and past it.
- That no distance is measured without the helper whose calls the proof of the costs counts. A script counts the real calls on a flow whose growth compares every pair, and for a user's merges.
- That the `hypot` example is accurate enough for `whole_units`, on points in a row at every scale, and that the law of cosines in meters gets none of 90 places refused.
- That `whole_units` leaves every accepted item within a landmark's reach, and measures every farthest example, when some are over 2^48 apart. Those have no distance, so the proofs about covering don't apply. After you merge into a newer heir, a later growth may pass over a candidate that it can't measure.
- Which `BadDistance` or `BadMerge` a refusal gives, and that `lower_bound()` is exactly half the gap, rounded up.
- That the demos' distances obey the triangle inequality, and that the messages demo counts changed words correctly, and quickly for long lines that are similar and for short lines after a long one. Also that it measures each line's bytes as it read them, and what the demos print for a landmark, the warning included.
- That the examples above work in a new program, what `stet add` says of the package, and that the program's release doesn't have to prove these claims again.

The limit has to be at least 1, which is checked at run time where your program doesn't prove it.
