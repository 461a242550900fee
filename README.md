# landmarks

This Stet package keeps a fixed number of real items from an endless flow, so that everything seen lies within a known distance of one of them. Give it messages, shapes, locations or anything else with a distance function, and it gives you a few examples that leave nothing unrepresented.

The items that it keeps are *landmarks*. A new item that's within the *radius* of a landmark is counted and forgotten, and any other becomes a landmark. When that makes one too many, the radius doubles until some landmarks can be merged. That's a *growth*, and the items that forced it are kept as *witnesses*.

## Getting started

Make a program and add the package to it. You can choose any scope in place of `acme`.

    stet new app tool empty
    cd app
    stet add PATH/TO/THIS/FOLDER acme/landmarks

Put this example in src/main.stet, and run it with `stet run`. It sums up eight temperatures with at most three of them.

```stet
import acme/landmarks { Cover }

fn degrees_apart(a: Int, b: Int) -> Int { (a - b).abs() }

fn main() {
  var cover = Cover<Int>.new(3, degrees_apart)
  for reading in [20, 21, 20, 23, 90, 22, -40, 19] { _ = cover.add(reading) }

  for landmark in cover.landmarks {
    Console.print("{landmark.item} stands for {landmark.count}, all within {landmark.reach}")
  }

  Console.print("radius {cover.radius}, and no choice could beat {cover.lower_bound()}")
  if cover.witnesses is some(witnesses) {
    Console.print("{witnesses.items} are at least {witnesses.gap} apart")
  }
}
```
```text
20 stands for 6, all within 4
90 stands for 1, all within 0
-40 stands for 1, all within 0
radius 4, and no choice could beat 2
[20, 23, 90, -40] are at least 3 apart
```

## The calls

A `Cover` holds the landmarks, and has these calls and fields.

| Call or field | What it gives |
|-|-|
| `Cover<Item>.new(limit, distance)` | An empty cover that keeps at most `limit` landmarks, which is at least 1. |
| `add(item)` | A receipt, with the item's `number`, the number of the `landmark` that it's now counted under, and an `outcome`: `:covered(nearest)`, `:kept` as a new landmark, or `:grew(merges)` if the radius had to grow. |
| `merge(departing, heir)` | Merges two landmarks, by their numbers, and returns the merge. It fails with `BadMerge` if that can't be done. |
| `nearest(item)` | The `index` of the item's nearest landmark and its `distance`, without adding it. |
| `landmarks` | Each landmark's `item`, `number`, `count`, `reach` and `farthest` example, oldest first. A merge changes their positions, but not their numbers. |
| `landmark(number)` | The landmark that has this number, or none if no landmark has it now. |
| `radius`, `seen` | The covering radius, and the number of items added. |
| `witnesses` | `limit + 1` real `items`, no two closer than `gap`. It's none while the radius is 0. |
| `lower_bound()` | Half that gap, rounded up. No `limit` landmarks could have a smaller radius. |

Accepted items are numbered from 1. A landmark's `reach` is its own radius: nothing that's counted under it is farther away. Its `farthest` example has an `item`, with its `number` and exact `distance`. That's the farthest that it knows of, and after a merge a forgotten item may be farther.

The result depends on the order of the items, and is always the same for the same order. [NOTES.md](NOTES.md) has the finer rules, such as just how far the radius grows and which landmarks survive.

## The distance function

Your distance is a named function that returns an Int, in any unit that you choose. It may have stored arguments, as in `weighted(_, _, weights)`. It has to follow three rules:

1. An item is 0 from itself.
2. The distance is the same in both directions.
3. It obeys the triangle inequality: going from a to c is never farther than going by way of b. A squared distance doesn't, and nor does cosine distance.

**The package can't check the last two,** and without them the radius, the reaches and the lower bound can be wrong.

`add` fails with `BadDistance`, and changes nothing, if the nearest landmark's distance is negative or over 2^60, or if an item that it would keep isn't 0 from itself.

## Float lengths

If your formula gives a float, pick a unit that's too small to matter, and call `whole_units` with the two items and the length between them.

```stet
import acme/landmarks { Cover, whole_units }

data Point { x: F64, y: F64 }  // in meters

fn millimeters_apart(a: Point, b: Point) -> Int {
  whole_units(a, b, (a.x - b.x).hypot(a.y - b.y) * 1000.0)
}

fn main() {
  var cover = Cover<Point>.new(1, millimeters_apart)
  _ = cover.add(Point { x: 0.0, y: 0.0 })
  _ = cover.add(Point { x: 3.0, y: 4.0 })
  Console.print("everything is within {cover.radius} mm")
}
```
```text
everything is within 5001 mm
```

`whole_units` gives 0 for equal items whose length is from 0 to a third of a unit. It rounds any other length up and adds 1. That absorbs an error of up to a third of a unit in each length, so that rounding doesn't break the triangle inequality. It has these limits:

- **Your formula has to be right to a third of a unit.** Errors grow with the length, so `whole_units` only accepts lengths up to `max_length`, which is 2^48 units, or 281 million km in millimeters. Up to there, a formula that's right to 1 part in 10^15 is good enough, and a rougher one needs a larger unit.
- **Leave out wild values.** A length that's too long, negative or NaN becomes -1. If that's the distance to any landmark, `add` and `nearest` refuse the item, even if it's close to another. A wild value that comes first is kept, and gets every ordinary item refused.
- **An item's length to itself has to be from 0 to a third of a unit,** or `add` won't keep it. So a formula that ends in `acos`, and can put a place 0.1 m from itself, will do for meters but not for millimeters.
- **Only items that are `==` can be 0 apart,** and your formula has to treat those alike (0.0 and -0.0 are `==`, but `atan2` tells them apart). Any others are at least 1 apart, even in the same place, as bearings of 0 and 360 are.
- **An item that holds a NaN isn't equal to itself, so pass only the part that your formula reads,** such as its coordinates or its temperature. Otherwise a NaN in any other field keeps the item from being 0 from itself, and `add` won't keep it.

## Keeping a label or a total

Keep your own data by the landmark's number, and follow each growth's merges. Each has the `departing` landmark's number and `count`, its `heir`'s number and the `distance` between them, and the oldest to depart is first. A new item that's merged at once is listed too, with a count of 1, but its receipt already names the heir, so don't count it twice.

```stet
import acme/landmarks { Cover }

fn degrees_apart(a: Int, b: Int) -> Int { (a - b).abs() }

fn main() {
  var cover = Cover<Int>.new(3, degrees_apart), totals = Map<Int, Int>()
  for reading in [5, 10, 20, 25, 90, 200] {
    receipt = cover.add(reading)
    totals.get_or_insert(receipt.landmark, 0) += reading
    if receipt.outcome is :grew(merges) {
      for merge in merges {
        if totals.swap_remove(merge.departing) is some(total) {
          totals.get_or_insert(merge.heir, 0) += total
        }
      }
    }
  }

  for landmark in cover.landmarks {
    Console.print("#{landmark.number} has a total of {totals[landmark.number]}")
  }
}
```
```text
#1 has a total of 60
#5 has a total of 90
#6 has a total of 200
```

## Merging two landmarks yourself

If two landmarks are the same kind of thing, merge them to free a place. Give the number of the one that's to depart, and then its heir's. The heir may be older or newer, and needn't be the nearest. It keeps its item and number, and its count, reach and farthest example change as they would in a growth. You get the merge in the form that a growth lists it, so move your labels or totals in the same way. The radius, the witnesses, `seen` and the other landmarks stay as they are.

```stet
import acme/landmarks { Cover }

fn degrees_apart(a: Int, b: Int) -> Int { (a - b).abs() }

fn main() {
  var cover = Cover<Int>.new(3, degrees_apart)
  for reading in [0, 6, 7, 100, 104] { _ = cover.add(reading) }

  // The radius is 8, and the landmarks are 0 (#1), 6 (#2) and 100 (#4).
  for (departing, heir) in [(2, 1), (2, 1), (4, 1)] {
    merge = cover.merge(departing, heir) catch why {
      Console.print("refused: {why}")
      continue
    }

    Console.print("#{merge.departing} gave {merge.count} items to #{merge.heir}")
  }

  _ = cover.add(200)
  Console.print("{cover.landmarks.map(landmark => landmark.item)} at radius {cover.radius}")
}
```
```text
#2 gave 2 items to #1
refused: no landmark has the number 2
refused: the landmarks are 100 apart, so the heir's reach would pass the radius
[0, 100, 200] at radius 8
```

A refused merge changes nothing, and its `BadMerge` says why:

| Case | Why |
|-|-|
| `:no_landmark(number)` | No landmark has that number now. |
| `:same_landmark(number)` | You gave that number twice. |
| `:too_far(distance)` | The distance between the two, plus the departing landmark's reach, is more than the radius. |
| `:negative_distance(answer)` | The distance to the heir was negative, from the departing landmark or its farthest example. `whole_units` gives -1 for a length that's too long. |

**Only landmarks that are close enough can be merged,** since everything has to stay within the radius. So no merge fits while the radius is 0, and a newly kept landmark can't be merged before the next growth. If the departing landmark's reach is what's in the way, the merge may fit the other way round.

## Costs

An item costs at most `limit + 1` distances. A growth costs at most `limit * (limit + 1)` more, and happens at most 62 times. A merge of your own costs at most two. The cover holds at most `3 * limit + 1` items between calls, however many it has seen.

## Demos

Run these in this folder.

    stet build demo/places.stet -o tmp/places && tmp/places
    stet build demo/messages.stet -o tmp/messages && tmp/messages < demo/sample.log

The first summarizes a million made-up locations. The second picks examples from the lines that you give it, such as a log's. Both show each landmark's reach and, where that isn't 0, its farthest example. Each takes about a second for a million items. Lines of many thousands of words are slower: comparing two takes time in proportion to their length times the number of words that differ. Such a line hardly slows the short ones after it, and adds about a second for a million of them.

The messages demo splits a line into words at ASCII white space, and two words are the same only if their bytes are. A byte that isn't valid UTF-8 is part of a word, and is shown in the form `\xFC`.

**Eight examples can't always show every kind of message.** Once the radius is as long as the lines, a new kind can go unseen. And a line without spaces is one word, so any two different lines of compact JSON are 1 apart. So if a landmark's reach is above 0, and is at least its own number of words, it gets the warning `may stand for messages that share no word with it`. One without the warning shares a word with every message that's counted under it, unless they're all blank.

## What's proved

These are the main promises. They hold for any flow and any limit, with any merges of your own along the way.

- **Everything is covered.** Every accepted item is within the radius of some landmark, provided that your distance obeys the triangle inequality among the accepted items.
- **Landmarks are real, and the counts are exact.** Landmarks are items that were added, there are never more than the limit, and their counts add up to the number of items accepted.
- **The radius grows only when it's forced to.** It never shrinks, and it grows only for an item that's outside it when there's no room for another landmark. The witnesses are then `limit + 1` real items, each more than half the old radius from the others. Other landmarks might still have covered everything with the old radius.
- **The radius is at most 8 times the best.** It's at most 8 times `lower_bound()`, and no `limit` centers, real items or not, can cover the items with a radius under that bound. For this, the distance also has to obey the triangle inequality for those centers, and be the same in both directions.
- **You can follow every item.** File each one under the landmark that its receipt names, and move the files as the merges say. Each landmark then has exactly its count of items, among which are itself and its farthest example. With the triangle inequality, they're all within its reach, which is never more than the radius.

These details are proved too.

- An item that's within the radius is counted under its nearest landmark, and raises that one's reach and farthest distance as NOTES.md says. Items are numbered in order, a number finds its landmark, and the gap and each farthest example's distance are exact.
- A growth takes the radius just as far as NOTES.md says, and lists its merges in order, with the right counts and distances. Your own merge changes just what this page and NOTES.md say.
- An item is never refused if it's 0 from itself, and from 0 to 2^60 from every landmark. It's always refused in the cases under "The distance function". A merge is refused just when one of its four reasons applies. A refusal changes nothing.
- `whole_units` accepts and rounds lengths as this page says. If it accepts the lengths among three items, and those miss the triangle inequality by at most a unit, their distances obey it. It's up to you that your formula is so accurate, and that it treats items that are `==` alike.
- The limits under "Costs" hold, and no index or arithmetic in the package can fail. Its one `panic`, which `stet add` mentions, is reached only by a cover's 2^63rd item. Your distance function's own panics aren't covered, and `limit` has to be at least 1, which is checked at run time where your program doesn't prove it.
- In the messages demo, two lines are 0 apart only if they have the same words, byte for byte. A landmark that's judged to need no warning shares a word with every message within its reach, unless both are blank. That the messages counted under it are within its reach needs the triangle inequality, which is only tested.

The prover checks the package with Ints as the items, which can stand for any others. It checks the rules about a single `add` again for the demos' types. `stet prove --list-claims` prints every claim.

## What's only tested

- In a growth, it's only tested which landmarks survive, who their heirs are, and just how an heir's reach and farthest example change. So is the rule that the lowest number wins a tie for the farthest example, apart from in your own merge. Generated flows are compared with a slow model that remembers every item. They have refused items, merges of the user's own, limits up to 40 (150 in a fixed flow), and distances up to 2^60 and past it.
- Tests check which `BadDistance` or `BadMerge` a refusal gives, and that `lower_bound()` is exactly half the gap, rounded up.
- The proof of the costs counts the calls of one helper. A script checks that no distance is measured without it, on a growth that compares every pair and on a user's merges.
- Tests check that the `hypot` example is accurate enough for `whole_units`, on points in a row at every scale, and that the law of cosines in meters gets none of 90 places refused.
- Items that are over 2^48 apart have no distance by `whole_units`, so the proofs about covering don't apply to them. Tests check that each accepted one is still within a landmark's reach, and that every farthest example is measured. After you merge into a newer heir, a later growth may pass over a candidate that it can't measure.
- Tests check that the demos' distances obey the triangle inequality, and what the demos print, the warning included. They also check that the messages demo measures each line's bytes as it read them, counts changed words correctly, and is quick on similar long lines and on short lines after a long one.
- A script checks that the examples above work in a new program, what `stet add` says of the package, and that the program's release doesn't have to prove these claims again.

## Working on the package

Run the proofs and then the tests from this folder. Together they take about a minute.

    stet prove --thorough
    stet test --thorough --scripts

Run the proofs on the whole project, as shown. `stet prove demo/messages.stet` alone leaves some of the package's claims not proved.

| Where | What's there |
|-|-|
| landmarks.stet | The public types and calls, with the claims about each call. |
| parts/ | The rest of the code: the steps of `add`, changes to one landmark, searches, growths and `whole_units`. |
| spec/ | The terms that the claims are written in. |
| proved.stet | The claims about whole flows. |
| proofs/ | The lemmas, the proofs about rounding, and the searches that the prover has saved. |
| demo/ | The two demos, with their tests beside them. |
| tests/ | The package's tests, which are written in Stet. |
| test/ | Shell scripts, for what only a built program shows. They have their own folder because `--scripts` looks only in test/. |

A new test goes in the file for its behavior.

| File | What it tests |
|-|-|
| tests/adding.tests | Keeping, counting, numbering and refusing items, and finding landmarks. |
| tests/growing.tests | The radius, a growth's merges and the witnesses. |
| tests/reach.tests | Reaches and farthest examples. |
| tests/merging.tests | A user's own merges. |
| tests/whole_units.tests | Float lengths. |
| tests/rules.tests | The rules that must always hold, on generated flows. |
| tests/model.tests | Every answer, against a slow model. |
| landmarks.tests | Whatever needs the package's private names. |

The other files in tests/ hold the helpers that those share.
