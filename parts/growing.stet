// How a cover makes room when it has one landmark too many.
//
// A growth measures from the newer landmark to the older one, so it repeats calls that were checked
// when the newer one was added. A farthest example may be older than its heir, after a user's own
// merge, so that distance may never have been checked. If it's negative, the example loses.

part of landmarks

// Doubles the radius until two landmarks that are `gap` apart can be merged. A merge moves the
// landmark of an item that may already be `reach` away, so the radius has to be at least their sum.
// A radius of 0 can't be doubled, and becomes the gap.
fn grown_radius(radius: Int, gap: Int, reach: Int) -> Int {
  require radius < max_distance, gap <= max_distance
  proved require 0 <= reach <= radius, gap >= 0

  claim if 0 <= radius < 2 * gap { gap + reach <= result < 4 * gap and result >= 2 * radius }
  claim if radius <= 0 { result == gap } else { is_doubled_from(result, radius) }
  claim radius <= 0 or result == 2 * radius or result / 2 < gap + reach
  claim overflowed never called
  claim terminates

  if radius <= 0 { return gap }
  var grown = 2 * radius
  while grown < checked_sum(gap, reach) { grown = checked_sum(grown, grown) }
  grown
}

// Goes from the oldest landmark to the newest. One that's within `span` of an older survivor is
// absorbed by the nearest of those, and any other survives. Returns the survivors and the merges.
fn merged<Item: Owned + Copy>(
  crowd: [Landmark<Item>],
  span: Int,
  distance: fn(Item, Item) -> Int,
) -> (List<Landmark<Item>>, List<Merge>) {
  spec after = result.0

  proved require are_oldest_first(crowd)
  proved require 0 <= span <= 2 * max_distance
  proved require every landmark in crowd { 0 <= landmark.reach <= max_distance }

  claim after.sum(landmark => landmark.count) == crowd.sum(landmark => landmark.count)
  claim if every landmark in crowd { landmark.count >= 1 } {
    every landmark in after { landmark.count >= 1 }
  }

  claim are_oldest_first(after)
  claim every survivor in after {
    0 <= survivor.reach and any landmark in crowd { survivor.reach <= span + landmark.reach }
  }

  claim if every landmark in crowd { has_exact_example(landmark, distance) } {
    every survivor in after { has_exact_example(survivor, distance) }
  }

  claim is_handed_over(crowd, after, result.1, distance)
  claim are_in_order(result.1)
  claim every merge in result.1 { is_described(merge, crowd, distance) }

  claim are_farther_than(after, span, distance)
  claim after.size <= crowd.size
  claim after.size < crowd.size or are_farther_than(crowd, span, distance)

  claim 2 * measure.calls.size <= crowd.size * (crowd.size - 1) + 2 * (crowd.size - after.size)
  claim before overflowed() {
    crowd.sum(landmark => landmark.count) > Int.max_value()
      or any landmark in crowd { landmark.count < 1 }
  }

  var survivors = List<Landmark<Item>>(), merges = List<Merge>()
  for at, landmark in crowd {
    // Until the first merge, each landmark is compared with all the older ones, so the closest two
    // can't both survive.
    invariant survivors.size < at or identical(survivors, crowd[..at])
    invariant is_handed_over(crowd[..at], survivors, merges, distance)

    // Each pair so far was measured at most once, and each merge measured one example.
    invariant 2 * measure.calls.size <= at * (at - 1) + 2 * (at - survivors.size)

    spec before = survivors
    spec earlier = merges
    if nearest_of(survivors, landmark.item, distance) is some(found) and found.distance <= span {
      // This saves a long search for why the counts fit.
      prove survivors.sum(each => each.count) == crowd[..at].sum(each => each.count)

      // So the heir's count and the departing one's are parts of the crowd's total.
      prove if every each in crowd { each.count >= 1 } {
        survivors[found.index].count <= survivors.sum(each => each.count)
          and crowd[..at].sum(each => each.count) + landmark.count <= crowd.sum(each => each.count)
      }

      edit heir = survivors[found.index]
      example_apart = measure(landmark.farthest.item, heir.item, distance)
      merges.push(heir.absorb(landmark, found.distance, example_apart))

      proof departing_keeps_handover(
        crowd[..at],
        landmark,
        before,
        survivors,
        found.index,
        earlier,
        merges[earlier.size],
        distance,
      )
    } else {
      survivors.push(landmark)
      proof surviving_keeps_handover(crowd[..at], landmark, before, merges, distance)
    }
  }

  (survivors, merges)
}
