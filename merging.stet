// How a cover searches its landmarks, and makes room when it has one too many.
//
// Distances are always measured from the newer item to the older one, so a merge repeats calls that
// were checked when the newer one was added. That goes for a farthest example too, since its heir
// was already a landmark then.

part of landmarks

// Every distance is measured through this, so that claims can count them.
inline fn measure<Item: Owned + Copy>(
  newer: Item,
  older: Item,
  distance: fn(Item, Item) -> Int,
) -> Int {
  distance(newer, older)
}

// The first of the nearest landmarks wins.
fn nearest_of<Item: Owned + Copy>(
  landmarks: [Landmark<Item>],
  item: Item,
  distance: fn(Item, Item) -> Int,
) -> Nearest? {
  claim (result is none) == landmarks.is_empty()
  claim if result is some(found) { found.index < landmarks.size }
  claim if result is some(found) { is_nearest(found, landmarks, item, distance) }
  claim measure.calls.size <= landmarks.size

  var best: Nearest? = none
  for index, landmark in landmarks {
    apart = measure(item, landmark.item, distance)
    if best is some(found) and found.distance <= apart { continue }
    best = Nearest { index, distance: apart }
  }

  best
}

// The distance between the closest two landmarks, or `at_most` if none are that close.
fn smallest_gap<Item: Owned + Copy>(
  landmarks: [Landmark<Item>],
  at_most: Int,
  distance: fn(Item, Item) -> Int,
) -> Int {
  claim result <= at_most
  claim are_farther_than(landmarks, result - 1, distance)
  claim result == at_most or not are_farther_than(landmarks, result, distance)
  claim 2 * measure.calls.size <= landmarks.size * (landmarks.size - 1)

  var gap = at_most
  for newer in 0..landmarks.size {
    // Each pair so far was measured once.
    invariant 2 * measure.calls.size <= newer * (newer - 1)

    for older in 0..newer {
      invariant 2 * measure.calls.size <= newer * (newer - 1) + 2 * older

      // Without this, the proof takes a long search.
      invariant every at in 0..older { distance(landmarks[newer].item, landmarks[at].item) >= gap }

      gap = min(gap, measure(landmarks[newer].item, landmarks[older].item, distance))
    }
  }

  gap
}

// Doubles the radius until two landmarks that are `gap` apart can be merged. A merge moves the
// landmark of an item that may already be `reach` away, so the radius has to be at least their sum.
// A radius of 0 can't be doubled, and becomes the gap.
fn grown_radius(radius: Int, gap: Int, reach: Int) -> Int {
  require radius < max_distance, gap <= max_distance, reach <= radius

  claim if 0 <= radius < 2 * gap { gap + reach <= result < 4 * gap and result >= 2 * radius }
  claim if radius <= 0 { result == gap } else { is_doubled_from(result, radius) }
  claim radius <= 0 or result == 2 * radius or result / 2 < gap + reach
  claim terminates

  if radius <= 0 { return gap }
  var grown = 2 * radius
  while grown < gap + reach { grown *= 2 }
  grown
}

// Goes from the oldest landmark to the newest. One that's within `span` of an older survivor gives
// its count to the nearest of those, and any other survives. Returns the survivors and the merges.
fn merged<Item: Owned + Copy>(
  crowd: [Landmark<Item>],
  span: Int,
  distance: fn(Item, Item) -> Int,
) -> (List<Landmark<Item>>, List<Merge>) {
  spec after = result.0

  claim after.sum(landmark => landmark.count) == crowd.sum(landmark => landmark.count)
  claim if every landmark in crowd { landmark.count >= 1 } {
    every landmark in after { landmark.count >= 1 }
  }

  claim every landmark in after { has_item(crowd, landmark.item) }
  claim every landmark in crowd {
    has_item(after, landmark.item) or covers(after, span, landmark.item, distance)
  }

  claim any heirs: Positions { is_handed_over(crowd, after, heirs, span, distance) }

  claim are_farther_than(after, span, distance)
  claim after.size <= crowd.size
  claim after.size < crowd.size or are_farther_than(crowd, span, distance)

  claim 2 * measure.calls.size <= crowd.size * (crowd.size - 1) + 2 * (crowd.size - after.size)
  claim before too_many_items() {
    crowd.sum(landmark => landmark.count) > Int.max_value()
      or any landmark in crowd { landmark.count < 1 }
  }

  var survivors = List<Landmark<Item>>(), merges = List<Merge>()
  spec var heirs = Positions { of: [] }
  for at, landmark in crowd {
    // Until the first merge, each landmark is compared with all the older ones, so the closest two
    // can't both survive.
    invariant survivors.size < at or identical(survivors, crowd[..at])
    invariant 2 * measure.calls.size <= at * (at - 1) + 2 * (at - survivors.size)
    invariant heirs.of.size == at
    invariant every done, heir in heirs.of {
      0 <= heir < survivors.size
        and (identical(crowd[done].item, survivors[heir].item)
          or distance(crowd[done].item, survivors[heir].item) <= span)
    }

    invariant every index, survivor in survivors {
      survivor.count == inherited(crowd, heirs.of, index)
    }

    if nearest_of(survivors, landmark.item, distance) is some(found) and found.distance <= span {
      // These save a long search for why the counts fit.
      prove survivors.sum(each => each.count) == crowd[..at].sum(each => each.count)
      prove if every each in crowd { each.count >= 1 } {
        survivors[found.index].count <= survivors.sum(each => each.count)
          and crowd[..at].sum(each => each.count) + landmark.count <= crowd.sum(each => each.count)
      }

      spec heirs = Positions { of: heirs.of + [found.index] }
      edit heir = survivors[found.index]
      add_to_count(edit heir.count, landmark.count)
      heir.reach = max(heir.reach, found.distance + landmark.reach)
      heir.consider(landmark.item, landmark.number, found.distance)
      example = landmark.farthest
      heir.consider(example.item, example.number, measure(example.item, heir.item, distance))
      merges.push(Merge {
        departing: landmark.number,
        heir: heir.number,
        count: landmark.count,
        distance: found.distance,
      })
    } else {
      spec heirs = Positions { of: heirs.of + [survivors.size] }
      survivors.push(landmark)
    }
  }

  // The positions that were recorded along the way are the heirs that the claim says exist.
  prove is_handed_over(crowd, survivors, heirs, span, distance)
  (survivors, merges)
}
