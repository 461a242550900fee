// The terms in which claims say what landmarks hold, and how a count, a merge or a growth changes
// that.

part of landmarks

// Whether the landmarks' numbers rise, so that no two are the same.
pub spec fn are_oldest_first<Item: Owned + Copy>(landmarks: [Landmark<Item>]) -> Bool {
  every newer in 0..landmarks.size {
    every older in 0..newer { landmarks[older].number < landmarks[newer].number }
  }
}

pub spec fn has_item<Item: Owned + Copy>(landmarks: [Landmark<Item>], item: Item) -> Bool {
  any landmark in landmarks { identical(landmark.item, item) }
}

pub spec fn has_exact_example<Item: Owned + Copy>(
  landmark: Landmark<Item>,
  distance: fn(Item, Item) -> Int,
) -> Bool {
  landmark.farthest.distance == distance(landmark.farthest.item, landmark.item)
}

// Whether the landmark's farthest example is this item, with this number.
pub spec fn shows<Item: Owned + Copy>(landmark: Landmark<Item>, item: Item, number: Int) -> Bool {
  identical(landmark.farthest.item, item) and landmark.farthest.number == number
}

pub spec fn shows_either<Item: Owned + Copy>(
  heir: Landmark<Item>,
  landmark: Landmark<Item>,
) -> Bool {
  shows(heir, landmark.item, landmark.number)
    or shows(heir, landmark.farthest.item, landmark.farthest.number)
}

// What a kept item's landmark has to be at first.
pub spec fn newcomer<Item: Owned + Copy>(item: Item, number: Int) -> Landmark<Item> {
  Landmark { item, number, count: 1, reach: 0, farthest: Example { item, number, distance: 0 } }
}

// Whether the item was counted under the landmark that `found` gives, and no other changed.
pub spec fn has_only_counted<Item: Owned + Copy>(
  before: [Landmark<Item>],
  after: [Landmark<Item>],
  found: Nearest,
  item: Item,
  number: Int,
) -> Bool {
  after.size == before.size
    and found.index < before.size
    and has_counted(before[found.index], after[found.index], item, number, found.distance)
    and every index, landmark in before {
      index == found.index or identical(after[index], landmark)
    }
}

// Whether `after` is `before` with one more item counted under it, which is `apart` from it.
pub spec fn has_counted<Item: Owned + Copy>(
  before: Landmark<Item>,
  after: Landmark<Item>,
  item: Item,
  number: Int,
  apart: Int,
) -> Bool {
  identical(after.item, before.item)
    and after.number == before.number
    and after.count == before.count + 1
    and after.reach == max(before.reach, apart)
    and after.farthest.distance == max(before.farthest.distance, apart)
    and (shows(after, item, number) or identical(after.farthest, before.farthest))
}

// Whether they're two different landmarks, `leaving` and its farthest example can be measured to
// `heir`, and all that `leaving` reaches is then within the radius.
pub spec fn can_merge<Item: Owned + Copy>(
  leaving: Landmark<Item>,
  heir: Landmark<Item>,
  radius: Int,
  distance: fn(Item, Item) -> Int,
) -> Bool {
  leaving.number != heir.number
    and 0 <= distance(leaving.item, heir.item) <= radius - leaving.reach
    and 0 <= distance(leaving.farthest.item, heir.item)
}

// Whether `after` is `before` with `leaving` merged into it.
pub spec fn has_absorbed<Item: Owned + Copy>(
  before: Landmark<Item>,
  after: Landmark<Item>,
  leaving: Landmark<Item>,
  distance: fn(Item, Item) -> Int,
) -> Bool {
  apart = distance(leaving.item, before.item)
  example_apart = distance(leaving.farthest.item, before.item)
  identical(after.item, before.item)
    and after.number == before.number
    and after.count == before.count + leaving.count
    and after.reach == max(before.reach, apart + leaving.reach)
    and (identical(after.farthest, before.farthest) or shows_either(after, leaving))
    and is_unbeaten(after.farthest, before.farthest.number, before.farthest.distance)
    and is_unbeaten(after.farthest, leaving.number, apart)
    and is_unbeaten(after.farthest, leaving.farthest.number, example_apart)
}

// Whether the candidate with this number is no farther than the example, and no older if it ties.
pub spec fn is_unbeaten<Item: Owned + Copy>(
  example: Example<Item>,
  number: Int,
  apart: Int,
) -> Bool {
  apart < example.distance or (apart == example.distance and number >= example.number)
}

// Whether the witnesses are the landmarks and the item that there was no room for, and their gap is
// exact, and more than half the old radius.
pub spec fn are_witnesses<Item: Owned + Copy>(
  witnesses: Witnesses<Item>,
  landmarks: [Landmark<Item>],
  item: Item,
  old_radius: Int,
  distance: fn(Item, Item) -> Int,
) -> Bool {
  identical(witnesses.items, landmarks.map(landmark => landmark.item) + [item])
    and are_apart(witnesses.items, witnesses.gap, distance)
    and not are_apart(witnesses.items, witnesses.gap + 1, distance)
    and 2 * witnesses.gap > old_radius
}

// Whether a radius of 0 became the gap, or any other doubled once, and again only while it was less
// than the gap plus the largest of these landmarks' reaches.
pub spec fn has_grown<Item: Owned + Copy>(
  before: Int,
  after: Int,
  gap: Int,
  landmarks: [Landmark<Item>],
) -> Bool {
  after > before
    and after >= 2 * before
    and every landmark in landmarks { gap + landmark.reach <= after }
    and if before == 0 {
      after == gap
    } else {
      is_doubled_from(after, before)
        and (after == 2 * before or any landmark in landmarks { after / 2 < gap + landmark.reach })
    }
}

// Whether `radius` is `start` doubled some number of times.
pub spec fn is_doubled_from(radius: Int, start: Int) -> Bool {
  decreases max(radius, 0)

  radius == start or (radius > 0 and radius % 2 == 0 and is_doubled_from(radius / 2, start))
}
