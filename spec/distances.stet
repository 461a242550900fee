// The terms in which claims speak of distances: which items are near a landmark, and which are far
// from each other.
//
// Nothing in spec/ is compiled, or shared with the code that it judges. Its functions take a
// Cover's fields, since an importer's proof mistakes a spec method that measures for a recursion.

part of landmarks

pub spec fn obeys_triangle_inequality<Item: Owned + Copy>(distance: fn(Item, Item) -> Int) -> Bool {
  every a: Item {
    every b: Item {
      every c: Item { distance(a, c) <= distance(a, b) + distance(b, c) }
    }
  }
}

// Whether the item is 0 from itself, and its distance to each landmark is in range.
pub spec fn can_measure<Item: Owned + Copy>(
  landmarks: [Landmark<Item>],
  item: Item,
  distance: fn(Item, Item) -> Int,
) -> Bool {
  distance(item, item) == 0
    and every landmark in landmarks { 0 <= distance(item, landmark.item) <= max_distance }
}

// Whether the item's nearest landmark, if there is one, is from 0 to `max_distance` away.
pub spec fn is_nearest_in_range<Item: Owned + Copy>(
  landmarks: [Landmark<Item>],
  item: Item,
  distance: fn(Item, Item) -> Int,
) -> Bool {
  landmarks.is_empty()
    or (covers(landmarks, max_distance, item, distance)
      and not covers(landmarks, -1, item, distance))
}

// Whether the item is within the radius of some landmark.
pub spec fn covers<Item: Owned + Copy>(
  landmarks: [Landmark<Item>],
  radius: Int,
  item: Item,
  distance: fn(Item, Item) -> Int,
) -> Bool {
  any landmark in landmarks { distance(item, landmark.item) <= radius }
}

// Whether the item is within some landmark's own reach.
pub spec fn reaches<Item: Owned + Copy>(
  landmarks: [Landmark<Item>],
  item: Item,
  distance: fn(Item, Item) -> Int,
) -> Bool {
  any landmark in landmarks { distance(item, landmark.item) <= landmark.reach }
}

// Whether whatever was within a landmark's reach before is within one's afterward.
pub spec fn still_reaches<Item: Owned + Copy>(
  before: [Landmark<Item>],
  after: [Landmark<Item>],
  distance: fn(Item, Item) -> Int,
) -> Bool {
  every item: Item {
    if reaches(before, item, distance) { reaches(after, item, distance) }
  }
}

// Whether `found` gives a landmark and the item's distance to it, and it's the oldest of the
// nearest.
pub spec fn is_nearest<Item: Owned + Copy>(
  found: Nearest,
  landmarks: [Landmark<Item>],
  item: Item,
  distance: fn(Item, Item) -> Int,
) -> Bool {
  found.index < landmarks.size
    and found.distance == distance(item, landmarks[found.index].item)
    and every landmark in landmarks { found.distance <= distance(item, landmark.item) }
    and every older in 0..found.index { found.distance < distance(item, landmarks[older].item) }
}

// Whether every two landmarks are more than `gap` apart.
spec fn are_farther_than<Item: Owned + Copy>(
  landmarks: [Landmark<Item>],
  gap: Int,
  distance: fn(Item, Item) -> Int,
) -> Bool {
  every newer in 0..landmarks.size {
    every older in 0..newer { distance(landmarks[newer].item, landmarks[older].item) > gap }
  }
}

// Whether no two items are closer than `gap`.
pub spec fn are_apart<Item: Owned + Copy>(
  items: [Item],
  gap: Int,
  distance: fn(Item, Item) -> Int,
) -> Bool {
  every newer in 0..items.size {
    every older in 0..newer { distance(items[newer], items[older]) >= gap }
  }
}
