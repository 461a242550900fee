// How a cover measures and searches its landmarks. Nothing here changes them.

part of landmarks

// Every distance is measured through this, so that claims can count them.
inline fn measure<Item: Owned + Copy>(
  from: Item,
  to: Item,
  distance: fn(Item, Item) -> Int,
) -> Int {
  distance(from, to)
}

fn Cover.position_of(self, number: Int) -> Size? {
  // Without this, an importer's release would prove the long claims to index by the result.
  claim if result is some(index) { index < @landmarks.size }

  @landmarks.find_where(landmark => landmark.number == number)
}

// The first of the nearest landmarks wins.
fn nearest_of<Item: Owned + Copy>(
  landmarks: [Landmark<Item>],
  item: Item,
  distance: fn(Item, Item) -> Int,
) -> Nearest? {
  claim (result is none) == landmarks.is_empty()
  claim if result is some(found) { found.index < landmarks.size }
  claim if result is some(found) { is_nearest(found, landmarks, item, distance) }
  claim measure.calls.size <= landmarks.size

  var best: Nearest? = none
  for index, landmark in landmarks {
    apart = measure(item, landmark.item, distance)
    if best is some(found) and found.distance <= apart { continue }
    best = Nearest { index, distance: apart }
  }

  best
}

// The distance between the closest two landmarks, or `at_most` if none are that close.
fn smallest_gap<Item: Owned + Copy>(
  landmarks: [Landmark<Item>],
  at_most: Int,
  distance: fn(Item, Item) -> Int,
) -> Int {
  claim result <= at_most
  claim are_farther_than(landmarks, result - 1, distance)
  claim result == at_most or not are_farther_than(landmarks, result, distance)
  claim 2 * measure.calls.size <= landmarks.size * (landmarks.size - 1)

  var gap = at_most
  for newer in 0..landmarks.size {
    // Each pair so far was measured once.
    invariant 2 * measure.calls.size <= newer * (newer - 1)

    for older in 0..newer {
      invariant 2 * measure.calls.size <= newer * (newer - 1) + 2 * older

      // Without this, the proof takes a long search.
      invariant every at in 0..older { distance(landmarks[newer].item, landmarks[at].item) >= gap }

      gap = min(gap, measure(landmarks[newer].item, landmarks[older].item, distance))
    }
  }

  gap
}
