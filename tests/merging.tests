// The merges that a user asks for. Those of a growth are in growing.tests.
import landmarks { BadMerge, Cover, Merge, max_distance }
import ./helpers { cover_of }

test "a merge that's refused says why, and changes nothing" {
  // The radius is 8, and the landmarks are 0 (#1), 6 (#2) and 100 (#4).
  var cover = cover_of(3, [0, 6, 7, 100, 104])
  before = copy cover
  missing = each(3, 0, -1, 6, Int.min_value(), Int.max_value())
  expect cover.merge(missing, each(1, 9, missing)) fails :no_landmark(number) and number == missing
  expect cover.merge(1, missing) fails :no_landmark(number) and number == missing
  expect cover.merge(4, 4) fails :same_landmark(4)
  expect cover.merge(4, 2) fails :too_far(94)
  expect cover.merge(1, 4) fails :too_far(100)
  expect cover == before
}

test "a merge may take the heir's reach up to the radius, and no farther" {
  // The radius is 8, and 6 (#2) is counted with the last item, so its reach is 2 and then 3.
  var cover = cover_of(3, [0, 6, 7, 100, 104, 8])
  expect cover.merge(2, 1) == Merge { departing: 2, heir: 1, count: 3, distance: 6 }
  expect cover.landmarks[0].reach == 8 and cover.radius == 8

  cover = cover_of(3, [0, 6, 7, 100, 104, 9])
  expect cover.merge(2, 1) fails :too_far(6)

  // It's the departing landmark's reach that counts, so the other way round is allowed.
  expect cover.merge(1, 2).distance == 6 and cover.landmarks[0].reach == 6
}

test "no merge fits while the radius is 0" {
  var cover = cover_of(3, [0, 1])
  expect cover.merge(2, 1) fails :too_far(1)
}

test "a merge may span more than the largest distance that an item may be nearest" {
  eighth = max_distance / 8
  var cover = cover_of(2, [0, 4 * eighth, -6 * eighth, -13 * eighth])
  expect cover.radius == 2 * max_distance
  expect cover.merge(4, 1).distance == 13 * eighth
}

// This is only a distance from a larger number to a smaller. Upward, it's always `upward`.
fn downhill(a: Int, b: Int, upward: Int) -> Int {
  if a >= b { a - b } else { upward }
}

test "a merge is refused for a negative distance, and a huge one doesn't overflow" {
  upward = each(-1, Int.min_value(), Int.max_value())
  var cover = Cover<Int>.new(2, downhill(_, _, upward))
  for item in [0, 1, 100] { _ = cover.add(item) }
  before = copy cover
  expect cover.landmarks[0].reach == 1
  expect cover.merge(1, 3) fails problem
    and problem == if upward < 0 { :negative_distance(upward) } else { :too_far(upward) }
  expect cover == before
}

test "a merge's refusal says what was wrong" {
  expect "{BadMerge.no_landmark(9)}" == "no landmark has the number 9"
  expect "{BadMerge.same_landmark(2)}" == "landmark 2 can't be merged into itself"
  expect "{BadMerge.too_far(94)}"
    == "the landmarks are 94 apart, so the heir's reach would pass the radius"
  expect "{BadMerge.negative_distance(-1)}" == "a distance can't be negative, but one was -1"
}
