// The merges that a user asks for. Those of a growth are in growing.tests.
import landmarks { BadMerge, Cover, Merge, Receipt, max_distance }
import ./helpers { cover_of, examples, landmarks_of }

fn three_landmarks() -> Cover<Int> {
  cover = cover_of(3, [0, 6, 7, 100, 104])
  expect cover.radius == 8 and cover.witnesses?.items == [0, 6, 100, 104]
  expect landmarks_of(cover) == [(0, 1, 1, 0), (6, 2, 2, 1), (100, 4, 2, 4)]
  cover
}

test "a merge frees a place, so the next new item doesn't cause a growth" {
  var cover = three_landmarks()
  _ = cover.add(-7)
  before = copy cover
  expect cover.merge(2, 1) == Merge { departing: 2, heir: 1, count: 2, distance: 6 }
  expect landmarks_of(cover)[0] == (0, 1, 4, 7) and examples(cover)[0] == (7, 3, 7)
  expect cover.landmark(2) is none and cover.landmark(4) == before.landmark(4)
  expect cover.radius == 8 and cover.witnesses == before.witnesses

  expect cover.add(200) == Receipt { number: 7, landmark: 7, outcome: :kept }
  expect cover.radius == 8
}

test "two merges free two places" {
  var cover = cover_of(4, [0, 6, -5, 7, 100, 104])
  expect cover.radius == 8
  expect cover.merge(2, 1) == Merge { departing: 2, heir: 1, count: 2, distance: 6 }
  expect cover.merge(3, 1) == Merge { departing: 3, heir: 1, count: 1, distance: 5 }
  expect landmarks_of(cover)[0] == (0, 1, 4, 7) and examples(cover)[0] == (7, 4, 7)

  expect cover.add(50) == Receipt { number: 7, landmark: 7, outcome: :kept }
  expect cover.add(200) == Receipt { number: 8, landmark: 8, outcome: :kept }
  expect cover.radius == 8
  expect cover.landmarks.map(landmark => landmark.item) == [0, 100, 50, 200]
}

test "the first item may depart for a newer heir, and a later growth follows the same rules" {
  var cover = three_landmarks()
  expect cover.merge(1, 2) == Merge { departing: 1, heir: 2, count: 1, distance: 6 }
  expect landmarks_of(cover) == [(6, 2, 3, 6), (100, 4, 2, 4)] and examples(cover)[0] == (0, 1, 6)

  repeat = cover.add(0)
  expect repeat.number == 6 and repeat.landmark == 2 and examples(cover)[0] == (0, 1, 6)
  expect cover.add(-3) == Receipt { number: 7, landmark: 7, outcome: :kept } and cover.radius == 8

  growth = cover.add(200)
  expect growth.number == 8 and cover.radius == 16 and cover.witnesses?.items == [6, 100, -3, 200]
  expect growth.outcome == :grew([Merge { departing: 7, heir: 2, count: 1, distance: 9 }])
  expect landmarks_of(cover)[0] == (6, 2, 5, 9) and examples(cover)[0] == (-3, 7, 9)
}

test "the departing landmark may be farther from the heir than its farthest example is" {
  var cover = cover_of(3, [0, 6, 5, 100, 104])
  expect cover.merge(2, 1) == Merge { departing: 2, heir: 1, count: 2, distance: 6 }
  expect landmarks_of(cover)[0] == (0, 1, 3, 7) and examples(cover)[0] == (6, 2, 6)
}

test "a merge that's refused says why, and changes nothing" {
  var cover = three_landmarks()
  before = copy cover
  missing = each(3, 0, -1, 6, 9, Int.min_value(), Int.max_value())
  expect cover.merge(missing, each(1, 9, missing)) fails :no_landmark(number) and number == missing
  expect cover.merge(each(1, 2), missing) fails :no_landmark(number) and number == missing
  expect cover.merge(2, 2) fails :same_landmark(2)
  expect cover.merge(4, 4) fails :same_landmark(4)
  expect cover.merge(4, 2) fails :too_far(94)
  expect cover.merge(1, 4) fails :too_far(100)
  expect cover == before

  // A landmark that has departed has no number, and an empty cover has none at all.
  expect cover.merge(2, 1) == Merge { departing: 2, heir: 1, count: 2, distance: 6 }
  expect cover.merge(2, 1) fails :no_landmark(2)
  var empty = cover_of(3, [])
  expect empty.merge(1, 2) fails :no_landmark(1)
}

test "a merge may take the heir's reach up to the radius, and no farther" {
  // The radius is 8, and 6 (#2) is counted with the last item, so its reach is 2 and then 3.
  var cover = cover_of(3, [0, 6, 7, 100, 104, 8])
  expect cover.merge(2, 1) == Merge { departing: 2, heir: 1, count: 3, distance: 6 }
  expect cover.landmarks[0].reach == 8 and cover.radius == 8

  cover = cover_of(3, [0, 6, 7, 100, 104, 9])
  expect cover.merge(2, 1) fails :too_far(6)

  // It's the departing landmark's reach that counts, so the other way round is allowed.
  expect cover.merge(1, 2).distance == 6 and cover.landmarks[0].reach == 6
}

test "no merge fits while the radius is 0" {
  var cover = cover_of(3, [0, 1])
  expect cover.merge(2, 1) fails :too_far(1)
}

test "a merge may span more than the largest distance that an item may be nearest" {
  eighth = max_distance / 8
  var cover = cover_of(2, [0, 4 * eighth, -6 * eighth, -13 * eighth])
  expect cover.radius == 2 * max_distance
  expect cover.merge(4, 1).distance == 13 * eighth
}

// This is only a distance from a larger number to a smaller. Upward, it's always `upward`.
fn downhill(a: Int, b: Int, upward: Int) -> Int {
  if a >= b { a - b } else { upward }
}

test "a merge is refused for a negative distance, and a huge one doesn't overflow" {
  upward = each(-1, Int.min_value(), Int.max_value())
  var cover = Cover<Int>.new(2, downhill(_, _, upward))
  for item in [0, 1, 100] { _ = cover.add(item) }
  before = copy cover
  expect cover.landmarks[0].reach == 1
  expect cover.merge(1, 3) fails problem
    and problem == if upward < 0 { :negative_distance(upward) } else { :too_far(upward) }
  expect cover == before
}

test "a merge's refusal says what was wrong" {
  expect "{BadMerge.no_landmark(9)}" == "no landmark has the number 9"
  expect "{BadMerge.same_landmark(2)}" == "landmark 2 can't be merged into itself"
  expect "{BadMerge.too_far(94)}"
    == "the landmarks are 94 apart, so the heir's reach would pass the radius"
  expect "{BadMerge.negative_distance(-1)}" == "a distance can't be negative, but one was -1"
}
