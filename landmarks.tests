fn along_line(a: Int, b: Int) -> Int { (a - b).abs() }

fn cover_of(items: [Int]) -> Cover<Int> {
  var cover = Cover<Int>.new(along_line)
  for item in items { _ = cover.add(item) }
  cover
}

// Lists each landmark with its count.
fn Cover.pairs(self) -> List<(Item, Int)> {
  @landmarks.map(landmark => (landmark.item, landmark.count))
}

test "an empty cover has no landmarks" {
  cover = cover_of([])
  expect cover.landmarks.is_empty() and cover.radius == 0 and cover.seen == 0
  expect cover.nearest(5) is none
}

test "a new item is kept, and a repeat is counted" {
  var cover = cover_of([10])
  expect cover.add(20) == :kept
  expect cover.add(20) == :covered(Nearest { index: 1, distance: 0 })
  expect cover.pairs() == [(10, 1), (20, 2)]
  expect cover.radius == 0 and cover.seen == 3
}

test "the nearest landmark is found, and the oldest wins a tie" {
  cover = cover_of([30, 10, 20])
  expect cover.nearest(12) == Nearest { index: 1, distance: 2 }
  expect cover.nearest(15) == Nearest { index: 1, distance: 5 }
  expect cover.nearest(25) == Nearest { index: 0, distance: 5 }
}

test "an item that's too far away is refused, and changes nothing" {
  var cover = cover_of([0, max_distance])
  before = copy cover
  expect cover.add(-1) fails :out_of_range(max_distance + 1)
  expect cover == before
}

fn signed_difference(a: Int, b: Int) -> Int { a - b }

test "a negative distance is refused" {
  var cover = Cover<Int>.new(signed_difference)
  _ = cover.add(5)
  expect cover.add(3) fails :out_of_range(-2)
  expect cover.pairs() == [(5, 1)] and cover.seen == 1
}

fn similarity(a: Int, b: Int) -> Int {
  if a == b { 100 } else { 0 }
}

test "a similarity isn't mistaken for a distance" {
  var cover = Cover<Int>.new(similarity)
  expect cover.add(5) fails :not_zero_to_itself(100)
  expect cover.landmarks.is_empty() and cover.seen == 0
}

test "a refusal says what was wrong" {
  expect "{BadDistance.out_of_range(-2)}"
    == "a distance must be from 0 to 1152921504606846976, but one was -2"
  expect "{BadDistance.not_zero_to_itself(7)}"
    == "an item's distance to itself must be 0, but it was 7"
}
