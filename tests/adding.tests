// Keeping and counting items, finding their landmarks, and refusing those with a bad distance.
import landmarks { BadDistance, Cover, Example, Landmark, Merge, Nearest, Receipt, max_distance }
import ./helpers { counts, cover_of, examples, landmarks_of, radii_of }

test "an empty cover has no landmarks" {
  cover = cover_of(3, [])
  expect cover.landmarks.is_empty() and cover.radius == 0 and cover.seen == 0
  expect cover.nearest(5) is none
}

test "a new item is kept, and a repeat is counted" {
  var cover = cover_of(3, [10])
  expect cover.add(20).outcome == :kept
  expect cover.add(20).outcome == :covered(Nearest { index: 1, distance: 0 })
  expect counts(cover) == [(10, 1), (20, 2)]
  expect cover.radius == 0 and cover.seen == 3
}

fn letters_apart(a: Text, b: Text) -> Int { (a.size - b.size).abs() }

test "different items that are 0 apart count as repeats of the first" {
  var cover = Cover<Text>.new(2, letters_apart), homes = List<Int>()
  for word in ["cat", "dog", "horse", "cow"] { homes.push(cover.add(word).landmark) }
  expect homes == [1, 1, 3, 1]

  itself = Example<Text> { item: "cat", number: 1, distance: 0 }
  expect cover.landmarks[0]
    == Landmark { item: "cat", number: 1, count: 3, reach: 0, farthest: itself }
  expect cover.radius == 0 and cover.witnesses is none
}

test "items are numbered in order, and a landmark keeps its number through growths" {
  items = [20, 21, 20, 23, 90, 22, -40, 19]
  var cover = cover_of(3, [])
  receipts = items.map(item => cover.add(item))
  expect receipts.map(receipt => receipt.number) == [1, 2, 3, 4, 5, 6, 7, 8]
  expect receipts.map(receipt => receipt.landmark) == [1, 2, 1, 4, 5, 4, 7, 1]
  expect radii_of(3, items) == [0, 0, 0, 0, 1, 1, 4, 4]
  expect receipts[4].outcome == :grew([Merge { departing: 2, heir: 1, count: 1, distance: 1 }])
  expect receipts[6].outcome == :grew([Merge { departing: 4, heir: 1, count: 2, distance: 3 }])
  expect landmarks_of(cover) == [(20, 1, 6, 4), (90, 5, 1, 0), (-40, 7, 1, 0)]
  expect examples(cover) == [(23, 4, 3), (90, 5, 0), (-40, 7, 0)]
  expect cover.landmark(5)?.item == 90

  // #3 was never a landmark, and #4 was merged.
  expect cover.landmark(each(0, 3, 4, 9, -1, Int.max_value())) is none
}

test "the nearest landmark is found, and the oldest wins a tie" {
  cover = cover_of(3, [30, 10, 20])
  expect cover.nearest(12) == Nearest { index: 1, distance: 2 }
  expect cover.nearest(15) == Nearest { index: 1, distance: 5 }
  expect cover.nearest(25) == Nearest { index: 0, distance: 5 }
}

test "the nearest landmark is found even outside the radius, and asking takes no number" {
  var cover = cover_of(2, [0, 4, 100])
  expect cover.radius == 4 and cover.nearest(60) == Nearest { index: 1, distance: 40 }
  receipt = cover.add(101)
  expect receipt.number == 4 and receipt.landmark == 3
}

test "an item on the edge of the radius is covered, and one just past it isn't" {
  var cover = cover_of(3, [0, 5, 10, 15])
  expect cover.radius == 5 and counts(cover) == [(0, 2), (10, 2)]
  expect cover.add(-5).outcome == :covered(Nearest { index: 0, distance: 5 })
  expect cover.add(-6).outcome == :kept
  expect cover.radius == 5
}

test "an item that's too far away is refused, and changes nothing" {
  var cover = cover_of(each(2, 3), [0, max_distance])
  before = copy cover
  expect cover.add(-max_distance - 1) fails :out_of_range(max_distance + 1)
  expect cover == before
}

test "a refused item takes no number" {
  var cover = cover_of(2, [5])
  before = copy cover
  expect cover.add((1 << 61) + 5) fails :out_of_range(_)
  expect cover == before

  repeat = cover.add(5)
  expect repeat.number == 2 and repeat.landmark == 1
  expect cover.add(7) == Receipt { number: 3, landmark: 3, outcome: :kept }
  expect landmarks_of(cover)[0] == (5, 1, 2, 0) and examples(cover)[0] == (5, 1, 0)
}

fn signed_difference(a: Int, b: Int) -> Int { a - b }

test "a negative distance is refused" {
  var cover = Cover<Int>.new(3, signed_difference)
  _ = cover.add(5)
  expect cover.add(3) fails :out_of_range(-2)
  expect counts(cover) == [(5, 1)] and cover.seen == 1
}

fn similarity(a: Int, b: Int) -> Int {
  if a == b { 100 } else { 0 }
}

test "a similarity isn't mistaken for a distance" {
  var cover = Cover<Int>.new(3, similarity)
  expect cover.add(5) fails :not_zero_to_itself(100)
  expect cover.landmarks.is_empty() and cover.seen == 0
}

test "a refusal says what was wrong" {
  expect "{BadDistance.out_of_range(-2)}"
    == "a distance must be from 0 to 1152921504606846976, but one was -2"
  expect "{BadDistance.not_zero_to_itself(7)}"
    == "an item's distance to itself must be 0, but it was 7"
}
