// How counts and growths change a landmark's reach and its farthest example.
import landmarks { Cover, Example, Merge, max_distance, unmeasurable }
import ./helpers { cover_of, examples, landmarks_of, radii_of }

test "a reach rises with the items that are counted, and with merges" {
  var cover = cover_of(2, []), reaches = List<List<Int>>()
  for item in [0, 1, 10, 14, 12, 3, 30] {
    _ = cover.add(item)
    reaches.push(cover.landmarks.map(landmark => landmark.reach))
  }

  // The last merge is of 10, whose reach is 4, into 0.
  expect reaches == [[0], [0, 0], [1, 0], [1, 4], [1, 4], [3, 4], [14, 0]]
}

test "a landmark is its own farthest example until an item is farther, and the first wins a tie" {
  expect examples(cover_of(1, [7, 7])) == [(7, 1, 0)]
  expect examples(cover_of(2, [0, 5, 100, 102, 96, 104])) == [(5, 2, 5), (96, 5, 4)]
}

test "a later item loses a tie with an example that came from a growth" {
  var cover = cover_of(1, [])
  expect [0, 5, -5].map(item => cover.add(item).landmark) == [1, 1, 1] and cover.radius == 5
  expect landmarks_of(cover) == [(0, 1, 3, 5)] and examples(cover) == [(5, 2, 5)]
}

test "an inherited example with a lower number wins a tie" {
  var cover = cover_of(3, [0, 6, 7, 100, 104, -7])
  expect cover.radius == 8 and cover.landmarks[0].reach == 7 and examples(cover)[0] == (-7, 6, 7)

  expect cover.add(200).outcome == :grew([Merge { departing: 2, heir: 1, count: 2, distance: 6 }])
  expect cover.radius == 16
  expect landmarks_of(cover) == [(0, 1, 4, 7), (100, 4, 2, 4), (200, 7, 1, 0)]
  expect examples(cover) == [(7, 3, 7), (104, 5, 4), (200, 7, 0)]
}

test "a landmark that departs in a growth may be farther from its heir than its example is" {
  expect radii_of(2, [0, 1, 10, 6, 30]) == [0, 0, 1, 8, 16]

  var cover = cover_of(2, [0, 1])
  expect cover.add(10).outcome == :grew([Merge { departing: 2, heir: 1, count: 1, distance: 1 }])
  expect cover.add(6).outcome == :grew([Merge { departing: 4, heir: 3, count: 1, distance: 4 }])
  expect cover.add(30).outcome == :grew([Merge { departing: 3, heir: 1, count: 2, distance: 10 }])
  expect landmarks_of(cover)[0] == (0, 1, 4, 14) and examples(cover)[0] == (10, 3, 10)
}

test "a farthest example's distance is exact, even past the largest that an item may be nearest" {
  half = max_distance / 2
  cover = cover_of(2, [0, half, max_distance, max_distance + half, -max_distance])
  expect examples(cover) == [(max_distance + half, 4, max_distance + half)]
  expect cover.landmarks[0].reach == max_distance + half
}

// This stands for a length that's too long for just one pair, which takes more than a line.
fn with_blind_spot(a: Int, b: Int) -> Int {
  if (min(a, b), max(a, b)) == (-1, 30) { unmeasurable } else { (a - b).abs() }
}

test "a growth passes over a farthest example that it can't measure, but still reaches it" {
  var cover = Cover<Int>.new(4, with_blind_spot)
  for item in [0, -1, 100, 104, 109, 30, 12] { _ = cover.add(item) }
  _ = cover.merge(1, 7)
  expect cover.landmark(7)?.farthest.item == -1

  // 12 is merged into 30, which is older than it, but newer than its example.
  for item in [200, 300] { _ = cover.add(item) }
  heir = cover.landmark(6) else panic("30 is still a landmark")
  expect heir.count == 4 and heir.reach == 31 and cover.radius == 32
  expect heir.farthest == Example { item: 12, number: 7, distance: 18 }
}
