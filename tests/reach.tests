// How counts and growths change a landmark's reach and its farthest example.
import landmarks { max_distance }
import ./helpers { cover_of, examples }

test "a reach rises with the items that are counted, and with merges" {
  var cover = cover_of(2, []), reaches = List<List<Int>>()
  for item in [0, 1, 10, 14, 12, 3, 30] {
    _ = cover.add(item)
    reaches.push(cover.landmarks.map(landmark => landmark.reach))
  }

  // The last merge is of 10, whose reach is 4, into 0.
  expect reaches == [[0], [0, 0], [1, 0], [1, 4], [1, 4], [3, 4], [14, 0]]
}

test "a landmark is its own farthest example until an item is farther, and the first wins a tie" {
  expect examples(cover_of(1, [7, 7])) == [(7, 1, 0)]
  expect examples(cover_of(1, [0, 5, -5])) == [(5, 2, 5)]
  expect examples(cover_of(2, [0, 5, 100, 102, 96, 104])) == [(5, 2, 5), (96, 5, 4)]
}

test "a farthest example's distance is exact, even past the largest that an item may be nearest" {
  half = max_distance / 2
  cover = cover_of(2, [0, half, max_distance, max_distance + half, -max_distance])
  expect examples(cover) == [(max_distance + half, 4, max_distance + half)]
  expect cover.landmarks[0].reach == max_distance + half
}
