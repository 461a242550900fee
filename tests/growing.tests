// How far the radius grows, which landmarks a growth merges, and the witnesses that it leaves.
import landmarks { Cover, Merge, Witnesses, max_distance }
import ./helpers { counts, cover_of, examples, landmarks_of, radii_of }

test "the first radius is the distance between the closest two items" {
  var cover = cover_of(3, [0, 100, 100, 107])
  expect cover.add(200).outcome is :grew(_)
  expect cover.radius == 7
  expect counts(cover) == [(0, 1), (100, 3), (200, 1)]
}

test "the radius doubles as often as it takes to make room" {
  var cover = cover_of(2, [0, 4, 100])
  expect cover.radius == 4
  expect cover.add(105).outcome is :grew(_)
  expect cover.radius == 16 and counts(cover) == [(0, 2), (100, 2)]
  expect cover.add(117).outcome is :grew(_)
  expect cover.radius == 32 and counts(cover) == [(0, 2), (100, 3)]
}

test "the doubling stops when the radius is exactly the gap plus the largest reach" {
  // Before the last item, the radius is 4, and so is the reach of 0.
  expect cover_of(2, [0, 4, 100, 112]).radius == 16
  expect cover_of(2, [0, 4, 100, 113]).radius == 32
}

test "the radius grows to the gap plus the largest reach, and not plus the old radius" {
  expect radii_of(2, [0, 1, 10, 14, 30]) == [0, 0, 1, 8, 16]

  var cover = cover_of(2, [0, 1, 10, 14])
  expect cover.add(30).outcome == :grew([Merge { departing: 3, heir: 1, count: 2, distance: 10 }])
  expect cover.witnesses == Witnesses { items: [0, 10, 30], gap: 10 }
  expect landmarks_of(cover) == [(0, 1, 4, 14), (30, 5, 1, 0)]
  expect examples(cover) == [(14, 4, 14), (30, 5, 0)]
}

test "one doubling is enough when two landmarks are within the old radius" {
  var cover = cover_of(3, [0, 10, 100, 130, 155])
  expect cover.radius == 40 and counts(cover) == [(0, 2), (100, 1), (130, 2)]
  expect cover.add(500).outcome is :grew(_)
  expect cover.radius == 80 and counts(cover) == [(0, 2), (100, 3), (500, 1)]
}

test "a value that was never added may be within the radius before a growth, and not afterward" {
  var cover = cover_of(2, [0, 1, 10, 14])
  expect cover.nearest(18)?.distance == 8 and cover.radius == 8
  _ = cover.add(-30)
  expect cover.nearest(18)?.distance == 18 and cover.radius == 16
}

test "a single landmark stands for everything" {
  cover = cover_of(1, [5, 6, 3, 1000])
  expect cover.radius == 1024 and counts(cover) == [(5, 4)]
}

test "the largest distances don't overflow the radius" {
  cover = cover_of(1, [0, max_distance - 1, max_distance, -max_distance])
  expect cover.radius == 4 * (max_distance - 1) and counts(cover) == [(0, 4)]
}

fn larger_of_two(a: Int, b: Int) -> Int {
  if a == b { 0 } else { 1 << min(max(a, b), 60) }
}

test "a flow that makes the radius creep up to the largest distance grows it 60 times" {
  var cover = Cover<Int>.new(61, larger_of_two), radii = List<Int>()
  for item in -1..200 {
    if cover.add(item).outcome is :grew(_) { radii.push(cover.radius) }
  }

  expect radii == [1] + List.filled_by(59, at => 4 << at)
  expect cover.radius == max_distance and cover.seen == 201
}

test "a growth may merge the item that caused it, whose receipt then names its heir" {
  var cover = cover_of(3, [0, 10, 20])
  receipt = cover.add(30)
  expect receipt.number == 4 and receipt.landmark == 3 and cover.radius == 10
  expect receipt.outcome == :grew([
    Merge { departing: 2, heir: 1, count: 1, distance: 10 },
    Merge { departing: 4, heir: 3, count: 1, distance: 10 },
  ])

  expect landmarks_of(cover) == [(0, 1, 2, 10), (20, 3, 2, 10)]
  expect examples(cover) == [(10, 2, 10), (30, 4, 10)]
}

test "a merged landmark's count goes to the nearest older survivor, and not the first in reach" {
  var cover = cover_of(4, [0, 10, 500, 1000, 1030])
  expect cover.add(1018).outcome is :grew(_)
  expect cover.radius == 40 and counts(cover) == [(0, 2), (500, 1), (1000, 1), (1030, 2)]
}

test "the older of two equally near survivors is the heir" {
  var cover = cover_of(2, [0, 20])
  receipt = cover.add(10)
  expect receipt.outcome == :grew([Merge { departing: 3, heir: 1, count: 1, distance: 10 }])
  expect receipt.landmark == 1
  expect counts(cover) == [(0, 2), (20, 1)] and cover.landmarks[1].reach == 0
}

test "the same items in another order can leave other landmarks" {
  (rising, middle_first) = (cover_of(2, [0, 10, 20]), cover_of(2, [10, 0, 20]))
  expect counts(rising) == [(0, 2), (20, 1)]
  expect counts(middle_first) == [(10, 3)] and middle_first.landmarks[0].reach == 10
  expect examples(middle_first) == [(0, 2, 10)]
  for cover in [rising, middle_first] { expect cover.radius == 10 and cover.lower_bound() == 5 }
}

test "there are no witnesses until the radius grows" {
  cover = cover_of(3, [0, 100, 107])
  expect cover.witnesses is none and cover.lower_bound() == 0
}

test "the witnesses are the landmarks and the item that there was no room for" {
  var cover = cover_of(3, [0, 100, 107, 200])
  expect cover.witnesses == Witnesses { items: [0, 100, 107, 200], gap: 7 }
  expect cover.lower_bound() == 4

  // They stay until the radius grows again.
  expect cover.add(3).outcome is :covered(_)
  expect cover.witnesses == Witnesses { items: [0, 100, 107, 200], gap: 7 }
  expect cover.add(230).outcome is :grew(_)
  expect cover.witnesses == Witnesses { items: [0, 100, 200, 230], gap: 30 }
  expect cover.lower_bound() == 15
}
