fn along_line(a: Int, b: Int) -> Int { (a - b).abs() }

fn cover_of(limit: Limit, items: [Int]) -> Cover<Int> {
  var cover = Cover<Int>.new(limit, along_line)
  for item in items { _ = cover.add(item) }
  cover
}

// Lists each landmark with its count.
fn Cover.pairs(self) -> List<(Item, Int)> {
  @landmarks.map(landmark => (landmark.item, landmark.count))
}

test "an empty cover has no landmarks" {
  cover = cover_of(3, [])
  expect cover.landmarks.is_empty() and cover.radius == 0 and cover.seen == 0
  expect cover.nearest(5) is none
}

test "a new item is kept, and a repeat is counted" {
  var cover = cover_of(3, [10])
  expect cover.add(20).outcome == :kept
  expect cover.add(20).outcome == :covered(Nearest { index: 1, distance: 0 })
  expect cover.pairs() == [(10, 1), (20, 2)]
  expect cover.radius == 0 and cover.seen == 3
}

fn letters_apart(a: Text, b: Text) -> Int { (a.size - b.size).abs() }

test "different items that are 0 apart count as repeats of the first" {
  var cover = Cover<Text>.new(2, letters_apart), homes = List<Int>()
  for word in ["cat", "dog", "horse", "cow"] { homes.push(cover.add(word).landmark) }
  expect homes == [1, 1, 3, 1]

  itself = Example<Text> { item: "cat", number: 1, distance: 0 }
  expect cover.landmarks[0]
    == Landmark { item: "cat", number: 1, count: 3, reach: 0, farthest: itself }
  expect cover.radius == 0 and cover.witnesses is none
}

test "a landmark keeps its item's number through growths, and is found by it" {
  cover = cover_of(3, [20, 21, 20, 23, 90, 22, -40, 19])
  expect cover.landmarks.map(landmark => (landmark.item, landmark.number))
    == [(20, 1), (90, 5), (-40, 7)]
  expect cover.landmark(5)?.item == 90

  // #3 was never a landmark, and #4 was merged.
  expect cover.landmark(each(0, 3, 4, 9, -1, Int.max_value())) is none
}

test "a reach rises with the items that are counted, and with merges" {
  var cover = cover_of(2, []), reaches = List<List<Int>>()
  for item in [0, 1, 10, 14, 12, 3, 30] {
    _ = cover.add(item)
    reaches.push(cover.landmarks.map(landmark => landmark.reach))
  }

  // The last merge is of 10, whose reach is 4, into 0.
  expect reaches == [[0], [0, 0], [1, 0], [1, 4], [1, 4], [3, 4], [14, 0]]
}

fn Cover.examples(self) -> List<(Item, Int, Int)> {
  @landmarks.map(each => (each.farthest.item, each.farthest.number, each.farthest.distance))
}

test "a landmark is its own farthest example until an item is farther, and the first wins a tie" {
  expect cover_of(1, [7, 7]).examples() == [(7, 1, 0)]
  expect cover_of(1, [0, 5, -5]).examples() == [(5, 2, 5)]
  expect cover_of(2, [0, 5, 100, 102, 96, 104]).examples() == [(5, 2, 5), (96, 5, 4)]
}

test "a farthest example's distance is exact, even past the largest that an item may be nearest" {
  half = max_distance / 2
  cover = cover_of(2, [0, half, max_distance, max_distance + half, -max_distance])
  expect cover.examples() == [(max_distance + half, 4, max_distance + half)]
  expect cover.landmarks[0].reach == max_distance + half
}

test "the nearest landmark is found, and the oldest wins a tie" {
  cover = cover_of(3, [30, 10, 20])
  expect cover.nearest(12) == Nearest { index: 1, distance: 2 }
  expect cover.nearest(15) == Nearest { index: 1, distance: 5 }
  expect cover.nearest(25) == Nearest { index: 0, distance: 5 }
}

test "the nearest landmark is found even outside the radius, and asking takes no number" {
  var cover = cover_of(2, [0, 4, 100])
  expect cover.radius == 4 and cover.nearest(60) == Nearest { index: 1, distance: 40 }
  receipt = cover.add(101)
  expect receipt.number == 4 and receipt.landmark == 3
}

test "the first radius is the distance between the closest two items" {
  var cover = cover_of(3, [0, 100, 100, 107])
  expect cover.add(200).outcome is :grew(_)
  expect cover.radius == 7
  expect cover.pairs() == [(0, 1), (100, 3), (200, 1)]
}

test "an item on the edge of the radius is covered, and one just past it isn't" {
  var cover = cover_of(3, [0, 5, 10, 15])
  expect cover.radius == 5 and cover.pairs() == [(0, 2), (10, 2)]
  expect cover.add(-5).outcome == :covered(Nearest { index: 0, distance: 5 })
  expect cover.add(-6).outcome == :kept
  expect cover.radius == 5
}

test "the radius doubles as often as it takes to make room" {
  var cover = cover_of(2, [0, 4, 100])
  expect cover.radius == 4
  expect cover.add(105).outcome is :grew(_)
  expect cover.radius == 16 and cover.pairs() == [(0, 2), (100, 2)]
  expect cover.add(117).outcome is :grew(_)
  expect cover.radius == 32 and cover.pairs() == [(0, 2), (100, 3)]
}

test "the doubling stops when the radius is exactly the gap plus the largest reach" {
  // Before the last item, the radius is 4, and so is the reach of 0.
  expect cover_of(2, [0, 4, 100, 112]).radius == 16
  expect cover_of(2, [0, 4, 100, 113]).radius == 32
}

test "a value that was never added may be within the radius before a growth, and not afterward" {
  var cover = cover_of(2, [0, 1, 10, 14])
  expect cover.nearest(18)?.distance == 8 and cover.radius == 8
  _ = cover.add(-30)
  expect cover.nearest(18)?.distance == 18 and cover.radius == 16
}

test "one doubling is enough when two landmarks are within the old radius" {
  var cover = cover_of(3, [0, 10, 100, 130, 155])
  expect cover.radius == 40 and cover.pairs() == [(0, 2), (100, 1), (130, 2)]
  expect cover.add(500).outcome is :grew(_)
  expect cover.radius == 80 and cover.pairs() == [(0, 2), (100, 3), (500, 1)]
}

test "a merged landmark's count goes to the nearest older survivor, and not the first in reach" {
  var cover = cover_of(4, [0, 10, 500, 1000, 1030])
  expect cover.add(1018).outcome is :grew(_)
  expect cover.radius == 40 and cover.pairs() == [(0, 2), (500, 1), (1000, 1), (1030, 2)]
}

test "the older of two equally near survivors is the heir" {
  var cover = cover_of(2, [0, 20])
  receipt = cover.add(10)
  expect receipt.outcome == :grew([Merge { departing: 3, heir: 1, count: 1, distance: 10 }])
  expect receipt.landmark == 1
  expect cover.pairs() == [(0, 2), (20, 1)] and cover.landmarks[1].reach == 0
}

test "the same items in another order can leave other landmarks" {
  (rising, middle_first) = (cover_of(2, [0, 10, 20]), cover_of(2, [10, 0, 20]))
  expect rising.pairs() == [(0, 2), (20, 1)]
  expect middle_first.pairs() == [(10, 3)] and middle_first.landmarks[0].reach == 10
  expect middle_first.examples() == [(0, 2, 10)]
  for cover in [rising, middle_first] { expect cover.radius == 10 and cover.lower_bound() == 5 }
}

test "a single landmark stands for everything" {
  cover = cover_of(1, [5, 6, 3, 1000])
  expect cover.radius == 1024 and cover.pairs() == [(5, 4)]
}

test "the largest distances don't overflow the radius" {
  cover = cover_of(1, [0, max_distance - 1, max_distance, -max_distance])
  expect cover.radius == 4 * (max_distance - 1) and cover.pairs() == [(0, 4)]
}

fn larger_of_two(a: Int, b: Int) -> Int {
  if a == b { 0 } else { 1 << min(max(a, b), 60) }
}

test "a flow that makes the radius creep up to the largest distance grows it 60 times" {
  var cover = Cover<Int>.new(61, larger_of_two), radii = List<Int>()
  for item in -1..200 {
    if cover.add(item).outcome is :grew(_) { radii.push(cover.radius) }
  }

  expect radii == [1] + List.filled_by(59, at => 4 << at)
  expect cover.radius == max_distance and cover.seen == 201
}

test "the largest count is reached without a panic, by a repeat or by a merge" {
  most = Int.max_value()
  var cover = Cover<Int> {
    distance: along_line,
    limit: 1,
    landmarks: [Landmark { ..lone_landmark(0, 1), count: most - 1 }],
    seen: most - 1,
  }

  _ = cover.add(each(0, 5))
  expect cover.pairs() == [(0, most)] and cover.seen == most
}

test "there are no witnesses until the radius grows" {
  cover = cover_of(3, [0, 100, 107])
  expect cover.witnesses is none and cover.lower_bound() == 0
}

test "the witnesses are the landmarks and the item that there was no room for" {
  var cover = cover_of(3, [0, 100, 107, 200])
  expect cover.witnesses == Witnesses { items: [0, 100, 107, 200], gap: 7 }
  expect cover.lower_bound() == 4

  // They stay until the radius grows again.
  expect cover.add(3).outcome is :covered(_)
  expect cover.witnesses == Witnesses { items: [0, 100, 107, 200], gap: 7 }
  expect cover.add(230).outcome is :grew(_)
  expect cover.witnesses == Witnesses { items: [0, 100, 200, 230], gap: 30 }
  expect cover.lower_bound() == 15
}

test "an item that's too far away is refused, and changes nothing" {
  var cover = cover_of(each(2, 3), [0, max_distance])
  before = copy cover
  expect cover.add(-max_distance - 1) fails :out_of_range(max_distance + 1)
  expect cover == before
}

fn signed_difference(a: Int, b: Int) -> Int { a - b }

test "a negative distance is refused" {
  var cover = Cover<Int>.new(3, signed_difference)
  _ = cover.add(5)
  expect cover.add(3) fails :out_of_range(-2)
  expect cover.pairs() == [(5, 1)] and cover.seen == 1
}

fn similarity(a: Int, b: Int) -> Int {
  if a == b { 100 } else { 0 }
}

test "a similarity isn't mistaken for a distance" {
  var cover = Cover<Int>.new(3, similarity)
  expect cover.add(5) fails :not_zero_to_itself(100)
  expect cover.landmarks.is_empty() and cover.seen == 0
}

test "a refusal says what was wrong" {
  expect "{BadDistance.out_of_range(-2)}"
    == "a distance must be from 0 to 1152921504606846976, but one was -2"
  expect "{BadDistance.not_zero_to_itself(7)}"
    == "an item's distance to itself must be 0, but it was 7"
}

test "a merge that's refused says why, and changes nothing" {
  // The radius is 8, and the landmarks are 0 (#1), 6 (#2) and 100 (#4).
  var cover = cover_of(3, [0, 6, 7, 100, 104])
  before = copy cover
  missing = each(3, 0, -1, 6, Int.min_value(), Int.max_value())
  expect cover.merge(missing, each(1, 9, missing)) fails :no_landmark(number) and number == missing
  expect cover.merge(1, missing) fails :no_landmark(number) and number == missing
  expect cover.merge(4, 4) fails :same_landmark(4)
  expect cover.merge(4, 2) fails :too_far(94)
  expect cover.merge(1, 4) fails :too_far(100)
  expect cover == before
}

test "a merge may take the heir's reach up to the radius, and no farther" {
  // The radius is 8, and 6 (#2) is counted with the last item, so its reach is 2 and then 3.
  var cover = cover_of(3, [0, 6, 7, 100, 104, 8])
  expect cover.merge(2, 1) == Merge { departing: 2, heir: 1, count: 3, distance: 6 }
  expect cover.landmarks[0].reach == 8 and cover.radius == 8

  cover = cover_of(3, [0, 6, 7, 100, 104, 9])
  expect cover.merge(2, 1) fails :too_far(6)

  // It's the departing landmark's reach that counts, so the other way round is allowed.
  expect cover.merge(1, 2).distance == 6 and cover.landmarks[0].reach == 6
}

test "no merge fits while the radius is 0" {
  var cover = cover_of(3, [0, 1])
  expect cover.merge(2, 1) fails :too_far(1)
}

test "a merge may span more than the largest distance that an item may be nearest" {
  eighth = max_distance / 8
  var cover = cover_of(2, [0, 4 * eighth, -6 * eighth, -13 * eighth])
  expect cover.radius == 2 * max_distance
  expect cover.merge(4, 1).distance == 13 * eighth
}

// This is only a distance from a larger number to a smaller. Upward, it's always `upward`.
fn downhill(a: Int, b: Int, upward: Int) -> Int {
  if a >= b { a - b } else { upward }
}

test "a merge is refused for a negative distance, and a huge one doesn't overflow" {
  upward = each(-1, Int.min_value(), Int.max_value())
  var cover = Cover<Int>.new(2, downhill(_, _, upward))
  for item in [0, 1, 100] { _ = cover.add(item) }
  before = copy cover
  expect cover.landmarks[0].reach == 1
  expect cover.merge(1, 3) fails problem
    and problem == if upward < 0 { :negative_distance(upward) } else { :too_far(upward) }
  expect cover == before
}

test "a merge's refusal says what was wrong" {
  expect "{BadMerge.no_landmark(9)}" == "no landmark has the number 9"
  expect "{BadMerge.same_landmark(2)}" == "landmark 2 can't be merged into itself"
  expect "{BadMerge.too_far(94)}"
    == "the landmarks are 94 apart, so the heir's reach would pass the radius"
  expect "{BadMerge.negative_distance(-1)}" == "a distance can't be negative, but one was -1"
}

test "whole units round up and add one, except for up to a third of a unit between equal items" {
  lengths = [0.0, -0.0, 1e-300, 0.1, 0.3, 0.4, 1.0, 1.5, 5.0]
  expect lengths.map(length => whole_units("a", "a", length)) == [0, 0, 0, 0, 0, 2, 2, 3, 6]
  expect lengths.map(length => whole_units("a", "b", length)) == [1, 1, 2, 2, 2, 2, 2, 3, 6]
  expect whole_units("a", "a", 0.3333333333333333) == 0
  expect whole_units("a", "a", 0.33333333333333337) == 2
  expect whole_units("a", "b", F64(max_length)) == (1 << 48) + 1
}

test "a length that can't be a distance is unmeasurable" {
  length = each(F64(max_length) + 0.0625, -0.5, -0.1, F64(max_distance), F64.infinity(), 0.0 / 0.0)
  expect whole_units("a", each("a", "b"), length) == unmeasurable
}

fn in_thousandths(a: F64, b: F64) -> Int { whole_units(a, b, (a - b).abs() * 1000.0) }

test "whole units obey the triangle inequality where floats and plain rounding don't" {
  var plain_breaks = 0
  places = List.filled_by(30, tenths => F64(tenths) / 10.0)
  for a in places {
    for b in places {
      for c in places {
        expect in_thousandths(a, c) <= in_thousandths(a, b) + in_thousandths(b, c)
        rounded = [(a, c), (a, b), (b, c)].map(((from, to)) => ((from - to).abs() * 1000.0).ceil())
        if rounded[0] > rounded[1] + rounded[2] { plain_breaks += 1 }
      }
    }
  }

  expect plain_breaks > 0
}

test "an item that isn't a number is refused, even if it comes first" {
  var cover = Cover<F64>.new(3, in_thousandths)
  expect cover.add(0.0 / 0.0) fails :not_zero_to_itself(unmeasurable)
  expect cover.add(1.5).outcome == :kept
  expect cover.add(0.0 / 0.0) fails :out_of_range(unmeasurable)
  expect cover.pairs() == [(1.5, 1)] and cover.seen == 1
}
