// Only a test that needs the package's private names goes here. The others are in tests/.
import ./tests/helpers { along_line, counts }

test "the largest count is reached without a panic, by a repeat or by a merge" {
  most = Int.max_value()
  var cover = Cover<Int> {
    distance: along_line,
    limit: 1,
    landmarks: [Landmark { ..lone_landmark(0, 1), count: most - 1 }],
    seen: most - 1,
  }

  _ = cover.add(each(0, 5))
  expect counts(cover) == [(0, most)] and cover.seen == most
}

test "whole units round up and add one, except for up to a third of a unit between equal items" {
  lengths = [0.0, -0.0, 1e-300, 0.1, 0.3, 0.4, 1.0, 1.5, 5.0]
  expect lengths.map(length => whole_units("a", "a", length)) == [0, 0, 0, 0, 0, 2, 2, 3, 6]
  expect lengths.map(length => whole_units("a", "b", length)) == [1, 1, 2, 2, 2, 2, 2, 3, 6]
  expect whole_units("a", "a", 0.3333333333333333) == 0
  expect whole_units("a", "a", 0.33333333333333337) == 2
  expect whole_units("a", "b", F64(max_length)) == (1 << 48) + 1
}

test "a length that can't be a distance is unmeasurable" {
  length = each(F64(max_length) + 0.0625, -0.5, -0.1, F64(max_distance), F64.infinity(), 0.0 / 0.0)
  expect whole_units("a", each("a", "b"), length) == unmeasurable
}

fn in_thousandths(a: F64, b: F64) -> Int { whole_units(a, b, (a - b).abs() * 1000.0) }

test "whole units obey the triangle inequality where floats and plain rounding don't" {
  var plain_breaks = 0
  places = List.filled_by(30, tenths => F64(tenths) / 10.0)
  for a in places {
    for b in places {
      for c in places {
        expect in_thousandths(a, c) <= in_thousandths(a, b) + in_thousandths(b, c)
        rounded = [(a, c), (a, b), (b, c)].map(((from, to)) => ((from - to).abs() * 1000.0).ceil())
        if rounded[0] > rounded[1] + rounded[2] { plain_breaks += 1 }
      }
    }
  }

  expect plain_breaks > 0
}

test "an item that isn't a number is refused, even if it comes first" {
  var cover = Cover<F64>.new(3, in_thousandths)
  expect cover.add(0.0 / 0.0) fails :not_zero_to_itself(unmeasurable)
  expect cover.add(1.5).outcome == :kept
  expect cover.add(0.0 / 0.0) fails :out_of_range(unmeasurable)
  expect counts(cover) == [(1.5, 1)] and cover.seen == 1
}
