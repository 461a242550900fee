// Only a test that needs the package's private names goes here. The others are in tests/.
import ./tests/helpers { along_line, counts }

test "the largest count is reached without a panic, by a repeat or by a merge" {
  most = Int.max_value()
  var cover = Cover<Int> {
    distance: along_line,
    limit: 1,
    landmarks: [Landmark { ..lone_landmark(0, 1), count: most - 1 }],
    seen: most - 1,
  }

  _ = cover.add(each(0, 5))
  expect counts(cover) == [(0, most)] and cover.seen == most
}
