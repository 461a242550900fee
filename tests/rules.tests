// Checks the rules in NOTES.md after every item and merge, against a list of all the items so far.
import landmarks { Cover }
import ./filing { Files }
import ./spots { Metric, Spot, centers_needed, measure }

type Limit = Int where 1 <= it <= 5

fn expect_rules(cover: Cover<Spot>, limit: Limit, seen: [Spot], metric: Metric) {
  kept = cover.landmarks
  expect seen.all(item => kept.any(each => measure(item, each.item, metric) <= cover.radius))
  expect kept.size <= limit and kept.all(each => seen.has(each.item))
  expect kept.sum(each => each.count) == seen.size and cover.seen == seen.size
  expect cover.radius <= 8 * cover.lower_bound()

  // A count takes in every item that only this landmark covers, and none that it doesn't cover.
  for landmark in kept {
    near = seen.filter(item => measure(item, landmark.item, metric) <= cover.radius)
    only_here = near.count(item => {
      kept.count(each => measure(item, each.item, metric) <= cover.radius) == 1
    })

    expect max(only_here, 1) <= landmark.count <= near.size
  }
}

fn expect_forced(before: Cover<Spot>, after: Cover<Spot>, seen: [Spot], metric: Metric) {
  newest = seen[seen.size - 1]
  expect before.landmarks.size == before.limit
  expect before.landmarks.all(each => measure(newest, each.item, metric) > before.radius)
  expect after.radius > before.radius
  expect before.radius == 0 or any times in 1..10 { after.radius == before.radius << times }

  witnesses = after.witnesses else panic("the radius grew without witnesses")
  expect witnesses.items.size == before.limit + 1 and witnesses.items.all(item => seen.has(item))

  var gaps = List<Int>()
  for index, a in witnesses.items {
    for b in witnesses.items[..index] { gaps.push(measure(a, b, metric)) }
  }

  expect gaps.min() == witnesses.gap and 2 * witnesses.gap > before.radius
}

fn expect_filed(cover: Cover<Spot>, files: Files, seen: [Spot], metric: Metric) {
  expect files.under.size == cover.landmarks.size
  for number, filed in files.under {
    landmark = cover.landmark(number) else panic("some items are filed under no landmark")
    expect landmark.item == seen[number - 1] and filed.has(number)
    expect landmark.count == filed.size
    expect filed.all(each => measure(seen[each - 1], landmark.item, metric) <= landmark.reach)
    expect landmark.reach <= cover.radius

    example = landmark.farthest
    expect filed.has(example.number) and example.item == seen[example.number - 1]
    expect example.distance == measure(example.item, landmark.item, metric)
  }
}

// Asks for every merge of two landmarks, and follows those that aren't refused.
fn merge_all(edit cover: Cover<Spot>, edit files: Files, seen: [Spot], metric: Metric) {
  numbers = cover.landmarks.map(landmark => landmark.number)

  // Whether older or newer heirs are tried first changes with each item.
  for departing in if seen.size % 2 == 0 { numbers } else { numbers.reversed() } {
    for heir in numbers {
      before = copy cover
      merge = cover.merge(departing, heir) catch _ {
        expect cover == before
        continue
      }

      files.follow_merge(merge)
      expect cover.radius == before.radius and cover.witnesses == before.witnesses
      expect_filed(cover, files, seen, metric)
      expect_rules(cover, cover.limit, seen, metric)
    }
  }
}

fn checked_cover(limit: Limit, items: [Spot], metric: Metric, merges: Bool = false) -> Cover<Spot> {
  var cover = Cover<Spot>.new(limit, measure(_, _, metric)), files = Files {}
  for index, item in items {
    before = copy cover
    receipt = cover.add(item)
    expect receipt.number == index + 1
    files.follow_receipt(receipt)
    expect_filed(cover, files, items, metric)

    if receipt.outcome is :grew(_) {
      expect_forced(before, cover, items[..=index], metric)
    } else {
      expect cover.radius == before.radius and cover.witnesses == before.witnesses
    }

    expect_rules(cover, limit, items[..=index], metric)
    if merges { merge_all(edit cover, edit files, items[..=index], metric) }
  }

  cover
}

// Spots are drawn from a small grid, so that they often repeat or tie.
type Cell = (i8, i8)
type GridMetric = Metric where it is not :tree_width

fn spots_at(cells: [Cell]) -> List<Spot> { cells.map(((x, y)) => Spot { x, y }) }

test "the rules hold after every item" (limit: Limit, cells: [Cell], metric: GridMetric) {
  for merges in [false, true] { _ = checked_cover(limit, spots_at(cells), metric, merges) }
}

// Items that drift outward make the radius grow most often, and move old items' landmarks the most.
test "the rules hold for items that drift outward" (
  limit: Limit,
  cells: [Cell],
  metric: GridMetric,
) {
  origin = Spot { x: 0, y: 0 }
  drifting = spots_at(cells).sorted_by(item => measure(item, origin, metric))
  for merges in [false, true] { _ = checked_cover(limit, drifting, metric, merges) }
}

// The best radius on a line, where a landmark may be at any whole number.
fn best_radius(limit: Limit, places: [Int]) -> Int {
  var radius = 0
  while centers_needed(places, radius) > limit { radius += 1 }
  radius
}

fn expect_near_best(limit: Limit, items: [Spot]) {
  best = best_radius(limit, items.map(item => item.x))
  for merges in [false, true] {
    cover = checked_cover(limit, items, :columns, merges)
    expect cover.lower_bound() <= best <= cover.radius <= 8 * best
  }
}

test "the best radius is between the lower bound and the radius" (limit: Limit, cells: [Cell]) {
  expect_near_best(limit, spots_at(cells))
}

test "every flow of five items among six places is near the best" {
  places = [0, 1, 2, 4, 7, 16]
  limit = each(1, 2, 3)
  for flow in 0..6.pow(5) {
    expect_near_best(limit, List.filled_by(5, at => Spot { x: places[flow / 6.pow(at) % 6], y: 0 }))
  }
}
