// The rules that are about several calls. This file is only here for its proofs.
import ./landmarks {
  Cover, Example, Landmark, Limit, Positions, inherited, is_handed_over, max_distance, max_length,
  whole_units,
}

part proofs/rounding, proofs/tallies

// Adds every item to a new cover, and returns it with the items that weren't refused. The items are
// Ints, which can stand for any others, since nothing is known about the distance function.
pub fn cover_flow(
  limit: Limit,
  flow: [Int],
  take distance: fn(Int, Int) -> Int,
) -> (Cover<Int>, List<Int>) {
  spec cover = result.0
  spec added = result.1
  spec is_in_range = every a: Int {
    (old distance)(a, a) == 0 and every b: Int { 0 <= (old distance)(a, b) <= max_distance }
  }

  claim if is_in_range { added == flow }

  // These ask nothing of the distances to refused items, which may be nonsense.
  claim if obeys_triangle_inequality_among(added, old distance) {
    every item in added {
      any landmark in cover.landmarks { (old distance)(item, landmark.item) <= cover.radius }
    }
  }

  // Each item is counted under one landmark, which is within the radius of it.
  claim if obeys_triangle_inequality_among(added, old distance) {
    is_tallied(added, cover.landmarks, cover.radius, old distance)
  }

  claim cover.landmarks.size <= limit
  claim every landmark in cover.landmarks { added.has(landmark.item) }
  claim cover.landmarks.sum(landmark => landmark.count) == added.size
  claim if cover.witnesses is some(witnesses) {
    every item in witnesses.items { added.has(item) }
  }

  var so_far = Cover<Int>.new(limit, distance), accepted = List<Int>()
  for item in flow {
    invariant if obeys_triangle_inequality_among(accepted, so_far.distance) {
      is_tallied(accepted, so_far.landmarks, so_far.radius, so_far.distance)
    }

    spec before = so_far
    receipt = so_far.add(item) catch _ { continue }
    spec crowd = before.landmarks + [
      Landmark {
        item,
        number: so_far.seen,
        count: 1,
        reach: 0,
        farthest: Example { item, number: so_far.seen, distance: 0 },
      },
    ]
    proof if obeys_triangle_inequality_among(accepted + [item], so_far.distance) {
      prove obeys_triangle_inequality_among(accepted, so_far.distance)
      if receipt.outcome is :covered(found) {
        counting_keeps_tally(
          accepted, item, before.landmarks, so_far.landmarks, found.index, before.radius,
          so_far.distance,
        )
      } else {
        keeping_keeps_tally(
          accepted, item, so_far.seen, before.landmarks, before.radius, so_far.distance,
        )
        if receipt.outcome is :grew(_) {
          merging_keeps_tally(
            accepted + [item],
            crowd,
            so_far.landmarks,
            before.radius,
            so_far.radius - before.radius,
            so_far.distance,
          )
        }
      }
    }

    accepted.push(item)
  }

  (so_far, accepted)
}

spec fn obeys_triangle_inequality_among(items: [Int], distance: fn(Int, Int) -> Int) -> Bool {
  every a in items {
    every b in items {
      every c in items { distance(a, c) <= distance(a, b) + distance(b, c) }
    }
  }
}

// Whether each item can be given a home, as `is_tally` says.
spec fn is_tallied(
  items: [Int],
  landmarks: [Landmark<Int>],
  radius: Int,
  distance: fn(Int, Int) -> Int,
) -> Bool {
  any homes: Positions { is_tally(homes, items, landmarks, radius, distance) }
}

// Whether each item's home is a landmark within the radius of it, and each landmark's count is the
// number of items whose home it is.
spec fn is_tally(
  homes: Positions,
  items: [Int],
  landmarks: [Landmark<Int>],
  radius: Int,
  distance: fn(Int, Int) -> Int,
) -> Bool {
  homes.of.size == items.size
    and every at, home in homes.of {
      0 <= home < landmarks.size and distance(items[at], landmarks[home].item) <= radius
    }
    and every index, landmark in landmarks { landmark.count == homes.of.count_of(index) }
}

// Adds every item to a new cover, and returns how often its radius changed.
pub fn count_growths(limit: Limit, flow: [Int], take distance: fn(Int, Int) -> Int) -> Int {
  claim result <= 62

  var cover = Cover<Int>.new(limit, distance), growths = 0
  for item in flow {
    invariant growths == 0 or (1 <= growths <= 62 and cover.radius >= 1 << (growths - 1))

    before = cover.radius
    _ = cover.add(item) catch _ {}
    if cover.radius != before { growths += 1 }
  }

  growths
}

// However at most `limit` centers are chosen, they need a radius of at least the lower bound to
// cover the witnesses. So the cover's radius is at most 8 times theirs.
pub proof fn no_choice_is_much_better(cover: Cover<Int>, centers: [Int], radius: Int) {
  spec involved = centers + if cover.witnesses is some(witnesses) { witnesses.items } else { [] }

  require obeys_triangle_inequality_among(involved, cover.distance)
  require every a in involved {
    every b in involved { cover.distance(a, b) == cover.distance(b, a) }
  }

  require centers.size <= cover.limit, radius >= 0
  require if cover.witnesses is some(witnesses) {
    every item in witnesses.items {
      any center in centers { cover.distance(item, center) <= radius }
    }
  }

  claim cover.lower_bound() <= radius and cover.radius <= 8 * radius

  if cover.witnesses is some(witnesses) and 2 * radius < witnesses.gap {
    items = witnesses.items

    // No center would be near two witnesses, so there would be too few centers.
    pigeonhole_in_range(
      range_list(0, items.size),
      at => center_for(items.get(at) else 0, centers, radius, cover.distance),
      0,
      centers.size,
    )
  }
}

spec fn center_for(item: Int, centers: [Int], radius: Int, distance: fn(Int, Int) -> Int) -> Int {
  centers.find_where(center => distance(item, center) <= radius) else centers.size
}

// If the float lengths among three items miss the triangle inequality by at most a unit, their
// distances obey it.
pub proof fn rounding_is_absorbed(a: Int, b: Int, c: Int, length: fn(Int, Int) -> F64) {
  spec direct = length(a, c)
  spec first_leg = length(a, b)
  spec second_leg = length(b, c)

  require 0.0 <= direct <= first_leg + second_leg + 1.0
  require 0.0 <= first_leg <= F64(max_length), 0.0 <= second_leg <= F64(max_length)

  claim whole_units(a, c, direct) <= whole_units(a, b, first_leg) + whole_units(b, c, second_leg)

  // A leg whose distance is 0 is between equal items, so the other leg is the direct length.
  first = whole_units(a, b, first_leg) - 1
  second = whole_units(b, c, second_leg) - 1
  if first >= 0 and second >= 0 {
    most = first + second + 1
    prove first_leg <= F64(first) and second_leg <= F64(second)
    sums_keep_order(first_leg + second_leg, 1.0, F64(first + second), 1.0)
    if direct > 0.0 { ceil_stays_under(direct, most) }
  }
}
