// The rules that are about several calls: what holds after any flow, how often the radius can grow,
// and how near it is to the best. This file is only here for its proofs, and its lemmas are in
// proofs/filing.stet. The rules about a single call are claims on that call.
import ./landmarks {
  Cover, Landmark, Limit, Merge, are_oldest_first, has_counted, home_after, inherited,
  is_handed_over, max_distance, newcomer,
}

part proofs/filing

// What a user can do to a cover. The items are Ints, which can stand for any others, since nothing
// is known about the distance function.
pub type Step = add(Int) | merge(Int, Int)

// A cover, with the items that it has accepted, and the number that each of those is filed under.
pub data Filing { cover: Cover<Int>, accepted: List<Int> = [], homes: List<Int> = [] }

// Takes every step on a new cover, files each item under the landmark that it's told, and moves the
// files as the merges say.
pub fn cover_flow(limit: Limit, flow: [Step], take distance: fn(Int, Int) -> Int) -> Filing {
  spec is_in_range = every a: Int {
    (old distance)(a, a) == 0 and every b: Int { 0 <= (old distance)(a, b) <= max_distance }
  }

  claim if is_in_range { result.accepted == items_of(flow) }

  // These ask nothing of the distances to refused items, which may be nonsense.
  claim if obeys_triangle_inequality_among(result.accepted, old distance) {
    every item in result.accepted {
      any landmark in result.cover.landmarks {
        (old distance)(item, landmark.item) <= result.cover.radius
      }
    }
  }

  claim if obeys_triangle_inequality_among(result.accepted, old distance) {
    is_within_reach(result.accepted, result.homes, result.cover.landmarks, old distance)
  }

  claim is_filed(result.accepted, result.homes, result.cover.landmarks)

  claim result.cover.landmarks.size <= limit
  claim every landmark in result.cover.landmarks { result.accepted.has(landmark.item) }
  claim result.cover.landmarks.sum(landmark => landmark.count) == result.accepted.size
  claim if result.cover.witnesses is some(witnesses) {
    every item in witnesses.items { result.accepted.has(item) }
  }

  var filing = Filing { cover: Cover<Int>.new(limit, distance) }
  for step in flow {
    invariant is_up_to_date(filing)

    match step {
      :add(item) => filing.add(item)
      :merge(departing, heir) => filing.merge(departing, heir)
    }
  }

  filing
}

fn Filing.add(edit self, item: Int) {
  proved require is_up_to_date(self)

  claim is_up_to_date(self)

  spec before = @cover.landmarks
  receipt = @cover.add(item) catch _ { return }
  spec lone = newcomer(item, receipt.number)
  proof {
    if receipt.outcome is :covered(found) {
      counting_keeps_files(
        @accepted, @homes, item, before, @cover.landmarks, found.index, @cover.distance,
      )
    } else {
      keeping_keeps_files(@accepted, @homes, lone, before, @cover.distance)
      if receipt.outcome is :grew(merges) {
        merging_keeps_files(
          @accepted + [item],
          @homes + [lone.number],
          before + [lone],
          @cover.landmarks,
          merges,
          @cover.distance,
        )

        // Filing the item straight under its heir comes to the same as moving it there.
        prove (@homes + [receipt.landmark]).map(home => home_after(home, merges))
          == (@homes + [lone.number]).map(home => home_after(home, merges))
      }
    }
  }

  @accepted.push(item)
  @homes.push(receipt.landmark)
  if receipt.outcome is :grew(merges) { move_files(edit @homes, merges) }
}

fn Filing.merge(edit self, departing: Int, heir: Int) {
  proved require is_up_to_date(self)

  claim is_up_to_date(self)

  spec before = @cover.landmarks
  merge = @cover.merge(departing, heir) catch _ { return }
  proof merging_keeps_files(@accepted, @homes, before, @cover.landmarks, [merge], @cover.distance)
  move_files(edit @homes, [merge])
}

fn move_files(edit homes: List<Int>, merges: [Merge]) {
  claim homes == (old homes).map(home => home_after(home, merges))

  for merge in merges {
    homes = homes.map(home => if home == merge.departing { merge.heir } else { home })
  }
}

// Whether the files agree with the cover, as they do after every step.
spec fn is_up_to_date(filing: Filing) -> Bool {
  Filing { cover, accepted, homes } = filing
  cover.seen == accepted.size
    and is_filed(accepted, homes, cover.landmarks)
    and if obeys_triangle_inequality_among(accepted, cover.distance) {
      is_within_reach(accepted, homes, cover.landmarks, cover.distance)
    }
}

spec fn items_of(flow: [Step]) -> [Int] {
  flow.filter_map(step => if step is :add(item) { item } else { none })
}

spec fn obeys_triangle_inequality_among(items: [Int], distance: fn(Int, Int) -> Int) -> Bool {
  every a in items {
    every b in items {
      every c in items { distance(a, c) <= distance(a, b) + distance(b, c) }
    }
  }
}

// Whether each item's home is a landmark's number, and each landmark has exactly its count of
// items, among which are itself and its farthest example.
spec fn is_filed(items: [Int], homes: [Int], landmarks: [Landmark<Int>]) -> Bool {
  homes.size == items.size
    and every home in homes { has_number(landmarks, home) }
    and every landmark in landmarks {
      landmark.count == homes.count_of(landmark.number)
        and is_under(landmark.number, landmark.item, landmark.number, items, homes)
        and is_under(
          landmark.number, landmark.farthest.item, landmark.farthest.number, items, homes,
        )
    }
}

spec fn has_number(landmarks: [Landmark<Int>], number: Int) -> Bool {
  any landmark in landmarks { landmark.number == number }
}

// Whether this is the item that has this number, and it's filed under `home`.
spec fn is_under(home: Int, item: Int, number: Int, items: [Int], homes: [Int]) -> Bool {
  1 <= number <= items.size
    and number <= homes.size
    and items[number - 1] == item
    and homes[number - 1] == home
}

// Whether each item is within the reach of the landmark that it's filed under.
spec fn is_within_reach(
  items: [Int],
  homes: [Int],
  landmarks: [Landmark<Int>],
  distance: fn(Int, Int) -> Int,
) -> Bool {
  homes.size == items.size and every at, home in homes {
    every landmark in landmarks {
      if landmark.number == home { distance(items[at], landmark.item) <= landmark.reach }
    }
  }
}

// Takes every step on a new cover, and returns how often its radius changed.
pub fn count_growths(limit: Limit, flow: [Step], take distance: fn(Int, Int) -> Int) -> Int {
  claim result <= 62

  var cover = Cover<Int>.new(limit, distance), growths = 0
  for step in flow {
    invariant growths == 0 or (1 <= growths <= 62 and cover.radius >= 1 << (growths - 1))

    before = cover.radius
    match step {
      :add(item) => _ = cover.add(item) catch _ {}
      :merge(departing, heir) => _ = cover.merge(departing, heir) catch _ {}
    }

    if cover.radius != before { growths += 1 }
  }

  growths
}

// However at most `limit` centers are chosen, they need a radius of at least the lower bound to
// cover the witnesses. So the cover's radius is at most 8 times theirs.
pub proof fn no_choice_is_much_better(cover: Cover<Int>, centers: [Int], radius: Int) {
  spec involved = centers + if cover.witnesses is some(witnesses) { witnesses.items } else { [] }

  require obeys_triangle_inequality_among(involved, cover.distance)
  require every a in involved {
    every b in involved { cover.distance(a, b) == cover.distance(b, a) }
  }

  require centers.size <= cover.limit, radius >= 0
  require if cover.witnesses is some(witnesses) {
    every item in witnesses.items {
      any center in centers { cover.distance(item, center) <= radius }
    }
  }

  claim cover.lower_bound() <= radius and cover.radius <= 8 * radius

  if cover.witnesses is some(witnesses) and 2 * radius < witnesses.gap {
    items = witnesses.items

    // No center would be near two witnesses, so there would be too few centers.
    pigeonhole_in_range(
      range_list(0, items.size),
      at => center_for(items.get(at) else 0, centers, radius, cover.distance),
      0,
      centers.size,
    )
  }
}

spec fn center_for(item: Int, centers: [Int], radius: Int, distance: fn(Int, Int) -> Int) -> Int {
  centers.find_where(center => distance(item, center) <= radius) else centers.size
}
