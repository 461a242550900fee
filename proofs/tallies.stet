// Each thing that `add` does keeps every item counted under a landmark that's within the radius.

part of proved

proof fn counting_keeps_tally(
  items: [Int],
  item: Int,
  before: [Landmark<Int>],
  after: [Landmark<Int>],
  home: Int,
  radius: Int,
  distance: fn(Int, Int) -> Int,
) {
  require is_tallied(items, before, radius, distance)
  require 0 <= home < before.size, distance(item, before[home].item) <= radius
  require after.size == before.size
  require every index, landmark in before {
    after[index].item == landmark.item
      and after[index].count == landmark.count + if index == home { 1 } else { 0 }
  }

  claim is_tallied(items + [item], after, radius, distance)

  prove every homes: Positions {
    if is_tally(homes, items, before, radius, distance) {
      is_tallied(items + [item], after, radius, distance)
    }
  } by {
    prove is_tally(Positions { of: homes.of + [home] }, items + [item], after, radius, distance)
  }
}

proof fn keeping_keeps_tally(
  items: [Int],
  item: Int,
  number: Int,
  before: [Landmark<Int>],
  radius: Int,
  distance: fn(Int, Int) -> Int,
) {
  spec after = before + [
    Landmark { item, number, count: 1, reach: 0, farthest: Example { item, number, distance: 0 } },
  ]

  require is_tallied(items, before, radius, distance), distance(item, item) <= radius

  claim is_tallied(items + [item], after, radius, distance)

  prove every homes: Positions {
    if is_tally(homes, items, before, radius, distance) {
      is_tallied(items + [item], after, radius, distance)
    }
  } by {
    prove is_tally(
      Positions { of: homes.of + [before.size] },
      items + [item],
      after,
      radius,
      distance,
    )
  }
}

// An item's new home is its old home's heir, which is at most `reach` farther from it.
proof fn merging_keeps_tally(
  items: [Int],
  before: [Landmark<Int>],
  after: [Landmark<Int>],
  radius: Int,
  reach: Int,
  distance: fn(Int, Int) -> Int,
) {
  require is_tallied(items, before, radius, distance), reach >= 0
  require any heirs: Positions { is_handed_over(before, after, heirs, reach, distance) }
  require obeys_triangle_inequality_among(items, distance)
  require every landmark in before { items.has(landmark.item) }
  require every landmark in after { items.has(landmark.item) }

  claim is_tallied(items, after, radius + reach, distance)

  prove every homes: Positions {
    if is_tally(homes, items, before, radius, distance) {
      every heirs: Positions {
        if is_handed_over(before, after, heirs, reach, distance) {
          is_tallied(items, after, radius + reach, distance)
        }
      }
    }
  } by {
    prove every heirs: Positions {
      if is_handed_over(before, after, heirs, reach, distance) {
        is_tallied(items, after, radius + reach, distance)
      }
    } by {
      moved = homes.of.map(home => heirs.of.get(home) else -1)
      prove every index in 0..after.size {
        moved.count_of(index) == inherited(before, heirs.of, index)
      } by {
        heirs_inherit_items(homes.of, before, heirs.of, index)
      }

      prove is_tally(Positions { of: moved }, items, after, radius + reach, distance)
    }
  }
}

// What a landmark inherits is the number of items whose homes it's heir to.
proof fn heirs_inherit_items(homes: [Int], before: [Landmark<Int>], heirs: [Int], index: Int) {
  require heirs.size <= before.size, index >= 0
  require every at, landmark in before { landmark.count == homes.count_of(at) }

  claim homes.map(home => heirs.get(home) else -1).count_of(index)
    == inherited(before, heirs, index)

  if heirs.last() is some(heir) {
    rest = heirs[..heirs.size - 1]
    heirs_inherit_items(homes, before, rest, index)
  }
}
