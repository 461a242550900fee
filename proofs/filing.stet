// Counting an item, keeping it and merging landmarks each leave every item filed under a landmark,
// and within its reach. The lemma about merging serves both a growth and a user's own `merge`.

part of proved

proof fn counting_keeps_files(
  items: [Int],
  homes: [Int],
  item: Int,
  before: [Landmark<Int>],
  after: [Landmark<Int>],
  index: Int,
  distance: fn(Int, Int) -> Int,
) {
  require is_filed(items, homes, before), are_oldest_first(before)
  require 0 <= index < before.size, after.size == before.size
  require has_counted(
    before[index],
    after[index],
    item,
    items.size + 1,
    distance(item, before[index].item),
  )
  require every at, landmark in before { at == index or identical(after[at], landmark) }

  claim is_filed(items + [item], homes + [after[index].number], after)
  claim if is_within_reach(items, homes, before, distance) {
    is_within_reach(items + [item], homes + [after[index].number], after, distance)
  }
}

proof fn keeping_keeps_files(
  items: [Int],
  homes: [Int],
  lone: Landmark<Int>,
  before: [Landmark<Int>],
  distance: fn(Int, Int) -> Int,
) {
  require is_filed(items, homes, before), lone.number == items.size + 1, lone.count == 1
  require lone.farthest.item == lone.item, lone.farthest.number == lone.number
  require distance(lone.item, lone.item) <= lone.reach

  claim is_filed(items + [lone.item], homes + [lone.number], before + [lone])
  claim if is_within_reach(items, homes, before, distance) {
    is_within_reach(items + [lone.item], homes + [lone.number], before + [lone], distance)
  }
}

// An item's new home is its old home's heir, whose reach takes in all of the old one's.
proof fn merging_keeps_files(
  items: [Int],
  homes: [Int],
  before: [Landmark<Int>],
  after: [Landmark<Int>],
  merges: [Merge],
  distance: fn(Int, Int) -> Int,
) {
  spec moved = homes.map(home => home_after(home, merges))

  require is_filed(items, homes, before), is_handed_over(before, after, merges, distance)
  require are_oldest_first(before), are_oldest_first(after)

  claim is_filed(items, moved, after)
  claim if is_within_reach(items, homes, before, distance)
      and obeys_triangle_inequality_among(items, distance) {
    is_within_reach(items, moved, after, distance)
  }

  prove every home in moved { has_number(after, home) }
  prove every survivor in after { survivor.count == moved.count_of(survivor.number) } by {
    heirs_inherit_items(homes, before, merges, survivor.number)
  }
}

// What a landmark inherits is the number of items whose homes it's heir to.
proof fn heirs_inherit_items(homes: [Int], before: [Landmark<Int>], merges: [Merge], number: Int) {
  require are_oldest_first(before)
  require every landmark in before { landmark.count == homes.count_of(landmark.number) }

  claim homes.count(home => has_number(before, home) and home_after(home, merges) == number)
    == inherited(before, merges, number)

  if before.last() is some(last) {
    rest = before[..before.size - 1]
    heirs_inherit_items(homes, rest, merges, number)
  }
}
