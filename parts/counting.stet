// Every way in which one landmark is made or changed.

part of landmarks

// A landmark that stands only for itself.
fn lone_landmark<Item: Owned + Copy>(item: Item, number: Int) -> Landmark<Item> {
  Landmark { item, number, count: 1, reach: 0, farthest: Example { item, number, distance: 0 } }
}

// Counts one more item, which is `apart` from this landmark.
fn Landmark.count_item(edit self, item: Item, number: Int, apart: Int) {
  add_to_count(edit @count, 1)
  @reach = max(@reach, apart)
  @consider(item, number, apart)
}

// Takes over all that a departing landmark stands for. That one is `apart` from this, and its
// farthest example is `example_apart`.
fn Landmark.absorb(edit self, departing: Landmark<Item>, apart: Int, example_apart: Int) -> Merge {
  add_to_count(edit @count, departing.count)
  @reach = max(@reach, checked_sum(apart, departing.reach))
  @consider(departing.item, departing.number, apart)
  @consider(departing.farthest.item, departing.farthest.number, example_apart)
  Merge { departing: departing.number, heir: @number, count: departing.count, distance: apart }
}

// Makes an item the farthest example if it's farther, or is as far and has a lower number.
fn Landmark.consider(edit self, item: Item, number: Int, distance: Int) {
  if distance > @farthest.distance
      or (distance == @farthest.distance and number < @farthest.number) {
    @farthest = Example { item, number, distance }
  }
}

fn add_to_count(edit count: Int, more: Int) { count = checked_sum(count, more) }

// Adds counts, reaches or radii. A plain `+` on a reach or a radius is safe, but only the long
// claims show that, so each importer's release would have to prove those again.
fn checked_sum(a: Int, b: Int) -> Int { a.checked_add(b) else overflowed() }

// The message names a count, since `add` and `merge` claim that nothing else can get here.
fn overflowed() -> never { panic("a cover can't count 2^63 items") }
