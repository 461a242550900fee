// Each step of `merged` keeps the merges accounting for the landmarks that are done.

part of landmarks

proof fn surviving_keeps_handover<Item: Owned + Copy>(
  done: [Landmark<Item>],
  next: Landmark<Item>,
  survivors: [Landmark<Item>],
  merges: [Merge],
  distance: fn(Item, Item) -> Int,
) {
  require is_handed_over(done, survivors, merges, distance)
  require every landmark in done { landmark.number < next.number }
  require every merge in merges { merge.departing < next.number }

  claim is_handed_over(done + [next], survivors + [next], merges, distance)

  // No earlier files go to the new survivor, so its count is just its own.
  prove every landmark in done { home_after(landmark.number, merges) < next.number }
}

proof fn departing_keeps_handover<Item: Owned + Copy>(
  done: [Landmark<Item>],
  next: Landmark<Item>,
  before: [Landmark<Item>],
  after: [Landmark<Item>],
  index: Int,
  earlier: [Merge],
  merge: Merge,
  distance: fn(Item, Item) -> Int,
) {
  spec merges = earlier + [merge]

  require is_handed_over(done, before, earlier, distance), are_oldest_first(before)
  require every landmark in done { landmark.number < next.number }
  require every each in earlier { each.departing < next.number }
  require 0 <= index < before.size, after.size == before.size
  require every at in 0..before.size { at == index or identical(after[at], before[at]) }
  require identical(after[index].item, before[index].item),
    after[index].number == before[index].number
  require after[index].count == before[index].count + next.count
  require after[index].reach >= before[index].reach, takes_in(after[index], next, distance)
  require identical(after[index].farthest, before[index].farthest)
    or shows_either(after[index], next)
  require merge.departing == next.number, merge.heir == before[index].number

  claim is_handed_over(done + [next], after, merges, distance)

  // The new merge moves the departing landmark's files, and no others.
  prove home_after(next.number, merges) == merge.heir
  prove every landmark in done {
    home_after(landmark.number, merges) == home_after(landmark.number, earlier)
  }
}
