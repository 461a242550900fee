// Keeps a few real items from an endless flow, so that every item seen is near one of them.

pub module

// The guards are proved without the long claims, so that an importer's release needn't prove those.
must only panic explicitly

part parts/adding, parts/counting, parts/searching, parts/growing, parts/rounding
part spec/distances, spec/changes, spec/handover
part proofs/handover, proofs/rounding

// The farthest that an item may be from its nearest landmark. The radius stays under 4 times this,
// so it fits in an Int.
pub const max_distance = 1 << 60

// The most landmarks that a cover may keep.
pub type Limit = Int where it >= 1

// An item that's counted under a landmark, with its number and its exact distance from that.
pub data Example<Item: Owned + Copy> { item: Item, number: Int, distance: Int }

// An item that was kept, and what it stands for.
pub data Landmark<Item: Owned + Copy> {
  item: Item,
  number: Int,              // Accepted items are numbered from 1.
  count: Int,               // How many items are counted under it, itself included.
  reach: Int,               // None of those is farther from it than this.
  farthest: Example<Item>,  // The farthest of those that it knows of, which at first is itself.
}

// The position of an item's nearest landmark, and how far away that is.
pub data Nearest { index: Size, distance: Int }

// The distance function gave an answer that no distance can have.
pub type BadDistance = out_of_range(Int) | not_zero_to_itself(Int)

BadDistance is Shown {
  fn text(self) -> Text {
    match self {
      :out_of_range(answer) => "a distance must be from 0 to {max_distance}, but one was {answer}"
      :not_zero_to_itself(answer) => "an item's distance to itself must be 0, but it was {answer}"
    }
  }
}

// A landmark left, and its `count` items went to its heir, which is `distance` away. `departing`
// and `heir` are their numbers.
pub data Merge { departing: Int, heir: Int, count: Int, distance: Int }

// Why a merge that the user asked for can't be made.
pub type BadMerge =
  | no_landmark(Int)        // No landmark has this number now.
  | same_landmark(Int)      // This number was given twice.
  | too_far(Int)            // They're this far apart, so the heir's reach would pass the radius.
  | negative_distance(Int)  // The distance function gave this answer.

BadMerge is Shown {
  fn text(self) -> Text {
    match self {
      :no_landmark(number) => "no landmark has the number {number}"
      :same_landmark(number) => "landmark {number} can't be merged into itself"
      :too_far(apart) =>
        "the landmarks are {apart} apart, so the heir's reach would pass the radius"
      :negative_distance(answer) => "a distance can't be negative, but one was {answer}"
    }
  }
}

// What became of a new item.
pub type Outcome =
  | covered(Nearest)   // It was within the radius, and was counted under its nearest landmark.
  | kept               // It's now the last landmark.
  | grew(List<Merge>)  // There was no room, so the radius grew. The oldest to depart is first.

// An accepted item's number, and the number of the landmark that it's now counted under.
pub data Receipt { number: Int, landmark: Int, outcome: Outcome }

// The reason for the radius: one more item than the limit, with no two closer than `gap`. However
// landmarks were chosen, two of these items would have to share one.
pub data Witnesses<Item: Owned + Copy> { items: List<Item>, gap: Int }

pub type Cover<Item: Owned + Copy> {
  pub readonly distance: fn(Item, Item) -> Int,
  pub readonly limit: Limit,
  pub readonly landmarks: List<Landmark<Item>> = [],  // The oldest is first.
  pub readonly radius: Int = 0,
  pub readonly seen: Int = 0,
  pub readonly witnesses: Witnesses<Item>? = none,  // There are none while the radius is 0.
}
  claim @landmarks.size <= @limit
  claim @landmarks.sum(landmark => landmark.count) == @seen
  claim every landmark in @landmarks { landmark.count >= 1 }
  claim every landmark in @landmarks { 1 <= landmark.number <= @seen }
  claim are_oldest_first(@landmarks)
  claim 0 <= @radius < 4 * max_distance
  claim every landmark in @landmarks { 0 <= landmark.reach <= @radius }
  claim every landmark in @landmarks { has_exact_example(landmark, @distance) }

  // This is what makes the landmarks good witnesses, when the radius next has to grow.
  claim are_farther_than(@landmarks, @radius / 2, @distance)

  claim (@witnesses is none) == (@radius == 0)
  claim if @witnesses is some(witnesses) {
    witnesses.items.size == @limit + 1
      and witnesses.gap <= @radius < 4 * witnesses.gap
      and are_apart(witnesses.items, witnesses.gap, @distance)
  }

// The distance must be the same in both directions, and obey the triangle inequality.
pub fn Cover.new(limit: Limit, take distance: fn(Item, Item) -> Int) -> Cover<Item> {
  claim result.limit == limit and result.seen == 0 and result.radius == 0
  claim result.landmarks.is_empty()

  Cover { distance, limit }
}

// Counts the item under its nearest landmark if that's within the radius, and otherwise keeps it.
// If that makes one landmark too many, it grows the radius and merges the closest ones.
pub fn Cover.add(edit self, item: Item) -> Receipt fails BadDistance {
  spec was_covered = covers(old @landmarks, old @radius, item, old @distance)
  spec with_item = old @landmarks + [newcomer(item, result.number)]

  // An item is refused for a bad distance and nothing else, and then nothing changes.
  claim if can_measure(old @landmarks, item, @distance) { succeeds }
  claim if succeeds { is_nearest_in_range(old @landmarks, item, @distance) }
  claim if succeeds and result.outcome is not :covered(_) { @distance(item, item) == 0 }
  claim if fails { identical(self, old self) } else { result.number == @seen == old @seen + 1 }
  claim @limit == old @limit and identical(@distance, old @distance)

  // The new item is covered, nothing goes out of reach, and landmarks are real items.
  claim if succeeds { covers(@landmarks, @radius, item, @distance) }
  claim if obeys_triangle_inequality(@distance) {
    still_reaches(old @landmarks, @landmarks, @distance)
  }

  claim every landmark in @landmarks {
    identical(landmark.item, item) or has_item(old @landmarks, landmark.item)
  }

  // When each outcome comes about, and what it does. The radius grows only when it has to.
  claim if succeeds and result.outcome is :covered(found) {
    was_covered
      and is_nearest(found, old @landmarks, item, @distance)
      and has_only_counted(old @landmarks, @landmarks, found, item, @seen)
      and result.landmark == @landmarks[found.index].number
  }

  claim if succeeds and result.outcome is :kept {
    not was_covered
      and old @landmarks.size < @limit
      and identical(@landmarks, with_item)
      and result.landmark == result.number
  }

  claim if succeeds and result.outcome is :grew(merges) {
    not was_covered
      and old @landmarks.size == @limit
      and @witnesses is some(witnesses)
      and are_witnesses(witnesses, old @landmarks, item, old @radius, @distance)
      and has_grown(old @radius, @radius, witnesses.gap, old @landmarks)
      and has_merged(with_item, @landmarks, merges, @distance)
      and result.landmark == home_after(result.number, merges)
  } else {
    @radius == old @radius and identical(@witnesses, old @witnesses)
  }

  // An item costs a distance for each landmark and one to itself, and a growth `limit` squared
  // more, and one for each merge.
  claim measure.calls.size
    <= @limit + 1 + if succeeds and result.outcome is :grew(_) { @limit * (@limit + 1) } else { 0 }

  // The package's one panic takes 2^63 items.
  claim before overflowed() { old @seen == Int.max_value() }

  nearest = @nearest(item)
  if nearest is some(found) and found.distance <= @radius { return @count_under(found, item) }

  // Without this, a first item that can't be measured would be kept, and spoil every later call.
  to_itself = measure(item, item, @distance)
  if to_itself != 0 { fail :not_zero_to_itself(to_itself) }

  number = checked_sum(@seen, 1)
  if @landmarks.size < @limit { return @keep(item, number) }
  @grow_for(item, number, nearest else never)
}

// Merges the landmark whose number is `departing` into the one whose number is `heir`, as a growth
// would, which frees a place. The radius stays as it is, so the heir's reach has to fit within it.
pub fn Cover.merge(edit self, departing: Int, heir: Int) -> Merge fails BadMerge {
  claim if fails { identical(self, old self) }
  claim @radius == old @radius and identical(@witnesses, old @witnesses) and @seen == old @seen
  claim @limit == old @limit and identical(@distance, old @distance)
  claim measure.calls.size <= 2
  claim overflowed never called

  // It's refused for these reasons, and no others.
  claim succeeds == any leaving in old @landmarks {
    leaving.number == departing and any home in old @landmarks {
      home.number == heir and can_merge(leaving, home, @radius, @distance)
    }
  }

  // The merge says where everything went, just as a growth's do.
  claim if succeeds {
    result.departing == departing
      and result.heir == heir
      and is_described(result, old @landmarks, @distance)
      and is_handed_over(old @landmarks, @landmarks, [result], @distance)
  }

  // One landmark leaves, its heir takes over, and no other changes.
  claim if succeeds {
    @landmarks.size == old @landmarks.size - 1
      and every landmark in @landmarks { landmark.number != departing }
  }

  claim every before in old @landmarks {
    if before.number != departing and before.number != heir {
      any after in @landmarks { identical(after, before) }
    }
  }

  claim if succeeds {
    every leaving in old @landmarks {
      every before in old @landmarks {
        if leaving.number == departing and before.number == heir {
          any after in @landmarks { has_absorbed(before, after, leaving, @distance) }
        }
      }
    }
  }

  from = @position_of(departing) else fail :no_landmark(departing)
  to = @position_of(heir) else fail :no_landmark(heir)
  if from == to { fail :same_landmark(heir) }

  leaving = @landmarks[from]
  apart = measure(leaving.item, @landmarks[to].item, @distance)
  if apart < 0 { fail :negative_distance(apart) }
  if i128(apart) + leaving.reach > @radius { fail :too_far(apart) }

  // The example may be older than the heir, and then `add` never checked this distance.
  example_apart = measure(leaving.farthest.item, @landmarks[to].item, @distance)
  if example_apart < 0 { fail :negative_distance(example_apart) }

  merge = @landmarks[to].absorb(leaving, apart, example_apart)
  _ = @landmarks.remove(from)
  merge
}

// Finds the landmark that has this number. Returns none if no landmark has it now.
pub fn Cover.landmark(self, number: Int) -> read Landmark<Item>? {
  claim (result is none) == every landmark in @landmarks { landmark.number != number }
  claim every landmark in @landmarks {
    if landmark.number == number { result is some(found) and identical(found, landmark) }
  }

  @landmarks[try @position_of(number)]
}

// Finds the landmark that's nearest to an item, without adding the item. The oldest wins a tie.
// Returns none if there are no landmarks yet.
pub fn Cover.nearest(self, item: Item) -> Nearest? fails BadDistance {
  claim if can_measure(@landmarks, item, @distance) { succeeds }
  claim measure.calls.size <= @landmarks.size
  claim if succeeds { (result is none) == @landmarks.is_empty() }
  claim if succeeds and result is some(found) { is_nearest(found, @landmarks, item, @distance) }
  claim if succeeds and result is some(found) {
    found.index < @landmarks.size and 0 <= found.distance <= max_distance
  }

  found = try nearest_of(@landmarks, item, @distance)
  if not (0 <= found.distance <= max_distance) { fail :out_of_range(found.distance) }
  found
}

// No `limit` landmarks could cover the items with a smaller radius than this, even if they were
// chosen afterward and didn't have to be real items. The radius is at most 8 times this.
pub fn Cover.lower_bound(self) -> Int {
  claim result <= @radius <= 8 * result

  if @witnesses is some(witnesses) { witnesses.gap.ceil_div(2) } else { 0 }
}
