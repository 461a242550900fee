// The terms in which claims say that a list of merges tells where everything went. A user files
// each item under a landmark's number, and moves those files as the merges say.

part of landmarks

// Whether the merges are listed in order, are each right, and say where everything went.
pub spec fn has_merged<Item: Owned + Copy>(
  before: [Landmark<Item>],
  after: [Landmark<Item>],
  merges: [Merge],
  distance: fn(Item, Item) -> Int,
) -> Bool {
  are_in_order(merges)
    and every merge in merges { is_described(merge, before, distance) }
    and is_handed_over(before, after, merges, distance)
}

// Whether the oldest landmark departs first, and none departs twice.
pub spec fn are_in_order(merges: [Merge]) -> Bool {
  every later in 0..merges.size {
    every earlier in 0..later { merges[earlier].departing < merges[later].departing }
  }
}

// Whether the merge names two of the landmarks, with the right count and distance.
pub spec fn is_described<Item: Owned + Copy>(
  merge: Merge,
  landmarks: [Landmark<Item>],
  distance: fn(Item, Item) -> Int,
) -> Bool {
  any departing in landmarks {
    departing.number == merge.departing
      and departing.count == merge.count
      and any heir in landmarks {
        heir.number == merge.heir and merge.distance == distance(departing.item, heir.item)
      }
  }
}

// Where a file that's under this landmark's number ends up, if it's moved as each merge says.
pub spec fn home_after(number: Int, merges: [Merge]) -> Int {
  claim result == number or any merge in merges { merge.departing == number }

  last = merges.last() else return number
  home = home_after(number, merges[..merges.size - 1])
  if home == last.departing { last.heir } else { home }
}

// Whether the merges account for the change from `before` to `after`.
pub spec fn is_handed_over<Item: Owned + Copy>(
  before: [Landmark<Item>],
  after: [Landmark<Item>],
  merges: [Merge],
  distance: fn(Item, Item) -> Int,
) -> Bool {
  every landmark in before { has_home(landmark, after, merges, distance) }
    and every survivor in after { has_stayed(survivor, before, merges) }
    and every survivor in after { has_inherited_example(survivor, before, merges) }
    and every survivor in after { survivor.count == inherited(before, merges, survivor.number) }
}

// Whether the landmark's files end up under a survivor whose reach takes in all of its own.
pub spec fn has_home<Item: Owned + Copy>(
  landmark: Landmark<Item>,
  survivors: [Landmark<Item>],
  merges: [Merge],
  distance: fn(Item, Item) -> Int,
) -> Bool {
  any home in survivors {
    home.number == home_after(landmark.number, merges) and takes_in(home, landmark, distance)
  }
}

pub spec fn takes_in<Item: Owned + Copy>(
  home: Landmark<Item>,
  landmark: Landmark<Item>,
  distance: fn(Item, Item) -> Int,
) -> Bool {
  (identical(home.item, landmark.item) and landmark.reach <= home.reach)
    or distance(landmark.item, home.item) + landmark.reach <= home.reach
}

// Whether the survivor was a landmark before, with the same number, and keeps its files.
pub spec fn has_stayed<Item: Owned + Copy>(
  survivor: Landmark<Item>,
  before: [Landmark<Item>],
  merges: [Merge],
) -> Bool {
  home_after(survivor.number, merges) == survivor.number and any landmark in before {
    landmark.number == survivor.number and identical(landmark.item, survivor.item)
  }
}

// Whether its farthest example is a landmark whose files it has, or is that one's farthest example.
pub spec fn has_inherited_example<Item: Owned + Copy>(
  survivor: Landmark<Item>,
  before: [Landmark<Item>],
  merges: [Merge],
) -> Bool {
  any landmark in before {
    home_after(landmark.number, merges) == survivor.number and shows_either(survivor, landmark)
  }
}

// The total count of the landmarks whose files end up under this number.
pub spec fn inherited<Item: Owned + Copy>(
  before: [Landmark<Item>],
  merges: [Merge],
  number: Int,
) -> Int {
  before.sum(landmark => if home_after(landmark.number, merges) == number {
    landmark.count
  } else {
    0
  })
}
