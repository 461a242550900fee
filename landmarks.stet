// Keeps a few real items from an endless flow, so that every item seen is near one of them.

pub module

// The largest distance between two items. The radius stays under 4 times this, so it fits an Int.
pub const max_distance = 1 << 60

// An item that was kept, and the number of items that it stands for, itself included.
pub data Landmark<Item: Owned + Copy> { item: Item, count: Int }

// The position of an item's nearest landmark, and how far away that is.
pub data Nearest { index: Size, distance: Int }

// The distance function gave an answer that no distance can have.
pub type BadDistance = out_of_range(Int) | not_zero_to_itself(Int)

BadDistance is Shown {
  fn text(self) -> Text {
    match self {
      :out_of_range(answer) => "a distance must be from 0 to {max_distance}, but one was {answer}"
      :not_zero_to_itself(answer) => "an item's distance to itself must be 0, but it was {answer}"
    }
  }
}

// What became of a new item.
pub type Outcome =
  | covered(Nearest)  // It was within the radius, and was counted under its nearest landmark.
  | kept              // It's now the last landmark.

pub type Cover<Item: Owned + Copy> {
  distance: fn(Item, Item) -> Int,
  pub readonly landmarks: List<Landmark<Item>> = [],  // The oldest is first.
  pub readonly radius: Int = 0,
  pub readonly seen: Int = 0,
}

// The distance must be the same in both directions, and obey the triangle inequality.
pub fn Cover.new(take distance: fn(Item, Item) -> Int) -> Cover<Item> { Cover { distance } }

// Counts the item under its nearest landmark if that's within the radius, and otherwise keeps it.
pub fn Cover.add(edit self, item: Item) -> Outcome fails BadDistance {
  if @nearest(item) is some(found) and found.distance <= @radius {
    @landmarks[found.index].count += 1
    @seen += 1
    return :covered(found)
  }

  // Without this, a first item that can't be measured would be kept, and spoil every later call.
  to_itself = @distance(item, item)
  if to_itself != 0 { fail :not_zero_to_itself(to_itself) }

  @landmarks.push(Landmark { item, count: 1 })
  @seen += 1
  :kept
}

// Finds the landmark that's nearest to an item, without adding the item. The oldest wins a tie.
// Returns none if there are no landmarks yet.
pub fn Cover.nearest(self, item: Item) -> Nearest? fails BadDistance {
  var best: Nearest? = none
  for index, landmark in @landmarks {
    distance = @distance(item, landmark.item)
    if not (0 <= distance <= max_distance) { fail :out_of_range(distance) }
    if best is some(found) and found.distance <= distance { continue }
    best = Nearest { index, distance }
  }

  best
}
