// How a cover searches its landmarks, and makes room when it has one too many.
//
// Distances are always measured from the newer item to the older one, so a merge repeats calls that
// were checked when the newer one was added.

part of landmarks

// The first of the nearest landmarks wins.
fn nearest_of<Item: Owned + Copy>(
  landmarks: [Landmark<Item>],
  item: Item,
  distance: fn(Item, Item) -> Int,
) -> Nearest? {
  var best: Nearest? = none
  for index, landmark in landmarks {
    apart = distance(item, landmark.item)
    if best is some(found) and found.distance <= apart { continue }
    best = Nearest { index, distance: apart }
  }

  best
}

// The distance between the closest two of at least two landmarks.
fn smallest_gap<Item: Owned + Copy>(
  crowd: [Landmark<Item>],
  distance: fn(Item, Item) -> Int,
) -> Int {
  require crowd.size >= 2

  var gap = distance(crowd[1].item, crowd[0].item)
  for newer in 2..crowd.size {
    for older in 0..newer {
      gap = min(gap, distance(crowd[newer].item, crowd[older].item))
    }
  }

  gap
}

// Doubles the radius until two landmarks that are `gap` apart can be merged. A merge moves the
// landmark of an item that may already be a whole radius away, so the radius has to grow by `gap`.
// A radius of 0 can't be doubled, and becomes the gap.
fn grown_radius(radius: Int, gap: Int) -> Int {
  require radius >= 0, 1 <= gap <= max_distance

  if radius == 0 { return gap }
  var grown = radius
  while grown - radius < gap { grown *= 2 }
  grown
}

// Goes from the oldest landmark to the newest. One that's within `reach` of an older survivor gives
// its count to the nearest of those, and any other survives.
fn merged<Item: Owned + Copy>(
  crowd: [Landmark<Item>],
  reach: Int,
  distance: fn(Item, Item) -> Int,
) -> List<Landmark<Item>> {
  var survivors = List<Landmark<Item>>()
  for landmark in crowd {
    if nearest_of(survivors, landmark.item, distance) is some(found) and found.distance <= reach {
      survivors[found.index].count += landmark.count
    } else {
      survivors.push(landmark)
    }
  }

  survivors
}
