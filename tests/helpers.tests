// What the tests of single flows share. Unless a test says otherwise, its items are whole numbers
// on a line.
import landmarks { Cover, Limit }

pub fn along_line(a: Int, b: Int) -> Int { (a - b).abs() }

pub fn cover_of(limit: Limit, items: [Int]) -> Cover<Int> {
  var cover = Cover<Int>.new(limit, along_line)
  for item in items { _ = cover.add(item) }
  cover
}

// The radius after each of the items.
pub fn radii_of(limit: Limit, items: [Int]) -> List<Int> {
  List.filled_by(items.size, last => cover_of(limit, items[..=last]).radius)
}

// Each landmark, as (item, count).
pub fn counts<Item: Owned + Copy>(cover: Cover<Item>) -> List<(Item, Int)> {
  cover.landmarks.map(landmark => (landmark.item, landmark.count))
}

// Each landmark, as (item, number, count, reach).
pub fn landmarks_of(cover: Cover<Int>) -> List<(Int, Int, Int, Int)> {
  cover.landmarks.map(each => (each.item, each.number, each.count, each.reach))
}

// Each landmark's farthest example, as (item, number, distance).
pub fn examples(cover: Cover<Int>) -> List<(Int, Int, Int)> {
  cover.landmarks.map(each => (each.farthest.item, each.farthest.number, each.farthest.distance))
}
