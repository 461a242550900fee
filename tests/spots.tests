// The items and the distances that model.tests and rules.tests draw.

// This is README.md's number, and not the package's constant, so that a slip in that would show.
pub const largest_distance = 1 << 60

// A spot with a flaw is one that the distance function gives a bad answer for.
pub type Flaw = negative | too_far | not_zero
pub data Spot { x: Int, y: Int, flaw: Flaw? = none }

// By `columns` and the trees, different spots can be 0 apart. By the last three, most pairs tie.
pub type Metric =
  | streets
  | chessboard
  | columns
  | same_or_not
  | tree_levels  // How many of a binary tree's lowest eight levels have the two x's apart.
  | tree_width   // The width of the widest branch that has one x and not the other.

pub fn measure(a: Spot, b: Spot, metric: Metric) -> Int {
  across = (a.x - b.x).abs()
  down = (a.y - b.y).abs()
  apart = match metric {
    :streets => across + down
    :chessboard => max(across, down)
    :columns => across
    :same_or_not => if a == b { 0 } else { 1 }
    :tree_levels =>
      List.filled_by(8, level => (a.x >> level) != (b.x >> level)).count(differs => differs)
    :tree_width => if a.x == b.x {
      0
    } else {
      1 << (63 - u64.wrap(a.x ^ b.x).leading_zeros()).clamp(0, 61)
    }
  }

  match a.flaw else b.flaw {
    none => apart
    some(:negative) => -1 - apart
    some(:too_far) => largest_distance + 1 + apart
    some(:not_zero) => largest_distance
  }
}

// The fewest centers that cover some places on a line, wherever they're put. Each covers as much as
// it can, from the leftmost place that isn't covered yet.
pub fn centers_needed(places: [Int], radius: Int) -> Int {
  var needed = 0, covered_to = Int.min_value()
  for place in places.sorted() {
    if place > covered_to {
      needed += 1
      covered_to = place + 2 * radius
    }
  }

  needed
}
