// Turns float lengths into the whole distances that a cover needs.

part of landmarks

// What `whole_units` returns for a length that isn't a distance. `add` refuses the item.
pub const unmeasurable = -1

// The longest length that `whole_units` accepts. A float's rounding errors grow with its size, and
// up to here an error of 1 part in 10^15, or about nine roundings, is under a third of a unit.
pub const max_length = 1 << 48

// How far a float length may be from the true one.
const max_error = 1.0 / 3.0

// Turns the float length between two items into a distance. Scale it first, so that 1 is too small
// to matter.
//
// Rounding errors make most float lengths break the triangle inequality slightly. So this rounds up
// and then adds 1, which absorbs errors of up to a third of a unit in each length. Equal items are
// 0 apart if their length is within that error. No others are, since their lengths to a third item
// may round differently.
pub fn whole_units<Item: Equal>(a: Item, b: Item, length: F64) -> Int {
  claim (result != unmeasurable) == (0.0 <= length <= F64(max_length))
  claim (result == 0) == (a == b and 0.0 <= length <= 1.0 / 3.0)
  claim if result != unmeasurable and result != 0 { F64(result - 1) == length.ceil() }

  if 0.0 <= length <= max_error and a == b { return 0 }
  if length == 0.0 { return 1 }

  proof { ceil_stays_in_range(length) }
  units = length.ceil().to_int(1, max_length) else return unmeasurable
  units + 1
}
