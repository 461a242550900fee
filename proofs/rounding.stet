// The proofs about `whole_units`, apart from the claims on it: that its distances obey the triangle
// inequality, and the facts about floats that this and those claims need.

part of landmarks

// If the float lengths among three items miss the triangle inequality by at most a unit, their
// distances obey it.
internal proof fn rounding_is_absorbed(a: Int, b: Int, c: Int, length: fn(Int, Int) -> F64) {
  spec direct = length(a, c)
  spec first_leg = length(a, b)
  spec second_leg = length(b, c)

  require 0.0 <= direct <= first_leg + second_leg + 1.0
  require 0.0 <= first_leg <= F64(max_length), 0.0 <= second_leg <= F64(max_length)

  claim whole_units(a, c, direct) <= whole_units(a, b, first_leg) + whole_units(b, c, second_leg)

  // A leg whose distance is 0 is between equal items, so the other leg is the direct length.
  first = whole_units(a, b, first_leg) - 1
  second = whole_units(b, c, second_leg) - 1
  if first >= 0 and second >= 0 {
    most = first + second + 1
    prove first_leg <= F64(first) and second_leg <= F64(second)
    sums_keep_order(first_leg + second_leg, 1.0, F64(first + second), 1.0)
    if direct > 0.0 { ceil_stays_under(direct, most) }
  }
}

// The prover only finds the facts below when they're stated alone.

proof fn ceil_stays_in_range(length: F64) {
  claim if 0.0 < length <= F64(max_length) { 1.0 <= length.ceil() <= F64(max_length) }
}

proof fn sums_keep_order(a: F64, b: F64, above_a: F64, above_b: F64) {
  require 0.0 <= a <= above_a <= 1e16, 0.0 < b <= above_b <= 1e16

  claim a + b <= above_a + above_b
}

proof fn ceil_stays_under(length: F64, most: Int) {
  require 0.0 < length <= F64(most), 1 <= most <= 1 << 51

  claim length.ceil() <= F64(most)

  bound = F64(most)
  prove bound.to_int() == most
  prove bound.to_int() is some(whole) and F64(whole) == bound.floor()
  prove bound.floor() == bound
  ceil_keeps_order(length, bound.floor())
  prove bound.floor().ceil() == bound.floor()
}

proof fn ceil_keeps_order(a: F64, b: F64) {
  require 0.0 < a <= b <= 1e16

  claim a.ceil() <= b.ceil()
}
