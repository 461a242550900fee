// Facts about floats that the prover only finds when they're stated alone.

part of proved

proof fn sums_keep_order(a: F64, b: F64, above_a: F64, above_b: F64) {
  require 0.0 <= a <= above_a <= 1e16, 0.0 < b <= above_b <= 1e16

  claim a + b <= above_a + above_b
}

proof fn ceil_stays_under(length: F64, most: Int) {
  require 0.0 < length <= F64(most), 1 <= most <= 1 << 51

  claim length.ceil() <= F64(most)

  bound = F64(most)
  prove bound.to_int() == most
  prove bound.to_int() is some(whole) and F64(whole) == bound.floor()
  prove bound.floor() == bound
  ceil_keeps_order(length, bound.floor())
  prove bound.floor().ceil() == bound.floor()
}

proof fn ceil_keeps_order(a: F64, b: F64) {
  require 0.0 < a <= b <= 1e16

  claim a.ceil() <= b.ceil()
}
