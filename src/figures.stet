// Rounding to a count of significant figures, so that a number prints briefly.
import ./interval { next_up }

pub const max_count = 17  // This many figures identify any F64.

pub type Count = Int where 1 <= it <= max_count

// The result is above x both as a float and as the decimal that it prints as, so an upper bound is
// still one when it's shown. Infinity stays as it is.
pub fn above(x: F64, count: Count) -> F64 {
  shortened(next_up(x), count, (digits, unit) => digits.ceil_div(unit))
}

// A number that would round up to infinity keeps all its figures.
pub fn nearest(x: F64, count: Count) -> F64 {
  claim if x.is_finite() { result.is_finite() }

  rounded = shortened(x, count, (digits, unit) => (digits + unit / 2).floor_div(unit))
  if rounded.is_finite() { rounded } else { x }
}

fn shortened(x: F64, count: Count, divide: fn(Int, Int) -> Int) -> F64 {
  (digits, exponent) = x.decimal_digits() else return x
  dropped = max("{digits.abs()}".size - count, 0)
  F64.from_decimal(divide(digits, Int(10).pow(dropped)), exponent + dropped)
}

expect above(1234.5, 2) == 1300.0
expect above(9.91e-7, 2) == 1e-6
expect above(0.25, 2) == 0.26
expect above(F64.infinity(), 2) == F64.infinity()
expect nearest(3.33349, 4) == 3.333
expect nearest(0.9999999999999998, 4) == 1.0
expect nearest(1.7976e308, 4) == 1.7976e308

test "above is above, and close" (bits: u64, count: Count) {
  x = F64.from_bits(bits).abs()
  if not x.is_finite() { return }
  expect above(x, count) > x
  if 1e-300 < x < 1e300 {
    expect above(x, count) <= x * (1.0 + F64(10).powi(1 - count) + 1e-15)
  }
}
