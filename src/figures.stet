// Rounding to a count of significant figures, so that a number prints briefly.
import ./interval { next_up }

pub const max_count = 17  // This many figures identify any F64.

pub type Count = Int where 1 <= it <= max_count

// The result is above x both as a float and as the decimal that it prints as, so an upper bound is
// still one when it's shown. Infinity stays as it is.
pub fn above(x: F64, count: Count) -> F64 {
  claim if not x.is_nan() { result > x or result == F64.infinity() }

  // The prover can't follow a float through its digits, so the rounded number is tested.
  rounded = shortened(next_up(x), count, (digits, unit) => digits.ceil_div(unit))
  if rounded > x { rounded } else { next_up(x) }
}

// A number that would round up to infinity keeps all its figures.
pub fn nearest(x: F64, count: Count) -> F64 {
  claim if x.is_finite() { result.is_finite() }

  rounded = shortened(x, count, (digits, unit) => (digits + unit / 2).floor_div(unit))
  if rounded.is_finite() { rounded } else { x }
}

fn shortened(x: F64, count: Count, divide: fn(Int, Int) -> Int) -> F64 {
  claim never panics

  (digits, exponent) = x.decimal_digits() else return x
  dropped = max("{digits.abs()}".size - count, 0)
  F64.from_decimal(divide(digits, Int(10).pow(dropped)), exponent + dropped)
}
