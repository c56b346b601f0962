import ./precise

expect above(1234.5, 2) == 1300.0
expect above(9.91e-7, 2) == 1e-6
expect above(0.25, 2) == 0.26
expect above(F64.infinity(), 2) == F64.infinity()
expect nearest(3.33349, 4) == 3.333
expect nearest(0.9999999999999998, 4) == 1.0
expect nearest(1.7976e308, 4) == 1.7976e308

test "above is above, and close" (bits: u64, count: Count) {
  x = F64.from_bits(bits).abs()
  if not x.is_finite() { return }
  expect above(x, count) > x
  if 1e-300 < x < 1e300 {
    expect above(x, count) <= x * (1.0 + F64(10).powi(1 - count) + 1e-15)
  }
}

// The claim on `nearest` would hold even if it returned 0.
test "nearest is within half a unit of its last figure" (bits: u64, count: Count) {
  x = F64.from_bits(bits).abs()
  if not x.is_finite() { return }

  // The rounded decimal is then rounded to a float.
  allowed = x * (0.5 * F64(10).powi(1 - count)) + 2.0 * (x - x.nextafter(0.0))
  expect (nearest(x, count) - x).abs() <= allowed
}

// The claim on `above` would hold even if it kept every figure, and says nothing of printing.
test "above prints briefly, as a decimal that's above" (bits: u64, count: Count) {
  x = F64.from_bits(bits).abs()
  (digits, exponent) = above(x, count).decimal_digits() else return
  expect digits < Int(10).pow(count)
  expect not precise.decimal(digits, exponent).is_at_most(precise.of(x))
}
