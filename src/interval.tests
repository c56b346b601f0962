import math
import ./precise

// Two of these can be multiplied or divided without overflow or underflow, which would keep
// math.exact_dot from telling which side of the exact answer an end is on.
data Number { digits: i32, exponent: Exponent }
type Exponent = Int where -50 <= it <= 50

fn Number.value(self) -> F64 { F64.from_decimal(@digits, @exponent) }

fn hull(a: Number, b: Number) -> Interval {
  between(min(a.value(), b.value()), max(a.value(), b.value()))
}

// Tests whether the interval contains (a * b + c) / divisor, with no rounding.
fn Interval.has_exactly(self, a: F64, b: F64, c: F64 = 0.0, divisor: F64 = 1.0) -> Bool {
  above_low = math.exact_dot([a, c, -@low], [b, 1.0, divisor]) * divisor.sign()
  above_high = math.exact_dot([a, c, -@high], [b, 1.0, divisor]) * divisor.sign()
  above_low >= 0.0 >= above_high
}

test "arithmetic contains the exact answer for each pair of ends" (
  a: Number,
  b: Number,
  c: Number,
  d: Number,
) {
  left = hull(a, b)
  right = hull(c, d)
  for x in [left.low, left.high] {
    for y in [right.low, right.high] {
      expect left.plus(right).has_exactly(x, 1.0, y)
      expect left.minus(right).has_exactly(x, 1.0, -y)
      expect left.times(right).has_exactly(x, y)
      if right.low <= 0.0 <= right.high {
        expect left.over(right) == unknown()
      } else {
        expect left.over(right).has_exactly(x, 1.0, divisor: y)
      }
    }
  }
}

test "sqrt contains the exact root" (number: Number) {
  x = number.value().abs()
  root = exactly(x).sqrt()
  expect math.exact_dot([root.low, -x], [root.low, 1.0]) <= 0.0
  expect math.exact_dot([root.high, -x], [root.high, 1.0]) >= 0.0
}

test "exp contains e, and is narrow" {
  e = exactly(1.0).exp()
  expect e.low < 2.718281828459045 < e.high
  expect e.high - e.low < 2e-15
}

test "exp contains the exact power at each end" (a: i32, b: i32) {
  // These are from -40 to 40.
  exponents = between(F64(min(a, b)) / 5.4e7, F64(max(a, b)) / 5.4e7)
  for x in [exponents.low, exponents.high] { expect precise.of(x).exp().is_in(exponents.exp()) }
}

// F64.exp is better than it promises to be, so no comparison with exact powers shows this margin.
test "exp allows for a whole unit in the last place, on both sides of a power of two" {
  at_one = exactly(0.0).exp()
  expect at_one.low <= 1.0 - F64.epsilon()

  just_below_one = 1.0 - F64.epsilon() / 2.0
  x = just_below_one - 1.0
  expect x.exp() == just_below_one
  expect exactly(x).exp().high >= 1.0 + F64.epsilon()
}

test "arithmetic contains the exact answer, through overflow and underflow" (a: u64, b: u64) {
  x = F64.from_bits(a)
  y = F64.from_bits(b)
  if not (x.is_finite() and y.is_finite()) { return }
  expect precise.of(x).plus(precise.of(y)).is_in(exactly(x).plus(exactly(y)))
  expect precise.of(x).minus(precise.of(y)).is_in(exactly(x).minus(exactly(y)))
  expect precise.of(x).times(precise.of(y)).is_in(exactly(x).times(exactly(y)))
  if y != 0.0 {
    expect precise.of(x).over(precise.of(y)).is_in(exactly(x).over(exactly(y)))
  }
}

test "overflow and underflow lose precision, but not the answer" {
  expect exactly(1e200).squared() == between(F64.max_value(), F64.infinity())
  expect exactly(1e-200).squared().high > 0.0
  expect exactly(-1e4).exp().high > 0.0
  expect exactly(0.0).times(unknown()) == unknown()
}

expect exactly(F64.nan()) == unknown()
expect around(F64.nan()) == unknown()
expect between(-3.0, 2.0).magnitude() == 3.0
expect between(-2.0, 3.0).magnitude() == 3.0
