// Rounding never reverses the order of two results, so an operation's extremes are at the ends.
part of interval

proof fn sums_are_between_ends(a: Interval, b: Interval) {
  claim every x: F64 {
    every y: F64 {
      if a.has(x) and b.has(y) { a.low + b.low <= x + y <= a.high + b.high }
    }
  } by {
    sum_is_between_ends(a, b, x, y)
  }
}

proof fn sum_is_between_ends(a: Interval, b: Interval, x: F64, y: F64) {
  require a.has(x), b.has(y)

  claim a.low + b.low <= x + y <= a.high + b.high

  // Move one operand at a time.
  prove a.low + b.low <= x + b.low <= x + y <= x + b.high <= a.high + b.high
}

proof fn differences_are_sums() {
  claim every x: F64 {
    every y: F64 {
      if x.is_finite() and y.is_finite() { x - y == x + -y }
    }
  }
}

// Whether x is within the corners that aren't NaN, if there are any.
spec fn is_spanned(x: F64, a: F64, b: F64, c: F64, d: F64) -> Bool {
  ((a <= x or b <= x or c <= x or d <= x) and (x <= a or x <= b or x <= c or x <= d))
    or (a.is_nan() and b.is_nan() and c.is_nan() and d.is_nan())
}

spec fn is_between(x: F64, a: F64, b: F64) -> Bool { (a <= x or b <= x) and (x <= a or x <= b) }

proof fn products_are_spanned(a: Interval, b: Interval) {
  claim every x: F64 {
    every y: F64 {
      if a.has(x) and b.has(y) {
        is_spanned(x * y, a.low * b.low, a.low * b.high, a.high * b.low, a.high * b.high)
      }
    }
  } by {
    product_is_spanned(a, b, x, y)
  }
}

// Moves x to its ends, and then y. The signs settle the corners that are 0 times infinity.
proof fn product_is_spanned(a: Interval, b: Interval, x: F64, y: F64) {
  require a.has(x), b.has(y)

  claim is_spanned(x * y, a.low * b.low, a.low * b.high, a.high * b.low, a.high * b.high)

  product_signs(a.low, b.low)
  product_signs(a.low, b.high)
  product_signs(a.high, b.low)
  product_signs(a.high, b.high)
  if y == 0.0 {
    prove x * y == 0.0
  } else {
    prove is_between(x * y, a.low * y, a.high * y)
    product_is_between(a.low, b, y)
    product_is_between(a.high, b, y)
  }
}

proof fn product_is_between(x: F64, b: Interval, y: F64) {
  require not x.is_nan(), b.has(y), y != 0.0

  claim is_between(x * y, x * b.low, x * b.high)
    or (x == 0.0 and x * y == 0.0 and not b.low.is_finite() and not b.high.is_finite())

  product_signs(x, y)
  product_signs(x, b.low)
  product_signs(x, b.high)
}

proof fn product_signs(x: F64, y: F64) {
  require not x.is_nan(), not y.is_nan()

  claim (x * y).is_nan() == ((x == 0.0 and not y.is_finite()) or (y == 0.0 and not x.is_finite()))
  claim if (x >= 0.0 and y >= 0.0) or (x <= 0.0 and y <= 0.0) { not (x * y < 0.0) }
  claim if (x >= 0.0 and y <= 0.0) or (x <= 0.0 and y >= 0.0) { not (x * y > 0.0) }
  claim if not x.is_finite() or not y.is_finite() { not (x * y).is_finite() }
}

proof fn quotients_are_spanned(a: Interval, b: Interval) {
  require b.low > 0.0 or b.high < 0.0

  claim every x: F64 {
    every y: F64 {
      if a.has(x) and b.has(y) {
        is_spanned(x / y, a.low / b.low, a.low / b.high, a.high / b.low, a.high / b.high)
      }
    }
  } by {
    quotient_is_spanned(a, b, x, y)
  }
}

proof fn quotient_is_spanned(a: Interval, b: Interval, x: F64, y: F64) {
  require a.has(x), b.has(y), b.low > 0.0 or b.high < 0.0

  claim is_spanned(x / y, a.low / b.low, a.low / b.high, a.high / b.low, a.high / b.high)

  prove is_between(x / y, a.low / y, a.high / y)

  quotient_is_between(a.low, b, y)
  quotient_is_between(a.high, b, y)  // Each end of a is then spanned by its own two corners.
}

proof fn quotient_is_between(x: F64, b: Interval, y: F64) {
  require not x.is_nan(), b.has(y), b.low > 0.0 or b.high < 0.0

  claim is_between(x / y, x / b.low, x / b.high)
}
