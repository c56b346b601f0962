// Interval arithmetic. Each operation rounds outward, so if the operands contain some real numbers,
// the result contains the exact answer for them. That's what makes an error bound a true one.
part proofs/interval

// The real numbers from low to high. An infinite end means that nothing is known on that side.
pub type Interval { pub readonly low: F64, pub readonly high: F64 }
  claim @low <= @high  // So neither is a NaN.

// Only a finite float stands for a real number.
pub spec fn Interval.has(self, x: F64) -> Bool { x.is_finite() and @low <= x <= @high }

// Each end is past the float or is infinite, so every real number that rounds to it is inside. A
// claim can't work out an exact answer, so this is how it says that the interval contains one.
pub spec fn Interval.surrounds(self, rounded: F64) -> Bool {
  (@low < rounded or @low == -F64.infinity()) and (rounded < @high or @high == F64.infinity())
}

pub fn next_up(x: F64) -> F64 { x.nextafter(F64.infinity()) }
fn next_down(x: F64) -> F64 { x.nextafter(-F64.infinity()) }

pub fn exactly(x: F64) -> Interval {
  if x.is_nan() { unknown() } else { between(x, x) }
}

pub fn between(low: F64, high: F64) -> Interval {
  proved require low <= high

  Interval { low, high }
}

// Contains every number that rounds to x, such as the decimal that x was read from or prints as.
pub fn around(x: F64) -> Interval {
  claim result.surrounds(x)

  widened(x, x)
}

// Steps past ends that were rounded to the nearest float.
fn widened(low: F64, high: F64) -> Interval {
  claim every x: F64 {
    if low <= x <= high { result.surrounds(x) }
  }

  if not (low <= high) { return unknown() }
  Interval { low: next_down(low), high: next_up(high) }
}

fn unknown() -> Interval { Interval { low: -F64.infinity(), high: F64.infinity() } }

// A corner such as 0 times infinity is NaN. It can be left out, since the others cover its limits.
fn spanning(a: F64, b: F64, c: F64, d: F64) -> Interval {
  claim every x: F64 {
    if is_spanned(x, a, b, c, d) { result.surrounds(x) }
  }

  widened(
    a.min_ignoring_nan(b).min_ignoring_nan(c).min_ignoring_nan(d),
    a.max_ignoring_nan(b).max_ignoring_nan(c).max_ignoring_nan(d),
  )
}

// The greatest distance from zero of any number in the interval.
pub fn Interval.magnitude(self) -> F64 {
  claim every x: F64 {
    if @has(x) { x.abs() <= result }
  }

  claim result == @low.abs() or result == @high.abs()

  max(@low.abs(), @high.abs())
}

pub fn Interval.negated(self) -> Interval {
  claim every x: F64 { result.has(-x) == @has(x) }

  Interval { low: -@high, high: -@low }
}

pub fn Interval.plus(self, other: Interval) -> Interval {
  claim every x: F64 {
    every y: F64 {
      if @has(x) and other.has(y) { result.surrounds(x + y) }
    }
  }

  proof sums_are_between_ends(self, other)
  widened(@low + other.low, @high + other.high)
}

pub fn Interval.minus(self, other: Interval) -> Interval {
  claim every x: F64 {
    every y: F64 {
      if @has(x) and other.has(y) { result.surrounds(x - y) }
    }
  }

  proof differences_are_sums()
  @plus(other.negated())
}

pub fn Interval.times(self, other: Interval) -> Interval {
  claim every x: F64 {
    every y: F64 {
      if @has(x) and other.has(y) { result.surrounds(x * y) }
    }
  }

  proof products_are_spanned(self, other)
  spanning(@low * other.low, @low * other.high, @high * other.low, @high * other.high)
}

pub fn Interval.squared(self) -> Interval {
  claim every x: F64 {
    if @has(x) { result.surrounds(x * x) }
  }

  @times(self)
}

pub fn Interval.over(self, divisor: Interval) -> Interval {
  claim every x: F64 {
    every y: F64 {
      if @has(x) and divisor.has(y) { result.surrounds(x / y) }
    }
  }

  if divisor.low <= 0.0 <= divisor.high { return unknown() }
  proof quotients_are_spanned(self, divisor)
  spanning(@low / divisor.low, @low / divisor.high, @high / divisor.low, @high / divisor.high)
}

// Contains the square roots of the numbers that have one.
pub fn Interval.sqrt(self) -> Interval {
  claim every x: F64 {
    if @has(x) and x >= 0.0 { result.surrounds(x.sqrt()) }
  }

  widened(max(@low, 0.0).sqrt(), @high.sqrt())
}

// F64.exp is off by less than one unit in the last place. Just below a power of two, that unit is
// two floats wide, so this takes two steps.
pub fn Interval.exp(self) -> Interval {
  claim result.surrounds(@low.exp().nextafter(-F64.infinity()))
  claim result.surrounds(@high.exp().nextafter(F64.infinity()))

  widened(next_down(@low.exp()), next_up(@high.exp()))
}
