part of sphere

pub proof fn small_miss_is_within(
  problem: Problem,
  seconds: F64,
  count: Size,
  tolerance: Positive,
) {
  claim if miss(problem, seconds, count).magnitude() <= tolerance {
    is_within(problem, seconds, count, tolerance)
  }

  spec a = summed_gap(problem, seconds, count)
  spec b = gap(problem, problem.target)
  spec c = omitted_gap(problem, seconds, count)
  prove every x: F64 {
    every y: F64 {
      every z: F64 {
        if a.has(x) and b.has(y) and c.has(z) and a.minus(b).plus(c).magnitude() <= tolerance {
          (x - y + z).abs() < tolerance
        }
      }
    }
  } by {
    magnitude_bounds_values(a, b, c, x, y, z, tolerance)
  }
}

proof fn magnitude_bounds_values(
  a: Interval,
  b: Interval,
  c: Interval,
  x: F64,
  y: F64,
  z: F64,
  limit: Positive,
) {
  require a.has(x), b.has(y), c.has(z), a.minus(b).plus(c).magnitude() <= limit

  claim (x - y + z).abs() < limit

  prove a.minus(b).surrounds(x - y)
  prove a.minus(b).low.is_finite() and a.minus(b).high.is_finite()
  prove a.minus(b).has(x - y)
}

pub proof fn narrow_biot_is_near(problem: Problem, shown: Positive) {
  claim if shown == biot(problem).low and biot(problem).high / shown <= 1.00001 {
    is_near_biot(problem, shown)
  }

  spec range = biot(problem)
  prove every x: F64 {
    if range.has(x) and shown == range.low and range.high / shown <= 1.00001 {
      1.0 <= x / shown <= 1.00001
    }
  } by {
    ratio_is_between(shown, x, range.high)
  }
}

proof fn ratio_is_between(low: Positive, x: F64, high: F64) {
  require low <= x <= high

  claim 1.0 <= x / low <= high / low
}
