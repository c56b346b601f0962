part of sphere

pub proof fn small_miss_is_within(
  problem: Problem,
  seconds: F64,
  count: Size,
  tolerance: Positive,
) {
  claim if miss(problem, seconds, count).magnitude() <= tolerance {
    is_within(problem, seconds, count, tolerance)
  }

  spec a = summed_gap(problem, seconds, count)
  spec b = gap(problem, problem.target)
  spec c = omitted_gap(problem, seconds, count)
  prove every x: F64 {
    every y: F64 {
      every z: F64 {
        if a.has(x) and b.has(y) and c.has(z) and a.minus(b).plus(c).magnitude() <= tolerance {
          (x - y + z).abs() < tolerance
        }
      }
    }
  } by {
    magnitude_bounds_values(a, b, c, x, y, z, tolerance)
  }
}

proof fn magnitude_bounds_values(
  a: Interval,
  b: Interval,
  c: Interval,
  x: F64,
  y: F64,
  z: F64,
  limit: Positive,
) {
  require a.has(x), b.has(y), c.has(z), a.minus(b).plus(c).magnitude() <= limit

  claim (x - y + z).abs() < limit

  prove a.minus(b).surrounds(x - y)
  prove a.minus(b).low.is_finite() and a.minus(b).high.is_finite()
  prove a.minus(b).has(x - y)
}
