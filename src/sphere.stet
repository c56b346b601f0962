// For claims: what the series says of a problem at a given time, worked out afresh from the
// operator's numbers. It repeats formulas in curve.stet, cooling.stet and thermometer.stet on
// purpose, so that a slip there is caught. A gap is a distance from the air temperature, in °C.
part proofs/sphere

import ./interval { Interval, around, between }
import ./problem { Positive, Problem }
import ./reading { Reading }
import ./series { Place }

pub spec fn biot(problem: Problem) -> Interval {
  around(problem.transfer_coefficient)
    .times(around(problem.radius))
    .over(around(problem.conductivity))
}

pub spec fn is_near_biot(problem: Problem, shown: F64) -> Bool {
  every possible: F64 {
    if biot(problem).has(possible) { 1.0 <= possible / shown <= 1.00001 }
  }
}

pub spec fn fourier(problem: Problem, seconds: F64) -> Interval {
  radius = around(problem.radius)
  around(problem.diffusivity).over(radius).over(radius).times(around(seconds))
}

pub spec fn gap(problem: Problem, temperature: F64) -> Interval {
  around(max(temperature, problem.air)).minus(around(min(temperature, problem.air)))
}

// The center's gap, by the first `count` terms.
pub spec fn summed_gap(problem: Problem, seconds: F64, count: Size) -> Interval {
  gap(problem, problem.start)
    .times(series.partial_sum(biot(problem), fourier(problem, seconds), 0, count))
}

// What the other terms add to that. After an odd count, they come to between zero and minus the
// size of the first of them (see series.stet).
pub spec fn omitted_gap(problem: Problem, seconds: F64, count: Size) -> Interval {
  first = series.term_size(biot(problem), fourier(problem, seconds), count)
  gap(problem, problem.start).times(between(-first.magnitude(), 0.0))
}

// The center's gap less the target's.
pub spec fn miss(problem: Problem, seconds: F64, count: Size) -> Interval {
  summed_gap(problem, seconds, count)
    .minus(gap(problem, problem.target))
    .plus(omitted_gap(problem, seconds, count))
}

// An odd count of terms never understates the gap.
pub spec fn has_reached_target(problem: Problem, seconds: F64, count: Size) -> Bool {
  count % 2 == 1 and summed_gap(problem, seconds, count).high <= gap(problem, problem.target).low
}

// At the float before this time, it hadn't. At time 0 that needs no working.
pub spec fn has_just_reached_target(problem: Problem, seconds: F64, count: Size) -> Bool {
  has_reached_target(problem, seconds, count) and any before: F64 {
    before.ordered_bits() + 1 == seconds.ordered_bits()
      and (before == 0.0 or not has_reached_target(problem, before, count))
  }
}

// This uses the values in the ranges, and not the interval arithmetic that `miss` does on them.
pub spec fn is_within(problem: Problem, seconds: F64, count: Size, tolerance: F64) -> Bool {
  every summed: F64 {
    every omitted: F64 {
      every target: F64 {
        if summed_gap(problem, seconds, count).has(summed)
            and omitted_gap(problem, seconds, count).has(omitted)
            and gap(problem, problem.target).has(target) {
          (summed - target + omitted).abs() < tolerance
        }
      }
    }
  }
}

// The temperature at a place, by the first `count` terms and the bound on the rest.
pub spec fn temperature(problem: Problem, place: Place, seconds: F64, count: Size) -> Interval {
  if seconds == 0.0 { return around(problem.start) }
  left = gap(problem, problem.start)
    .times(series.whole_sum(place, biot(problem), fourier(problem, seconds), count))
  if problem.air < problem.start {
    around(problem.air).plus(left)
  } else {
    around(problem.air).minus(left)
  }
}

// The reading has the tolerance's decimals, and is the temperature at that place and time, rounded.
pub spec fn is_shown_by(
  problem: Problem,
  tolerance: Positive,
  place: Place,
  seconds: F64,
  shown: Reading,
) -> Bool {
  shown.decimals == reading.decimals_for(tolerance) and any count: Size {
    count % 2 == 1 and shown.rounds(temperature(problem, place, seconds, count))
  }
}

// The surface's whole range is short of the limit, or else the air is, which the surface never
// reaches.
pub spec fn surface_keeps(problem: Problem, seconds: F64, limit: F64, is_warmed: Bool) -> Bool {
  (if is_warmed { problem.air <= limit } else { problem.air >= limit }) or any count: Size {
    surface = temperature(problem, :surface, seconds, count)
    count % 2 == 1 and if is_warmed { surface.high < limit } else { surface.low > limit }
  }
}
