// Finds the time for the center to reach the target, and bounds the error at that time.
import ./curve { Curve }
import ./figures
import ./problem { Positive, Problem, Rejection }
import ./search
import ./sphere

const min_time_figures = 6
const error_figures = 2
const longest_seconds = 1e308  // The last power of ten that an F64 holds.

// The errors are upper bounds in °C, and hold for `seconds` as it prints.
pub data Estimate {
  seconds: F64,
  biot: Positive,
  term_count: Size,
  omitted_error: F64,  // What the terms left out could add to the center's temperature.
  total_error: F64,    // How far the center could be from the target, with all rounding counted.
}

pub type NoEstimate =
  | unreachable(Rejection)
  | tolerance_too_fine(best_error: F64)
  | out_of_range  // The working overflows or underflows.

pub fn estimate(problem: Problem, tolerance: Positive) -> Estimate {
  claim never panics
  claim terminates
  claim if succeeds { result.omitted_error <= result.total_error <= tolerance }
  claim if fails NoEstimate.tolerance_too_fine(offered) {
    offered > tolerance and offered.is_finite()
  }

  // The bounds are the ones for the time and the count of terms that are returned.
  claim if succeeds and problem.target != problem.start {
    result.term_count % 2 == 1
      and sphere.omitted_gap(problem, result.seconds, result.term_count).magnitude()
        <= result.omitted_error
      and sphere.miss(problem, result.seconds, result.term_count).magnitude() <= result.total_error
  }

  // The center has reached the target before the time that's returned.
  claim if succeeds and problem.target != problem.start {
    any earlier: F64 {
      0.0 <= earlier < result.seconds
        and sphere.has_reached_target(problem, earlier, result.term_count)
    }
  }

  // The wait isn't padded. The time is one at which the target is just reached, rounded up.
  claim if succeeds and problem.target != problem.start {
    any reached: F64 {
      sphere.has_just_reached_target(problem, reached, result.term_count)
        and any count: figures.Count {
          count >= 6 and result.seconds == figures.above(reached, count)
        }
    }
  }

  // Wherever in its range the true Biot number is, the one that's returned is within 0.001% of it.
  claim if succeeds { sphere.is_near_biot(problem, result.biot) }

  // The starting temperature is reached at once.
  claim if succeeds and problem.target == problem.start {
    result.seconds == 0.0
      and result.term_count == 0
      and result.omitted_error == 0.0
      and result.total_error == 0.0
  }

  // Wherever in their ranges the true values are, the center is within the tolerance of the target.
  claim if succeeds and problem.target != problem.start {
    sphere.is_within(problem, result.seconds, result.term_count, tolerance)
  }

  // The operator is never told that a fruit that has to cool is ready at once, or given a NaN.
  claim if succeeds { (result.seconds > 0.0) == (problem.target != problem.start) }
  claim if succeeds {
    result.seconds >= 0.0 and result.omitted_error >= 0.0 and result.total_error >= 0.0
  }

  // A target is rejected exactly when it's out of range or is the air temperature.
  claim (fails NoEstimate.unreachable(_))
    == not (problem.air < problem.target <= problem.start
      or problem.start <= problem.target < problem.air)
  claim if fails NoEstimate.unreachable(given) { problem.rejection() == given }

  if problem.rejection() is some(reason) { fail NoEstimate.unreachable(reason) }
  var curve = Curve.of(problem) else fail NoEstimate.out_of_range

  // Underflow can leave the Biot number so uncertain that the one that's shown would be wrong.
  if curve.biot_range().high / curve.biot > 1.00001 { fail NoEstimate.out_of_range }
  proof sphere.narrow_biot_is_near(problem, curve.biot)
  if problem.target == problem.start {
    // The series converges too slowly at time 0 to be used, and isn't needed.
    return Estimate {
      seconds: 0.0,
      biot: curve.biot,
      term_count: 0,
      omitted_error: 0.0,
      total_error: 0.0,
    }
  }

  var best_error = F64.infinity(), previous_seconds = F64.infinity()
  loop {
    invariant curve.is_for(problem)
    decreases previous_seconds.ordered_bits()

    seconds = seconds_to_target(curve) else break
    prove sphere.has_just_reached_target(problem, seconds, curve.term_count())
    for count in min_time_figures..=figures.max_count {
      candidate = estimate_at(curve, figures.above(seconds, count))
      proof sphere.small_miss_is_within(problem, candidate.seconds, candidate.term_count, tolerance)
      if candidate.total_error <= tolerance { return candidate }
      best_error = best_error.min_ignoring_nan(candidate.total_error)
    }

    // Each pair of terms lowers the sum, and so shortens the time, until it's lost in rounding.
    if not (seconds < previous_seconds) { break }
    previous_seconds = seconds
    curve.add_two_terms()
  }

  if not best_error.is_finite() { fail NoEstimate.out_of_range }
  fail NoEstimate.tolerance_too_fine(best_error)
}

// The sum is never below the whole series, and the true gap only shrinks. So if this is true, the
// center has reached the target, at this time and at any later one.
fn has_surely_reached(curve: Curve, seconds: F64) -> Bool {
  curve.summed_gap_at(seconds).high <= curve.target_gap.low
}

fn seconds_to_target(curve: Curve) -> F64? {
  claim if result is some(seconds) {
    0.0 <= seconds <= longest_seconds and has_surely_reached(curve, seconds)
  }

  claim if result is some(seconds) {
    any before: F64 {
      before.ordered_bits() + 1 == seconds.ordered_bits()
        and (before == 0.0 or not has_surely_reached(curve, before))
    }
  }

  if not has_surely_reached(curve, longest_seconds) { return none }
  search.boundary(0.0, longest_seconds, seconds => has_surely_reached(curve, seconds)).after
}

fn estimate_at(curve: Curve, seconds: F64) -> Estimate {
  omitted = curve.omitted_gap_at(seconds)
  miss = curve.summed_gap_at(seconds).minus(curve.target_gap).plus(omitted)
  omitted_error = figures.above(omitted.magnitude(), error_figures)
  Estimate {
    seconds,
    biot: curve.biot,
    term_count: curve.term_count(),
    omitted_error,

    // The tolerance is tested against this, and the spec asks it of the terms left out.
    total_error: max(figures.above(miss.magnitude(), error_figures), omitted_error),
  }
}
