// The words that the operator reads.
import ./cooling { Estimate, Refusal }
import ./figures
import ./problem { Problem, Rejection }

pub fn answer(problem: Problem, tolerance: F64, estimate: Estimate) -> Text {
  """
    Time for the center to reach {problem.target} °C: {duration(estimate.seconds)}
    Biot number: {figures.nearest(estimate.biot, 4)}
    Series terms used: {estimate.term_count}
    Error from the terms left out: at most {estimate.omitted_error} °C
    Error including rounding: at most {estimate.total_error} °C (tolerance {tolerance} °C)
    """
}

// The minutes are rounded up, so that they're never early either.
fn duration(seconds: F64) -> Text {
  minutes = (seconds / 60.0).ceil().to_int(2, 1_000_000_000) else return "{seconds} s"
  hours = if minutes >= 60 { "{minutes / 60} h " } else { "" }
  "{seconds} s (about {hours}{minutes % 60} min)"
}

pub fn refusal(problem: Problem, tolerance: F64, reason: Refusal) -> Text {
  match reason {
    :unreachable(rejection) => unreachable(problem, rejection)
    :tolerance_too_fine(best_error) => "can't meet a tolerance of {tolerance} °C: more terms no "
      + "longer help, and rounding keeps the error bound at {best_error} °C"
    :out_of_range => "can't bound the error: these numbers are too large, too small or too close "
      + "together to compute with"
  }
}

fn unreachable(problem: Problem, rejection: Rejection) -> Text {
  target = "the target, {problem.target} °C,"
  range = "{target} is outside the range from {problem.start} °C to {problem.air} °C"
  match rejection {
    :nothing_changes => "the fruit starts at the air temperature, {problem.air} °C, so it neither "
      + "cools nor warms"
    :target_is_air =>
      "{target} is the air temperature, which the center approaches but never reaches"
    :beyond_air => "{range}: the center never passes the air temperature"
    :behind_start => "{range}: the center only moves toward the air temperature"
  }
}

expect duration(0.0) == "0 s"
expect duration(60.0) == "60 s"
expect duration(60.5) == "60.5 s (about 2 min)"
expect duration(3599.0) == "3599 s (about 1 h 0 min)"
expect duration(7260.1) == "7260.1 s (about 2 h 2 min)"
expect duration(1e30) == "1e+30 s"
