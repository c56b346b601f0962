// The words that the operator reads.
import ./cooling { Estimate, Refusal }
import ./figures
import ./problem { Problem, Rejection }

pub fn answer(problem: Problem, tolerance: F64, estimate: Estimate) -> Text {
  """
    Time for the center to reach {problem.target} °C: {duration(estimate.seconds)}
    Biot number: {figures.nearest(estimate.biot, 4)}
    Series terms used: {estimate.term_count}
    Error from the terms left out: at most {estimate.omitted_error} °C
    Error including rounding: at most {estimate.total_error} °C (tolerance {tolerance} °C)
    """
}

fn duration(seconds: F64) -> Text {
  (hours, minutes) = hours_and_minutes(seconds) else return "{seconds} s"
  shown_hours = if hours > 0 { "{hours} h " } else { "" }
  "{seconds} s (about {shown_hours}{minutes} min)"
}

// Rounds up to a whole minute, for times from just over a minute to a billion minutes.
fn hours_and_minutes(seconds: F64) -> (Int, Int)? {
  claim (result is not none) == (60.0 < seconds <= 60e9)
  claim if result is some((hours, minutes)) { hours >= 0 and 0 <= minutes < 60 }

  // They're never early, and are less than a minute late.
  claim if result is some((hours, minutes)) { seconds <= F64(3600 * hours + 60 * minutes) }
  claim if result is some((hours, minutes)) {
    F64(3600 * hours + 60 * minutes - 60) < seconds.ceil()
  }

  whole_seconds = try seconds.ceil().to_int(61, 60_000_000_000)
  minutes = whole_seconds.ceil_div(60)
  (minutes / 60, minutes % 60)
}

pub fn refusal(problem: Problem, tolerance: F64, reason: Refusal) -> Text {
  match reason {
    :unreachable(rejection) => unreachable(problem, rejection)
    :tolerance_too_fine(best_error) => "can't meet a tolerance of {tolerance} °C: more terms no "
      + "longer help, and rounding keeps the error bound at {best_error} °C"
    :out_of_range => "can't bound the error: these numbers are too large, too small or too close "
      + "together to compute with"
  }
}

fn unreachable(problem: Problem, rejection: Rejection) -> Text {
  target = "the target, {problem.target} °C,"
  range = "{target} is outside the range from {problem.start} °C to {problem.air} °C"
  match rejection {
    :nothing_changes => "the fruit starts at the air temperature, {problem.air} °C, so it neither "
      + "cools nor warms"
    :target_is_air =>
      "{target} is the air temperature, which the center approaches but never reaches"
    :beyond_air => "{range}: the center never passes the air temperature"
    :behind_start => "{range}: the center only moves toward the air temperature"
  }
}
