// The words that the operator reads.
import ./chart { Chart, ChartTooLong, Temperatures, max_rows }
import ./cooling { Estimate, NoEstimate }
import ./figures
import ./limit { Limit, LimitOnWrongSide, LimitPassed }
import ./problem { Direction, Problem, Rejection }
import ./reading { Reading }
import ./thermometer { Inexact }
import ./timer { SettingMinutes, SettingTooLong, Timer, too_many_hours }

pub fn answer(problem: Problem, tolerance: F64, estimate: Estimate) -> Text {
  """
    Time for the center to reach {problem.target} °C: {duration(estimate.seconds)}
    Biot number: {figures.nearest(estimate.biot, 4)}
    Series terms used: {estimate.term_count}
    Error from the terms left out: at most {estimate.omitted_error} °C
    Error including rounding: at most {estimate.total_error} °C (tolerance {tolerance} °C)
    """
}

// The hours and minutes aren't rounded. A small fruit can cool by degrees in a minute, and the
// bounds only hold for this one time.
fn duration(seconds: F64) -> Text {
  plain = "{seconds}"
  (hours, minutes, whole_seconds) = clock_parts(seconds) else return "{plain} s"
  shown_hours = if hours > 0 { "{hours} h " } else { "" }

  // The decimals are copied as text, since a subtraction would change them.
  decimals = plain[plain.find_or_end('.')..]
  "{plain} s ({shown_hours}{minutes} min {whole_seconds}{decimals} s)"
}

// The whole hours, minutes and seconds, for times from just over a minute to a billion minutes.
fn clock_parts(seconds: F64) -> (Int, Int, Int)? {
  claim (result is not none) == (60.0 < seconds <= 60e9)
  claim if result is some((hours, minutes, rest)) {
    hours >= 0 and 0 <= minutes < 60 and 0 <= rest < 60
  }

  // They add up to the time, apart from its decimals.
  claim if result is some((hours, minutes, rest)) {
    F64(3600 * hours + 60 * minutes + rest) == seconds.floor()
  }

  if not (60.0 < seconds <= 60e9) { return none }
  whole = Int(seconds.floor())
  (whole / 3600, whole / 60 % 60, whole % 60)
}

pub const may_freeze = "in air below 0 °C the fruit may freeze, which this estimate leaves out. "
  + "Give its freezing point as --surface-limit to check"

pub fn surface(temperature: Reading, kept: Limit) -> Text {
  "Surface at that time: {temperature} °C (limit {kept.temperature} °C)"
}

pub fn limit_on_wrong_side(problem: Problem, refused: LimitOnWrongSide) -> Text {
  side = if refused.limit.direction == :cooling { "colder" } else { "warmer" }
  "--surface-limit, {refused.limit.temperature} °C, has to be {side} than the target, "
    + "{problem.target} °C, since the surface gets there before the center"
}

pub fn limit_passed(refused: LimitPassed, suggested_air: F64?) -> Text {
  advice = if suggested_air is some(air) {
    "To keep it, use --air {air.to_fixed(1)}"
  } else {
    "No air in whole tenths of a degree was found that keeps it"
  }

  when = if refused.setting is some(minutes) {
    "at the --timer setting, {setting(minutes)}"
  } else {
    "when the center is ready"
  }

  "can't keep the surface limit of {refused.limit.temperature} °C: the surface would be at "
    + "{refused.surface} °C {when}. {advice}"
}

pub fn chart(shown: Chart, tolerance: F64) -> Text {
  var text = "Temperatures in °C, each within {tolerance} °C:\nMinutes\tCenter\tAverage\tSurface\n"
  for index, row in shown.rows { text.add("{i128(index) * shown.step}\t{columns(row)}\n") }
  text + "end\t{columns(shown.end)}"
}

fn columns(row: Temperatures) -> Text { "{row.center}\t{row.average}\t{row.surface}" }

pub fn chart_too_long(refused: ChartTooLong) -> Text {
  "--chart {refused.step} would have more than {max_rows.with_commas()} rows: give it more minutes"
}

pub fn timer(shown: Timer) -> Text {
  "Set the timer to {setting(shown.minutes)} (center then {shown.center} °C)"
}

fn setting(minutes: SettingMinutes) -> Text {
  if minutes < 60 { "{minutes} min" } else { "{minutes / 60} h {minutes % 60} min" }
}

pub fn setting_too_long(refused: SettingTooLong) -> Text {
  "--timer {refused.step} would need a setting of {too_many_hours.with_commas()} hours or more"
}

pub fn inexact(refused: Inexact) -> Text {
  "can't work out the fruit's temperatures closely enough to show {refused.decimals} decimals"
}

// Why a problem that goes against this direction is refused.
pub fn air_on_wrong_side(problem: Problem, direction: Direction) -> Text {
  air = "the air, {problem.air} °C,"
  fruit = "the fruit, {problem.start} °C"
  match direction {
    :cooling => "{air} is warmer than {fruit}: --start and --air may be swapped. To warm the "
      + "fruit, add --warming"
    :warming => "{air} is colder than {fruit}, so it can't warm it. To cool the fruit, leave out "
      + "--warming"
  }
}

pub fn no_estimate(problem: Problem, tolerance: F64, reason: NoEstimate) -> Text {
  match reason {
    :unreachable(rejection) => unreachable(problem, rejection)
    :tolerance_too_fine(best_error) => "can't meet a tolerance of {tolerance} °C: more terms no "
      + "longer help, and rounding keeps the error bound at {best_error} °C"
    :out_of_range => "can't bound the error: these numbers are too large, too small or too close "
      + "together to compute with"
  }
}

fn unreachable(problem: Problem, rejection: Rejection) -> Text {
  target = "the target, {problem.target} °C,"
  range = "{target} is outside the range from {problem.start} °C to {problem.air} °C"
  match rejection {
    :nothing_changes => "the fruit starts at the air temperature, {problem.air} °C, so it neither "
      + "cools nor warms"
    :target_is_air =>
      "{target} is the air temperature, which the center approaches but never reaches"
    :beyond_air => "{range}: the center never passes the air temperature"
    :behind_start => "{range}: the center only moves toward the air temperature"
  }
}
