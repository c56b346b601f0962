// The words of a refusal: why the operator gets no answer.
import ./chart { ChartTooLong, max_rows }
import ./command { AirOnWrongSide }
import ./limit { LimitOnWrongSide, LimitPassed }
import ./problem { Problem, Rejection }
import ./report
import ./thermometer { Inexact }
import ./timer { SettingTooLong, too_many_hours }

pub fn air_on_wrong_side(problem: Problem, refused: AirOnWrongSide) -> Text {
  air = "the air, {problem.air} °C,"
  fruit = "the fruit, {problem.start} °C"
  match refused.direction {
    :cooling => "{air} is warmer than {fruit}: --start and --air may be swapped. To warm the "
      + "fruit, add --warming"
    :warming => "{air} is colder than {fruit}, so it can't warm it. To cool the fruit, leave out "
      + "--warming"
  }
}

pub fn tolerance_too_fine(tolerance: F64, best_error: F64) -> Text {
  "can't meet a tolerance of {tolerance} °C: more terms no longer help, and rounding keeps the "
    + "error bound at {best_error} °C"
}

pub const out_of_range = "can't bound the error: these numbers are too large, too small or too "
  + "close together to compute with"

pub fn unreachable(problem: Problem, rejection: Rejection) -> Text {
  target = "the target, {problem.target} °C,"
  range = "{target} is outside the range from {problem.start} °C to {problem.air} °C"
  match rejection {
    :nothing_changes => "the fruit starts at the air temperature, {problem.air} °C, so it neither "
      + "cools nor warms"
    :target_is_air =>
      "{target} is the air temperature, which the center approaches but never reaches"
    :beyond_air => "{range}: the center never passes the air temperature"
    :behind_start => "{range}: the center only moves toward the air temperature"
  }
}

pub fn limit_on_wrong_side(problem: Problem, refused: LimitOnWrongSide) -> Text {
  side = if refused.limit.direction == :cooling { "colder" } else { "warmer" }
  "--surface-limit, {refused.limit.temperature} °C, has to be {side} than the target, "
    + "{problem.target} °C, since the surface gets there before the center"
}

pub fn limit_passed(refused: LimitPassed, suggested_air: F64?) -> Text {
  advice = if suggested_air is some(air) {
    "To keep it, use --air {air.to_fixed(1)}"
  } else {
    "No air in whole tenths of a degree was found that keeps it"
  }

  when = if refused.setting is some(minutes) {
    "at the --timer setting, {report.setting(minutes)}"
  } else {
    "when the center is ready"
  }

  "can't keep the surface limit of {refused.limit.temperature} °C: the surface would be at "
    + "{refused.surface} °C {when}. {advice}"
}

pub fn chart_too_long(refused: ChartTooLong) -> Text {
  "--chart {refused.step} would have more than {max_rows.with_commas()} rows: give it more minutes"
}

pub fn setting_too_long(refused: SettingTooLong) -> Text {
  "--timer {refused.step} would need a setting of {too_many_hours.with_commas()} hours or more"
}

pub fn inexact(refused: Inexact) -> Text {
  "can't work out the fruit's temperatures closely enough to show {refused.decimals} decimals"
}
