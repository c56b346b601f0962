// Holds the fruit's surface to the operator's limit.
import ./interval { Interval, around }
import ./problem { Celsius, Direction, Positive, Problem }
import ./reading { Reading }
import ./sphere
import ./thermometer { Inexact, Thermometer }
import ./timer { SettingMinutes }

// The coldest that the surface may get when it's cooled, or the warmest when it's warmed.
pub data Limit { temperature: Celsius, direction: Direction }

// The surface leads the center, so it's sure to pass a limit that isn't beyond the target.
pub data LimitOnWrongSide { limit: Limit }

// It has a setting if the limit is kept until the center is ready, but not until the timer stops.
pub data LimitPassed { limit: Limit, surface: Reading, setting: SettingMinutes? = none }

// The surface's temperature at that time, if it keeps the limit. The surface only moves toward the
// air temperature, so it has then kept the limit at every earlier time too.
pub fn Limit.check(self, problem: Problem, tolerance: Positive, seconds: F64) -> Reading {
  claim terminates
  claim if succeeds {
    sphere.surface_keeps(problem, seconds, @temperature, @direction == :warming)
  }

  // The temperature is the surface's, in an answer or in a reason.
  claim if succeeds {
    sphere.is_shown_by(problem, tolerance, :surface, seconds, result)
  }

  claim if fails LimitPassed(refused) {
    identical(refused.limit, self)
      and sphere.is_shown_by(problem, tolerance, :surface, seconds, refused.surface)
  }

  claim (fails LimitOnWrongSide(_)) == match @direction {
    :cooling => @temperature >= problem.target
    :warming => @temperature <= problem.target
  }

  // A limit at or beyond the air temperature is never said to be passed.
  claim if fails LimitPassed(_) {
    if @direction == :warming { @temperature < problem.air } else { @temperature > problem.air }
  }

  if not @is_beyond(problem.target) { fail LimitOnWrongSide { limit: self } }
  var thermometer = Thermometer.new(problem, tolerance)
  surface = thermometer.measure(:surface, seconds)
  match @verdict(problem.air, surface.range, reading.unit(thermometer.decimals)) {
    :kept => surface.reading
    :passed => fail LimitPassed { limit: self, surface: surface.reading }
    :unclear => fail Inexact { decimals: thermometer.decimals }
  }
}

// The timer runs on after the center is ready, and the surface has to keep the limit until it
// stops.
pub fn Limit.check_setting(self, problem: Problem, tolerance: Positive, setting: SettingMinutes) {
  claim terminates
  claim if succeeds {
    sphere.surface_keeps(problem, F64(60 * setting), @temperature, @direction == :warming)
  }

  claim if fails LimitPassed(refused) {
    identical(refused.limit, self)
      and refused.setting == setting
      and sphere.is_shown_by(problem, tolerance, :surface, F64(60 * setting), refused.surface)
  }

  // A limit at or beyond the air temperature is never said to be passed.
  claim if fails LimitPassed(_) {
    if @direction == :warming { @temperature < problem.air } else { @temperature > problem.air }
  }

  seconds = F64(60 * setting)
  var thermometer = Thermometer.new(problem, tolerance)
  range = thermometer.range_at(:surface, seconds)
  match @verdict(problem.air, range, reading.unit(thermometer.decimals)) {
    :kept => {}
    :passed => fail LimitPassed {
      limit: self,
      surface: thermometer.measure(:surface, seconds).reading,
      setting,
    }
    :unclear => fail Inexact { decimals: thermometer.decimals }
  }
}

// Whether the limit is the colder of the two when the fruit is cooled, or the warmer when it's
// warmed.
fn Limit.is_beyond(self, other: F64) -> Bool {
  match @direction {
    :cooling => @temperature < other
    :warming => @temperature > other
  }
}

type Verdict = kept | passed | unclear

// A surface that may have passed the limit counts as passing it, unless it may also be more than a
// hundredth of a unit short of it.
fn Limit.verdict(self, air: F64, surface: Interval, unit: F64) -> Verdict {
  // The surface never reaches the air temperature, though its range can.
  if @temperature == air or @is_beyond(air) { return :kept }
  if @is_beyond(surface.low) and @is_beyond(surface.high) { return :kept }
  above = surface.minus(around(@temperature))
  most_to_spare = match @direction {
    :cooling => above.high
    :warming => -above.low
  }

  if most_to_spare < unit / 100.0 { :passed } else { :unclear }
}
