// Holds the fruit's surface to the operator's limit.
import ./interval { Interval, around }
import ./problem { Celsius, Direction, Positive, Problem }
import ./reading { Reading }
import ./sphere
import ./thermometer { Inexact, Thermometer }
import ./timer { SettingMinutes }

// The coldest that the surface may get when it's cooled, or the warmest when it's warmed.
pub data Limit { temperature: Celsius, direction: Direction }

// The surface leads the center, so it's sure to pass a limit that isn't beyond the target.
pub data LimitOnWrongSide { limit: Limit }

// It has a setting if the limit is kept until the center is ready, but not until the timer stops.
pub data LimitPassed { limit: Limit, surface: Reading, setting: SettingMinutes? = none }

// The surface only moves toward the air temperature, so a limit that's kept at this time has been
// kept at every earlier time too.
pub spec fn Limit.is_kept_at(self, problem: Problem, seconds: F64) -> Bool {
  sphere.surface_keeps(problem, seconds, @temperature, @direction == :warming)
}

// The refusal gives this limit, and the surface's temperature at this time. A limit at or beyond
// the air temperature is never said to be passed.
spec fn LimitPassed.is_for(
  self,
  limit: Limit,
  problem: Problem,
  tolerance: Positive,
  seconds: F64,
) -> Bool {
  identical(@limit, limit)
    and sphere.is_shown_by(problem, tolerance, :surface, seconds, @surface)
    and match limit.direction {
      :cooling => limit.temperature > problem.air
      :warming => limit.temperature < problem.air
    }
}

// The surface's temperature when the center is ready, if it keeps the limit. The answer shows that
// temperature, so it has to be close enough to round even when the limit is kept.
pub fn Limit.check(self, problem: Problem, tolerance: Positive, seconds: F64) -> Reading {
  claim terminates
  claim if succeeds { @is_kept_at(problem, seconds) }
  claim if succeeds {
    sphere.is_shown_by(problem, tolerance, :surface, seconds, result)
  }

  claim if fails LimitPassed(refused) { refused.is_for(self, problem, tolerance, seconds) }
  claim (fails LimitOnWrongSide(_)) == match @direction {
    :cooling => @temperature >= problem.target
    :warming => @temperature <= problem.target
  }

  if not @is_beyond(problem.target) { fail LimitOnWrongSide { limit: self } }
  var thermometer = Thermometer.new(problem, tolerance)
  surface = thermometer.measure(:surface, seconds)
  if @is_passed_by(surface.range, thermometer) {
    fail LimitPassed { limit: self, surface: surface.reading }
  }

  surface.reading
}

// The timer runs on after the center is ready, and the surface has to keep the limit until it
// stops. Only a refusal shows the surface's temperature then, so only a refusal has to round it.
pub fn Limit.check_setting(self, problem: Problem, tolerance: Positive, setting: SettingMinutes) {
  claim terminates
  claim if succeeds { @is_kept_at(problem, timer.stop_time(setting)) }
  claim if fails LimitPassed(refused) {
    refused.setting == setting
      and refused.is_for(self, problem, tolerance, timer.stop_time(setting))
  }

  seconds = timer.in_seconds(setting)
  var thermometer = Thermometer.new(problem, tolerance)
  range = thermometer.range_at(:surface, seconds)
  if @is_passed_by(range, thermometer) {
    surface = thermometer.measure(:surface, seconds)
    fail LimitPassed { limit: self, surface: surface.reading, setting }
  }
}

// Fails if the range that the thermometer gave is too wide to tell.
fn Limit.is_passed_by(self, surface: Interval, thermometer: Thermometer) -> Bool {
  match @verdict(thermometer.problem.air, surface, reading.unit(thermometer.decimals)) {
    :kept => false
    :passed => true
    :unclear => fail Inexact { decimals: thermometer.decimals }
  }
}

// Whether the limit is the colder of the two when the fruit is cooled, or the warmer when it's
// warmed.
fn Limit.is_beyond(self, other: F64) -> Bool {
  match @direction {
    :cooling => @temperature < other
    :warming => @temperature > other
  }
}

type Verdict = kept | passed | unclear

// A surface that may have passed the limit counts as passing it, unless it may also be more than a
// hundredth of a unit short of it.
fn Limit.verdict(self, air: F64, surface: Interval, unit: F64) -> Verdict {
  // The surface never reaches the air temperature, though its range can.
  if @temperature == air or @is_beyond(air) { return :kept }
  if @is_beyond(surface.low) and @is_beyond(surface.high) { return :kept }
  above = surface.minus(around(@temperature))
  most_to_spare = match @direction {
    :cooling => above.high
    :warming => -above.low
  }

  if most_to_spare < unit / 100.0 { :passed } else { :unclear }
}
