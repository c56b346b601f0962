// Holds the fruit's surface to the operator's limit, and finds air that keeps it.
import ./cooling
import ./interval { Interval, around }
import ./problem { Celsius, Direction, Minutes, Positive, Problem }
import ./reading { Reading }
import ./sphere
import ./thermometer { Inexact, Thermometer }
import ./timer { SettingMinutes, Timer }

// The coldest that the surface may get when it's cooled, or the warmest when it's warmed.
pub data Limit { temperature: Celsius, direction: Direction }

// The surface leads the center, so it's sure to pass a limit that isn't beyond the target.
pub data LimitOnWrongSide { limit: Limit }

// It has a setting if the limit is kept until the center is ready, but not until the timer stops.
pub data LimitPassed { limit: Limit, surface: Reading, setting: SettingMinutes? = none }

// The surface's temperature at that time, if it keeps the limit. The surface only moves toward the
// air temperature, so it has then kept the limit at every earlier time too.
pub fn Limit.check(self, problem: Problem, tolerance: Positive, seconds: F64) -> Reading {
  claim terminates
  claim if succeeds {
    sphere.surface_keeps(problem, seconds, @temperature, @direction == :warming)
  }

  // The temperature is the surface's, in an answer or in a reason.
  claim if succeeds {
    sphere.is_shown_by(problem, tolerance, :surface, seconds, result)
  }

  claim if fails LimitPassed(refused) {
    identical(refused.limit, self)
      and sphere.is_shown_by(problem, tolerance, :surface, seconds, refused.surface)
  }

  claim (fails LimitOnWrongSide(_)) == match @direction {
    :cooling => @temperature >= problem.target
    :warming => @temperature <= problem.target
  }

  // A limit at or beyond the air temperature is never said to be passed.
  claim if fails LimitPassed(_) {
    if @direction == :warming { @temperature < problem.air } else { @temperature > problem.air }
  }

  if not @is_beyond(problem.target) { fail LimitOnWrongSide { limit: self } }
  var thermometer = Thermometer.new(problem, tolerance)
  surface = thermometer.measure(:surface, seconds)
  match @verdict(problem.air, surface.range, reading.unit(thermometer.decimals)) {
    :kept => surface.reading
    :passed => fail LimitPassed { limit: self, surface: surface.reading }
    :unclear => fail Inexact { decimals: thermometer.decimals }
  }
}

// The timer runs on after the center is ready, and the surface has to keep the limit until it
// stops.
pub fn Limit.check_setting(self, problem: Problem, tolerance: Positive, setting: SettingMinutes) {
  claim terminates
  claim if succeeds {
    sphere.surface_keeps(problem, F64(60 * setting), @temperature, @direction == :warming)
  }

  claim if fails LimitPassed(refused) {
    identical(refused.limit, self)
      and refused.setting == setting
      and sphere.is_shown_by(problem, tolerance, :surface, F64(60 * setting), refused.surface)
  }

  // A limit at or beyond the air temperature is never said to be passed.
  claim if fails LimitPassed(_) {
    if @direction == :warming { @temperature < problem.air } else { @temperature > problem.air }
  }

  seconds = F64(60 * setting)
  var thermometer = Thermometer.new(problem, tolerance)
  range = thermometer.range_at(:surface, seconds)
  match @verdict(problem.air, range, reading.unit(thermometer.decimals)) {
    :kept => {}
    :passed => fail LimitPassed {
      limit: self,
      surface: thermometer.measure(:surface, seconds).reading,
      setting,
    }
    :unclear => fail Inexact { decimals: thermometer.decimals }
  }
}

// Whether the limit is the colder of the two when the fruit is cooled, or the warmer when it's
// warmed.
fn Limit.is_beyond(self, other: F64) -> Bool {
  match @direction {
    :cooling => @temperature < other
    :warming => @temperature > other
  }
}

type Verdict = kept | passed | unclear

// A surface that may have passed the limit counts as passing it, unless it may also be more than a
// hundredth of a unit short of it.
fn Limit.verdict(self, air: F64, surface: Interval, unit: F64) -> Verdict {
  // The surface never reaches the air temperature, though its range can.
  if @temperature == air or @is_beyond(air) { return :kept }
  if @is_beyond(surface.low) and @is_beyond(surface.high) { return :kept }
  above = surface.minus(around(@temperature))
  most_to_spare = match @direction {
    :cooling => above.high
    :warming => -above.low
  }

  if most_to_spare < unit / 100.0 { :passed } else { :unclear }
}

// A float this many tenths from zero can't hold two decimals, so no such air gets a time.
const max_tenths = 100_000_000_000_000_000

// The search may step just past either end.
type Tenths = Int where -max_tenths - 1 <= it <= max_tenths + 1

// Whether `a` is as near to the given air as `b` is, with a tie going to the harsher. Halfway
// between them is a + b twentieths.
spec fn is_preferred(a: Int, b: Int, given_twentieths: Int) -> Bool {
  a == b or if a < b { given_twentieths <= a + b } else { given_twentieths > a + b }
}

// If any air within 100 °C of the problem's gets a time, the air that's chosen is preferred to it.
pub spec fn Limit.is_nearest(
  self,
  chosen: F64?,
  problem: Problem,
  tolerance: Positive,
  step: Minutes,
) -> Bool {
  given = @twentieths(problem.air) else return true
  every other: Tenths {
    if (2 * other - given).abs() <= 100 * 20
        and @gives_time(problem, tolerance, step, @air(other)) {
      chosen is some(air) and any tenths: Tenths {
        identical(air, @air(tenths)) and is_preferred(tenths, other, given)
      }
    }
  }
}

// Air in whole tenths of a degree that gets a time. The step is the timer's, if there is one.
pub fn Limit.suggested_air(self, problem: Problem, tolerance: Positive, step: Minutes?) -> F64? {
  claim terminates
  claim if result is some(air) { @is_kept_in(air, problem, tolerance, step) }
  claim if result is some(air) { @gives_time(problem, tolerance, step, air) }
  claim if step is none and result is some(air) {
    any tenths in -max_tenths..=max_tenths + 1 {
      identical(air, @air(tenths)) and not @gives_time(problem, tolerance, step, @air(tenths - 1))
    }
  }

  claim if step is some(minutes) { @is_nearest(result, problem, tolerance, minutes) }

  if step is some(minutes) and @nearest_air(problem, tolerance, minutes) is some(air) { return air }
  @search_for_air(problem, tolerance, step)
}

const farthest_twentieths = 2000  // The nearest air is promised within 100 °C.

// The setting jumps by whole steps, so the airs that get a time come in bands, and rounding can
// break those up at a fine tolerance. So this tries every tenth, from the nearest outward.
fn Limit.nearest_air(self, problem: Problem, tolerance: Positive, step: Minutes) -> F64? {
  claim terminates
  claim if result is some(air) { @gives_time(problem, tolerance, step, air) }
  claim @is_nearest(result, problem, tolerance, step)

  given = try @twentieths(problem.air)
  for distance in 0..farthest_twentieths + 1 {
    invariant every tried: Tenths {
      if (2 * tried - given).abs() < distance {
        not @gives_time(problem, tolerance, step, @air(tried))
      }
    }

    if (given + distance) % 2 != 0 { continue }
    harsher = @air((given - distance) / 2)
    if @gives_time(problem, tolerance, step, harsher) { return harsher }
    milder = @air((given + distance) / 2)
    if @gives_time(problem, tolerance, step, milder) { return milder }
  }

  none
}

// Bisects for air that gets a time, where air that's a tenth harsher doesn't.
fn Limit.search_for_air(self, problem: Problem, tolerance: Positive, step: Minutes?) -> F64? {
  claim terminates
  claim if result is some(air) { @is_kept_in(air, problem, tolerance, step) }
  claim if result is some(air) { @gives_time(problem, tolerance, step, air) }
  claim if result is some(air) {
    any tenths in -max_tenths..=max_tenths + 1 {
      identical(air, @air(tenths)) and not @gives_time(problem, tolerance, step, @air(tenths - 1))
    }
  }

  given = try @tenths(problem.air)
  var harsh = given, mild = (try @tenths(@temperature)) + 1

  // The time can overshoot by as much as the tolerance allows, and unevenly. So once in a while,
  // air that's a little harsher than what was refused does keep the limit.
  if @gives_time(problem, tolerance, step, @air(given)) {
    harsh = -max_tenths
    mild = given
  }

  while mild - harsh > 1 {
    invariant -max_tenths <= harsh and -max_tenths <= mild <= max_tenths + 1

    middle = harsh + (mild - harsh) / 2
    if @gives_time(problem, tolerance, step, @air(middle)) { mild = middle } else { harsh = middle }
  }

  // The search takes its first ends on trust.
  if not @gives_time(problem, tolerance, step, @air(mild)) { return none }
  if @gives_time(problem, tolerance, step, @air(mild - 1)) { return none }
  @air(mild)
}

// Whole tenths of a degree, counted so that more is milder, and rounded toward the harsher.
fn Limit.tenths(self, temperature: F64) -> Int? {
  signed = if @direction == :cooling { temperature } else { -temperature }
  (signed * 10.0).floor().to_int(-max_tenths, max_tenths)
}

// Whole twentieths, counted the same way, but rounded toward the milder. The product can be off by
// a float, so the rounding is settled by the float that the nearest twentieth is read as.
fn Limit.twentieths(self, temperature: F64) -> Int? {
  signed = if @direction == :cooling { temperature } else { -temperature }
  nearest = try (signed * 20.0).round().to_int(-max_tenths, max_tenths)
  if F64.from_decimal(5 * nearest, -2) < signed { nearest + 1 } else { nearest }
}

// The float that whole tenths are read as when they're typed.
fn Limit.air(self, tenths: Tenths) -> F64 {
  F64.from_decimal(if @direction == :cooling { tenths } else { -tenths }, -1)
}

// With this air, the center gets a time, by which the surface hasn't passed the limit. Nor has it
// by the timer's setting, if there is one.
pub spec fn Limit.is_kept_in(
  self,
  air: F64,
  problem: Problem,
  tolerance: Positive,
  step: Minutes?,
) -> Bool {
  Celsius.of(air) is some(valid)
    and not Problem { ..problem, air: valid }.goes_against(@direction)
    and cooling.estimate(Problem { ..problem, air: valid }, tolerance) returns found
    and sphere.surface_keeps(
      Problem { ..problem, air: valid },
      found.seconds,
      @temperature,
      @direction == :warming,
    )
    and if step is some(minutes) and timer.setting_for(found.seconds, minutes) is some(setting) {
      sphere.surface_keeps(
        Problem { ..problem, air: valid },
        F64(60 * setting),
        @temperature,
        @direction == :warming,
      )
    }
}

// Whether the command would give a time with this air, and no chart.
pub fn Limit.gives_time(
  self,
  problem: Problem,
  tolerance: Positive,
  step: Minutes?,
  air: F64,
) -> Bool {
  claim if result { @is_kept_in(air, problem, tolerance, step) }

  changed = Problem { ..problem, air: Celsius.of(air) else return false }
  if changed.goes_against(@direction) { return false }
  estimate = cooling.estimate(changed, tolerance) catch _ { return false }
  _ = @check(changed, tolerance, estimate.seconds) catch _ { return false }
  if step is some(minutes) {
    setting = Timer.new(changed, tolerance, estimate.seconds, minutes) catch _ { return false }
    @check_setting(changed, tolerance, setting.minutes) catch _ { return false }
  }

  true
}
