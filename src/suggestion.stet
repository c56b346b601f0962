// Finds air to suggest when the surface would pass its limit. Air *works* if the same command with
// it, less any chart, gets an answer.
import ./cooling
import ./limit { Limit }
import ./mildness { Tenths, max_tenths }
import ./problem { Celsius, Minutes, Positive, Problem }
import ./timer { Timer }

// What the operator asked for, less any chart. The problem has the air that was refused.
pub data Request { problem: Problem, tolerance: Positive, limit: Limit, timer_step: Minutes? }

// Air in whole tenths of a degree that works, if any is found.
pub fn Request.suggested_air(self) -> F64? {
  claim terminates
  claim if result is some(air) { @works_in(air) and @keeps_limit_in(air) }
  claim if @timer_step is none and result is some(air) { @fails_a_tenth_harsher(air) }
  claim if @timer_step is not none { @is_nearest(result) }

  if @timer_step is not none and @scan_outward() is some(air) { return air }
  @bisect()
}

pub fn Request.works_in(self, air: F64) -> Bool {
  claim if result { @keeps_limit_in(air) }

  changed = Problem { ..@problem, air: Celsius.of(air) else return false }
  if changed.goes_against(@limit.direction) { return false }
  estimate = cooling.estimate(changed, @tolerance) catch _ { return false }
  _ = @limit.check(changed, @tolerance, estimate.seconds) catch _ { return false }
  if @timer_step is some(step) {
    setting = Timer.new(changed, @tolerance, estimate.seconds, step) catch _ { return false }
    @limit.check_setting(changed, @tolerance, setting.minutes) catch _ { return false }
  }

  true
}

const farthest_twentieths = 2000  // The nearest air is promised within 100 °C.

// A timer's setting jumps by whole steps, so the airs that work come in bands, and rounding can
// break those up at a fine tolerance. So this tries every tenth, from the nearest outward.
fn Request.scan_outward(self) -> F64? {
  claim terminates
  claim if result is some(air) { @works_in(air) }
  claim @is_nearest(result)

  given = try mildness.in_twentieths(@problem.air, @limit.direction)
  for distance in 0..farthest_twentieths + 1 {
    invariant every tried: Tenths {
      if (2 * tried - given).abs() < distance { not @works_in(@air_at(tried)) }
    }

    if (given + distance) % 2 != 0 { continue }
    harsher = @air_at((given - distance) / 2)
    if @works_in(harsher) { return harsher }
    milder = @air_at((given + distance) / 2)
    if @works_in(milder) { return milder }
  }

  none
}

// Finds air that works, where air that's a tenth harsher doesn't.
fn Request.bisect(self) -> F64? {
  claim terminates
  claim if result is some(air) { @works_in(air) and @keeps_limit_in(air) }
  claim if result is some(air) { @fails_a_tenth_harsher(air) }

  given = try mildness.in_tenths(@problem.air, @limit.direction)
  at_limit = try mildness.in_tenths(@limit.temperature, @limit.direction)
  var harsh = given, mild = at_limit + 1

  // The time can overshoot by as much as the tolerance allows, and unevenly. So once in a while,
  // air that's a little harsher than what was refused does keep the limit.
  if @works_in(@air_at(given)) {
    harsh = -max_tenths
    mild = given
  }

  while mild - harsh > 1 {
    invariant -max_tenths <= harsh and -max_tenths <= mild <= max_tenths + 1

    middle = harsh + (mild - harsh) / 2
    if @works_in(@air_at(middle)) { mild = middle } else { harsh = middle }
  }

  // The search takes its first ends on trust.
  if not @works_in(@air_at(mild)) { return none }
  if @works_in(@air_at(mild - 1)) { return none }
  @air_at(mild)
}

fn Request.air_at(self, tenths: Tenths) -> F64 { mildness.to_celsius(tenths, @limit.direction) }

// With this air, the center gets a time, by which the surface hasn't passed the limit. Nor has it
// by the timer's setting, if there is one.
pub spec fn Request.keeps_limit_in(self, air: F64) -> Bool {
  valid = Celsius.of(air) else return false
  changed = Problem { ..@problem, air: valid }
  not changed.goes_against(@limit.direction)
    and cooling.estimate(changed, @tolerance) returns found
    and @limit.is_kept_at(changed, found.seconds)
    and if @timer_step is some(step) and timer.setting_for(found.seconds, step) is some(setting) {
      @limit.is_kept_at(changed, timer.stop_time(setting))
    }
}

spec fn Request.fails_a_tenth_harsher(self, air: F64) -> Bool {
  any tenths in -max_tenths..=max_tenths + 1 {
    identical(air, @air_at(tenths)) and not @works_in(@air_at(tenths - 1))
  }
}

// If any air within 100 °C of the problem's works, the air that's chosen is preferred to it.
pub spec fn Request.is_nearest(self, chosen: F64?) -> Bool {
  given = mildness.in_twentieths(@problem.air, @limit.direction) else return true
  every other: Tenths {
    if (2 * other - given).abs() <= 100 * 20 and @works_in(@air_at(other)) {
      chosen is some(air) and any tenths: Tenths {
        identical(air, @air_at(tenths)) and is_preferred(tenths, other, given)
      }
    }
  }
}

// Whether `a` is as near to the given air as `b` is, with a tie going to the harsher. Halfway
// between them is a + b twentieths.
spec fn is_preferred(a: Int, b: Int, given_twentieths: Int) -> Bool {
  a == b or if a < b { given_twentieths <= a + b } else { given_twentieths > a + b }
}
