// What to set the cooler's timer to, and the center's temperature when it stops the cooler.
import ./problem { Minutes, Positive, Problem }
import ./reading { Reading }
import ./sphere
import ./thermometer { Thermometer }

pub const too_many_hours = 1000

pub type SettingMinutes = Int where 0 <= it < too_many_hours * 60

pub fn in_seconds(setting: SettingMinutes) -> F64 { F64(60 * setting) }

// For claims: when a setting stops the cooler, in seconds. It repeats `in_seconds` on purpose, so
// that a slip there is caught.
pub spec fn stop_time(minutes: Int) -> F64 { F64(60 * minutes) }

pub data Timer { minutes: SettingMinutes, center: Reading }

// The first multiple of the step that isn't before the time.
pub spec fn is_rounded_up(minutes: Int, seconds: F64, step: Minutes) -> Bool {
  minutes % step == 0
    and seconds <= stop_time(minutes)
    and (minutes == 0 or stop_time(minutes - step) < seconds)
}

pub data SettingTooLong { step: Minutes }

pub fn Timer.new(problem: Problem, tolerance: Positive, seconds: F64, step: Minutes) -> Timer {
  claim terminates
  claim (fails SettingTooLong(_)) == (setting_for(seconds, step) is none)
  claim if succeeds {
    is_rounded_up(result.minutes, seconds, step)
      and sphere.is_shown_by(problem, tolerance, :center, stop_time(result.minutes), result.center)
  }

  minutes = setting_for(seconds, step) else fail SettingTooLong { step }
  var thermometer = Thermometer.new(problem, tolerance)
  Timer { minutes, center: thermometer.measure(:center, in_seconds(minutes)).reading }
}

// The time, rounded up to a multiple of the step. It's none if that's too long.
pub fn setting_for(seconds: F64, step: Minutes) -> SettingMinutes? {
  claim if result is some(minutes) { is_rounded_up(minutes, seconds, step) }

  // It's only refused if every multiple under 1,000 hours is too early.
  claim if result is none and seconds >= 0.0 {
    every minutes in 0..60_000 {
      if minutes % step == 0 { stop_time(minutes) < seconds }
    }
  }

  if not (0.0 <= seconds <= F64(too_many_hours * 3600)) { return none }

  // Whole numbers this small are floats, so the time as it prints rounds up to the same one. This
  // would be `ceil`, but the prover only follows `floor`.
  below = Int(seconds.floor())
  whole_seconds = if F64(below) < seconds { below + 1 } else { below }
  SettingMinutes.of(whole_seconds.ceil_div(60).round_up(step))
}
