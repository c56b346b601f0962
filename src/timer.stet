// What to set the cooler's timer to, and the center's temperature when it stops the cooler.
import ./chart { Minutes }
import ./problem { Positive, Problem }
import ./reading { Reading }
import ./thermometer { Thermometer }

pub const too_many_hours = 1000

pub type SettingMinutes = Int where 0 <= it < too_many_hours * 60

pub data Timer { minutes: SettingMinutes, center: Reading }

pub data SettingTooLong { step: Minutes }

pub fn Timer.new(problem: Problem, tolerance: Positive, seconds: F64, step: Minutes) -> Timer {
  minutes = setting_for(seconds, step) else fail SettingTooLong { step }
  var thermometer = Thermometer.new(problem, tolerance)
  Timer { minutes, center: thermometer.measure(:center, F64(60 * minutes)).reading }
}

// The time, rounded up to a multiple of the step. It's none if that's too long.
pub fn setting_for(seconds: F64, step: Minutes) -> SettingMinutes? {
  // Whole numbers this small are floats, so the time as it prints rounds up to the same one.
  whole_seconds = try seconds.ceil().to_int(0, too_many_hours * 3600)
  SettingMinutes.of(whole_seconds.ceil_div(60).round_up(step))
}
