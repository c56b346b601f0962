// Holds the fruit's surface to the operator's limit.
import ./interval { Interval, around }
import ./problem { Celsius, Direction, Positive, Problem }
import ./reading { Reading }
import ./thermometer { Inexact, Thermometer }

// The coldest that the surface may get when it's cooled, or the warmest when it's warmed.
pub data Limit { temperature: Celsius, direction: Direction }

// The surface leads the center, so it's sure to pass a limit that isn't beyond the target.
pub data WrongSide { limit: Limit }

pub data Passed { limit: Limit, surface: Reading }

// The surface's temperature at that time, if it keeps the limit. The surface only moves toward the
// air temperature, so it has then kept the limit at every earlier time too.
pub fn Limit.check(self, problem: Problem, tolerance: Positive, seconds: F64) -> Reading {
  if not @is_beyond(problem.target) { fail WrongSide { limit: self } }
  var thermometer = Thermometer.new(problem, tolerance)
  surface = thermometer.measure(:surface, seconds)
  match @verdict(problem.air, surface.range, reading.unit(thermometer.decimals)) {
    :kept => surface.reading
    :passed => fail Passed { limit: self, surface: surface.reading }
    :unclear => fail Inexact { decimals: thermometer.decimals }
  }
}

// Whether the limit is the colder of the two when the fruit is cooled, or the warmer when it's
// warmed.
fn Limit.is_beyond(self, other: F64) -> Bool {
  match @direction {
    :cooling => @temperature < other
    :warming => @temperature > other
  }
}

type Verdict = kept | passed | unclear

// A surface that may have passed the limit counts as passing it, unless it may also be more than a
// hundredth of a unit short of it.
fn Limit.verdict(self, air: F64, surface: Interval, unit: F64) -> Verdict {
  // The surface never reaches the air temperature, though its range can.
  if @temperature == air or @is_beyond(air) { return :kept }
  if @is_beyond(surface.low) and @is_beyond(surface.high) { return :kept }
  above = surface.minus(around(@temperature))
  most_to_spare = match @direction {
    :cooling => above.high
    :warming => -above.low
  }

  if most_to_spare < unit / 100.0 { :passed } else { :unclear }
}
