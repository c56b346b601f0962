// The temperature at any place in the fruit, at any time.
import ./curve { Curve }
import ./interval { Interval, around }
import ./problem { Positive, Problem }
import ./reading { Decimals, Reading }
import ./series { Place }
import ./sphere

// A temperature can't be worked out closely enough for its decimals.
pub data Inexact { decimals: Decimals }

// The terms left out are kept under this part of a unit of the last decimal. That's far less than
// a reading allows, so it's nearly always the nearest one.
const negligible_units = 1e-6

// It keeps the terms that it has found, since they're slow to find and the same for every time.
pub type Thermometer {
  pub readonly problem: Problem,
  pub readonly decimals: Decimals,
  curve: Curve,
}
  claim @curve.is_for(@problem)

pub fn Thermometer.new(problem: Problem, tolerance: Positive) -> Thermometer {
  claim if succeeds {
    identical(result.problem, problem) and result.decimals == reading.decimals_for(tolerance)
  }

  decimals = reading.decimals_for(tolerance)
  curve = Curve.of(problem) else fail Inexact { decimals }
  Thermometer { problem, decimals, curve }
}

// The range contains the true temperature, and the reading is that range, rounded.
pub data Measurement { range: Interval, reading: Reading }

pub fn Thermometer.measure(edit self, place: Place, seconds: F64) -> Measurement {
  claim identical(@problem, old @problem) and @decimals == old @decimals
  claim if succeeds {
    result.reading.decimals == @decimals and result.reading.rounds(result.range)
  }

  claim if succeeds {
    any count: Size {
      count % 2 == 1
        and identical(result.range, sphere.temperature(@problem, place, seconds, count))
    }
  }

  range = @range_at(place, seconds)
  rounded = Reading.of(range, @decimals) else fail Inexact { decimals: @decimals }
  Measurement { range, reading: rounded }
}

// For a temperature that isn't shown, and so needn't be close enough to round.
pub fn Thermometer.range_at(edit self, place: Place, seconds: F64) -> Interval {
  claim identical(@problem, old @problem) and @decimals == old @decimals
  claim identical(result, sphere.temperature(@problem, place, seconds, @curve.term_count()))
  claim @curve.term_count() % 2 == 1

  // The series converges too slowly at time 0 to be used, and isn't needed.
  if seconds == 0.0 { return around(@problem.start) }
  @curve.refine(seconds, reading.unit(@decimals) * negligible_units)
  gap = @curve.whole_gap_at(place, seconds)
  air = around(@problem.air)
  if @problem.air < @problem.start { air.plus(gap) } else { air.minus(gap) }
}
