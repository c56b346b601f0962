// Rounds a temperature to a fixed count of decimals, if it's known closely enough for that.
part proofs/reading

import ./interval { Interval, around, exactly }
import ./problem { Positive }

const max_decimals = 324  // A unit of this decimal is below any tolerance.

pub type Decimals = Int where 2 <= it <= max_decimals

// Two, or the fewest more that make a unit of the last no larger than the tolerance.
pub fn decimals_for(tolerance: Positive) -> Decimals {
  claim result == max_decimals or unit(result) <= tolerance
  claim every fewer in 2..result { not (unit(fewer) <= tolerance) }

  for decimals in 2..max_decimals {
    if unit(decimals) <= tolerance { return decimals }
  }

  max_decimals
}

// One unit of the last decimal, in °C.
pub fn unit(decimals: Decimals) -> F64 { F64.from_decimal(1, -decimals) }

// A temperature as it's shown, in whole units of its last decimal.
pub data Reading { units: Int, decimals: Decimals }

pub spec fn Reading.rounds(self, range: Interval) -> Bool {
  every x: F64 {
    if range.has(x) { (x / unit(@decimals) - F64(@units)).abs() <= 0.51 }
  }
}

// The reading that's nearest to every temperature in the range, give or take a hundredth of a unit.
pub fn Reading.of(range: Interval, decimals: Decimals) -> Reading? {
  claim if result is some(found) { found.decimals == decimals and found.rounds(range) }

  in_units = range.over(around(unit(decimals)))
  units = try ((in_units.low + in_units.high) / 2.0).round().to_int()
  if not (in_units.minus(exactly(F64(units))).magnitude() <= 0.51) { return none }
  proof small_offset_rounds(Reading { units, decimals }, range)
  Reading { units, decimals }
}

Reading is Shown {
  fn text(self) -> Text {
    digits = "{@units}".trim_prefix("-").pad_start(@decimals + 1, '0')
    point = digits.size - @decimals
    "{if @units < 0 { "-" } else { "" }}{digits[..point]}.{digits[point..]}"
  }
}
