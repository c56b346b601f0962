// Counts a temperature in whole parts of a degree, so that more is milder: warmer when the fruit is
// cooled, and colder when it's warmed. The search for air is then the same in both directions.
import ./problem { Direction }

// A float this many tenths from zero can't hold two decimals, so no such air works.
pub const max_tenths = 100_000_000_000_000_000

// The search may step just past either end.
pub type Tenths = Int where -max_tenths - 1 <= it <= max_tenths + 1

table sign(direction: Direction) -> Int {
  :cooling => 1
  :warming => -1
}

// Rounded toward the harsher.
pub fn in_tenths(temperature: F64, direction: Direction) -> Int? {
  signed = F64(sign(direction)) * temperature
  (signed * 10.0).floor().to_int(-max_tenths, max_tenths)
}

// Rounded toward the milder. The product can be off by a float, so the rounding is settled by the
// float that the nearest twentieth is read as.
pub fn in_twentieths(temperature: F64, direction: Direction) -> Int? {
  signed = F64(sign(direction)) * temperature
  nearest = try (signed * 20.0).round().to_int(-max_tenths, max_tenths)
  if F64.from_decimal(5 * nearest, -2) < signed { nearest + 1 } else { nearest }
}

// The float that the temperature is read as when it's typed.
pub fn to_celsius(tenths: Tenths, direction: Direction) -> F64 {
  F64.from_decimal(sign(direction) * tenths, -1)
}
