import ./interval { between }
import ./problem { melon }

// For a limit of 1 °C in air at -5 °C, which has to agree with its mirror image.
fn verdict(low: F64, high: F64, air: F64 = -5.0) -> Verdict {
  cooled = Limit { temperature: 1.0, direction: :cooling }.verdict(air, between(low, high), 0.01)
  mirror = Limit { temperature: -1.0, direction: :warming }
  expect mirror.verdict(-air, between(-high, -low), 0.01) == cooled
  cooled
}

test "the limit is judged on the unrounded temperature" {
  expect verdict(1.0000001, 1.0000002) == :kept
  expect verdict(0.9999998, 0.9999999) == :passed
}

test "a surface that may have passed is refused, if it's within a hundredth of a unit" {
  expect verdict(0.99999, 1.000099) == :passed
  expect verdict(1.0, 1.000099) == :passed  // The limit as it was typed may be just above 1.
  expect verdict(0.99999, 1.000101) == :unclear
}

test "a limit at or beyond the air temperature is kept, however near the surface comes" {
  expect verdict(0.99999, 1.00001, air: each(1.0, 1.000001)) == :kept
  expect verdict(0.99999, 1.00001, air: 0.999999) == :passed

  held_at_air = Problem { ..melon, transfer_coefficient: 1e300 }
  limit = Limit { temperature: 2.0, direction: :cooling }
  expect "{limit.check(held_at_air, 0.01, 3600.0)}" == "2.00"
}

test "a surface that keeps the limit at the setting needn't be close enough to show" {
  limit = Limit { temperature: each(2.0, 3.0), direction: :cooling }
  expect limit.check(melon, 1e-15, 18_900.0) fails Inexact { decimals: 15 }
  limit.check_setting(melon, 1e-15, 315)
}
