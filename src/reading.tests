import ./interval { between }

expect decimals_for(1e300) == 2
expect decimals_for(0.01) == 2
expect decimals_for(0.00999) == 3
expect decimals_for(0.001) == 3
expect decimals_for(5e-324) == 324

test "a tolerance that's a power of ten has its own decimal, and the float below takes one more" {
  decimals = each(2..323)
  tolerance = "1e-{decimals}".to_float() else panic("it's a number")
  expect decimals_for(tolerance) == decimals
  expect decimals_for(tolerance.nextafter(0.0)) == decimals + 1
}

fn shown(low: F64, high: F64, decimals: Decimals = 2) -> Text? {
  Reading.of(between(low, high), decimals).map(reading => "{reading}")
}

expect shown(30.0, 30.0) == "30.00"
expect shown(-1.3749, -1.3651) == "-1.37"
expect shown(-0.006, -0.006) == "-0.01"
expect shown(46.0456, 46.0457, 3) == "46.046"
expect shown(1e-110, 1e-110, 111) == "0.{"0".repeat(109)}10"

test "zero has no minus sign" {
  temperature = each(-0.004, -0.0, 0.0, 0.004)
  expect shown(temperature, temperature) == "0.00"
}

test "a range may reach a hundredth of a unit past halfway, and no further" {
  expect shown(1.0, 1.00509) == "1.00"
  expect shown(1.00491, 1.01) == "1.01"
  expect shown(1.00495, 1.00505) is some("1.00" | "1.01")
  expect shown(1.0, 1.00511) is none
  expect shown(1.00489, 1.00511) is none
}

test "there's no reading for more figures than a float holds" {
  expect shown(0.1, 0.1, 20) is none
  expect shown(1e300, 1e300) is none
  expect shown(0.0, F64.infinity()) is none
  expect shown(-F64.infinity(), F64.infinity()) is none
}

type FewDecimals = Int where 2 <= it <= 8

test "the text is within 0.51 of a unit of the exact temperature" (
  digits: i32,
  decimals: FewDecimals,
) {
  temperature = F64.from_decimal(digits, -decimals - 3)
  text = shown(temperature, temperature, decimals) else panic("it's known closely enough")
  (whole, some(after_point)) = text.cut('.') else panic("it has decimals")
  units = "{whole}{after_point}".to_int() else panic("these are digits")
  expect after_point.size == decimals
  expect (units * 1000 - digits).abs() <= 510
}
