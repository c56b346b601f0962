import ./interval { next_up }
import ./precise { Fraction }

expect duration(0.0) == "0 s"
expect duration(60.0) == "60 s"
expect duration(60.5) == "60.5 s (1 min 0.5 s)"
expect duration(3599.0) == "3599 s (59 min 59 s)"
expect duration(3600.0) == "3600 s (1 h 0 min 0 s)"
expect duration(7260.1) == "7260.1 s (2 h 1 min 0.1 s)"
expect duration(1e30) == "1e+30 s"
expect duration(60e9) == "60000000000 s (16666666 h 40 min 0 s)"
expect duration(next_up(60e9)) == "60000000000.00001 s"

expect setting(0) == "0 min"
expect setting(59) == "59 min"
expect setting(60) == "1 h 0 min"
expect setting(1650) == "27 h 30 min"
expect setting(59_999) == "999 h 59 min"

type Minutes = Int where 2 <= it <= 1_000_000_000

// The exact seconds in words such as "1 h 2 min 3.5 s".
fn read_time(text: Str) -> Fraction? {
  var total = precise.whole(0)
  for pair in text.words().list().chunks(2) {
    [number, unit] = pair else return none
    (whole, after_point) = number.cut('.')
    decimals = after_point else ""
    unit_seconds = match unit {
      "h" => 3600
      "min" => 60
      "s" => 1
      else => return none
    }

    amount = precise.decimal(try "{whole}{decimals}".to_int(), -decimals.size)
    total = total.plus(amount.times(precise.whole(unit_seconds)))
  }

  total
}

// The bounds are for one time, so they say nothing of any other that the operator is shown.
fn expect_one_time(seconds: F64) {
  (digits, exponent) = seconds.decimal_digits() else panic("the time is finite")
  bounded = precise.decimal(digits, exponent)
  for text in duration(seconds).trim_suffix(")").split_text(" (") {
    shown = read_time(text) else panic("it should read as a time")
    expect shown.is_at_most(bounded) and bounded.is_at_most(shown)
  }
}

test "each way that a time is shown is exactly that time" (
  minutes: Minutes,
  part: u32,
  count: figures.Count,
) {
  start = F64(minutes * 60 - 60)
  end = start + 60.0
  inside = figures.above(start + 60.0 * F64(part) / 4294967296.0, count)
  for seconds in [next_up(start), inside, end.nextafter(0.0), end] { expect_one_time(seconds) }
}
