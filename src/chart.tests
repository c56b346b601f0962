import ./interval { next_up }
import ./problem { melon }

expect multiples_before(0.0, 1) == 0
expect multiples_before(5e-324, 1) == 1
expect multiples_before(60.0, Int.max_value()) == 1
expect multiples_before(1e308, Int.max_value()) is none

test "a multiple that's the time itself is left to the end row" (step: u16) {
  minutes: Minutes = Int(step) + 1
  for count in [1, 2, 998] {
    seconds = F64(60 * minutes * count)
    expect multiples_before(seconds.nextafter(0.0), minutes) == count
    expect multiples_before(seconds, minutes) == count
    expect multiples_before(next_up(seconds), minutes) == count + 1
  }
}

test "a multiple that no float can tell from the time is still put on its side" {
  expect multiples_before(6e19, 999_999_999_999_999_999) == 2
  expect multiples_before(6e19, 1_000_000_000_000_000_000) == 1
}

test "there may be 1,000 rows, counting the end, and no more" {
  expect Chart.new(melon, 0.01, 999.0 * 60.0, 1).rows.size == 999
  expect Chart.new(melon, 0.01, next_up(999.0 * 60.0), 1) fails ChartTooLong { step: 1 }
}

test "the fruit only cools, and from the outside in" {
  problem = Problem { ..melon, transfer_coefficient: each(0.1, 25.0, 1e9) }
  chart = Chart.new(problem, 1e-6, 3600.0, 1)
  var earlier = chart.rows[0]
  for row in chart.rows + [chart.end] {
    expect 2_000_000 <= row.surface.units <= row.average.units <= row.center.units <= 30_000_000
    expect row.center.units <= earlier.center.units
    expect row.average.units <= earlier.average.units
    expect row.surface.units <= earlier.surface.units
    earlier = row
  }
}
