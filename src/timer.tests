import ./chart { Chart }
import ./interval { next_up }
import ./problem { melon }

expect setting_for(18419.2, 15) == 315
expect setting_for(5e-324, 15) == 15
expect setting_for(0.0, each(1, 60_000, Int.max_value())) == 0

test "a time that's a multiple stays as it is, and any later one takes another step" (step: u8) {
  minutes: Minutes = Int(step) + 1
  for count in [1, 2, 200] {
    seconds = F64(60 * minutes * count)
    expect setting_for(seconds.nextafter(0.0), minutes) == minutes * count
    expect setting_for(seconds, minutes) == minutes * count
    expect setting_for(next_up(seconds), minutes) == minutes * (count + 1)
  }
}

test "a setting has to be under 1,000 hours" {
  expect setting_for(59_999.0 * 60.0, 1) == 59_999
  expect setting_for(1.0, 59_999) == 59_999
  expect setting_for(each(next_up(59_999.0 * 60.0), 3.6e6, 1e19, 1e308), 1) is none
  expect setting_for(each(1.0, 3.6e6), each(60_000, Int.max_value())) is none
  expect Timer.new(melon, 0.01, 1.0, 60_000) fails SettingTooLong { step: 60_000 }
}

test "the center is the one that a chart has for the setting" {
  tolerance = each(100.0, 0.01, 1e-8)
  expect Timer.new(melon, tolerance, 18419.2, 15)
    == Timer { minutes: 315, center: Chart.new(melon, tolerance, 20_000.0, 315).rows[1].center }
}
