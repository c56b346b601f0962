pub const melon = Problem {
  radius: 0.08,
  conductivity: 0.6,
  diffusivity: 1.4e-7,
  transfer_coefficient: 25.0,
  start: 30.0,
  air: 2.0,
  target: 7.0,
}

fn rejection(start: Celsius, air: Celsius, target: Celsius) -> Rejection? {
  Problem { ..melon, start, air, target }.rejection()
}

test "cooling" {
  expect rejection(start: 30.0, air: 2.0, target: each(30.0, 7.0, 2.000001)) is none
  expect rejection(start: 30.0, air: 2.0, target: 2.0) == :target_is_air
  expect rejection(start: 30.0, air: 2.0, target: 1.9) == :beyond_air
  expect rejection(start: 30.0, air: 2.0, target: 30.1) == :behind_start
}

test "warming" {
  expect rejection(start: -1.0, air: 20.0, target: each(-1.0, 0.0, 19.9)) is none
  expect rejection(start: -1.0, air: 20.0, target: 20.0) == :target_is_air
  expect rejection(start: -1.0, air: 20.0, target: 21.0) == :beyond_air
  expect rejection(start: -1.0, air: 20.0, target: -2.0) == :behind_start
}

test "fruit that starts at the air temperature" {
  expect rejection(start: 5.0, air: 5.0, target: each(4.0, 5.0, 6.0)) == :nothing_changes
}

expect rejection(start: 30.0, air: 0.0, target: -0.0) == :target_is_air

test "the least difference puts the air on one side, and none puts it on neither" {
  (start, air, is_warmer, is_colder) = each(
    (0.0, 5e-324, true, false),
    (0.0, -5e-324, false, true),
    (0.0, -0.0, false, false),
    (-0.0, 0.0, false, false),
  )
  problem = Problem { ..melon, start, air }
  expect problem.goes_against(:cooling) == is_warmer
  expect problem.goes_against(:warming) == is_colder
}
