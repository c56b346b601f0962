import ./interval { around }

test "air is placed among the twentieths by its decimals" (whole: i32, direction: Direction) {
  milder = if direction == :warming { -1.0 } else { 1.0 }
  for twentieths in [Int(whole), Int(whole) * 99_999] {
    typed = "{5 * twentieths}e-2".to_float() else panic("it's a number")
    expect in_twentieths(milder * typed, direction) == twentieths
    expect in_twentieths(milder * around(typed).low, direction) == twentieths
    expect in_twentieths(milder * around(typed).high, direction) == twentieths + 1
  }
}
