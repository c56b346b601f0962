import ./interval { next_up }

expect duration(0.0) == "0 s"
expect duration(60.0) == "60 s"
expect duration(60.5) == "60.5 s (about 2 min)"
expect duration(3599.0) == "3599 s (about 1 h 0 min)"
expect duration(7260.1) == "7260.1 s (about 2 h 2 min)"
expect duration(1e30) == "1e+30 s"
expect duration(60e9) == "60000000000 s (about 16666666 h 40 min)"
expect duration(next_up(60e9)) == "60000000000.00001 s"

type Minutes = Int where 2 <= it <= 1_000_000_000

// Reads the hours and minutes back from the words.
fn minutes_shown(seconds: F64) -> Int? {
  (_, some(about)) = duration(seconds).cut_text("(about ") else return none
  match about.words().list() {
    [minutes, "min)"] => minutes.to_int()
    [hours, "h", minutes, "min)"] => (try hours.to_int()) * 60 + (try minutes.to_int())
    else => none
  }
}

test "a minute is shown from just after the one before it, up to its own end" (minutes: Minutes) {
  end = F64(minutes * 60)
  for seconds in [next_up(end - 60.0), end - 30.0, end] { expect minutes_shown(seconds) == minutes }
}
