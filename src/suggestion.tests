// Which air the command suggests when the surface would pass its limit.
import random
import server/scenarios
import ./command { Options }
import ./main { expect_refusal, mango, run_melon }

fn expect_advice(options: Str, advice: Str) {
  refused = run_melon(options)
  expect refused.exit_code == 3 and refused.stdout == ""
  expect refused.stderr.ends_with(". {advice}\n")
}

fn expect_suggestion(options: Str, air: Str) {
  expect_advice(options, "To keep it, use --air {air}")
}

fn expect_harshest_suggestion(options: Str, air: Str, harsher: Str) {
  expect_suggestion(options, air)
  expect run_melon("{options} --air {air}").exit_code == 0
  expect run_melon("{options} --air {harsher}").exit_code == 3
}

// Without a timer

test "the air that's suggested works, and a tenth harsher doesn't" with scenarios {
  (options, suggested, harsher) = each(
    ("--air -5 --surface-limit -0.8", "-4.1", "-4.2"),
    ("--air -273.15 --surface-limit -0.8", "-4.1", "-4.2"),
    ("--air -4.19 --surface-limit -0.8", "-4.1", "-4.2"),
    ("--air -5 --surface-limit 0 --transfer-coefficient 1e9", "0.0", "-0.1"),
    ("--air -5 --surface-limit 6.91", "6.9", "6.8"),

    // At -39.5 °C the center takes two more terms, which shorten the time and spare the surface.
    ("--air -39.41 --surface-limit -24.95 --tolerance 1", "-39.5", "-39.6"),
    ("{mango} --air 1e9 --chart 1000", "47.5", "47.6"),
  )
  expect_harshest_suggestion(options, suggested, harsher)
}

test "the reason says when no air is found" with scenarios {
  expect_refusal(
    "--air -5 --surface-limit 6.99",
    3,
    "can't keep the surface limit of 6.99 °C: the surface would be at -1.37 °C when the center is "
      + "ready. No air in whole tenths of a degree was found that keeps it",
  )
}

// With a timer, air has to work at the setting too

test "the air that's suggested keeps the limit until the timer stops" with scenarios {
  (options, suggested, harsher) = each(
    ("--air -4.1 --surface-limit -0.8", "-3.7", "-3.8"),
    ("--air -5 --surface-limit -0.8", "-3.7", "-3.8"),  // Without the timer, it would be -4.1.
    ("{mango} --air 47", "46.6", "46.7"),
  )
  expect_harshest_suggestion("{options} --timer 60", suggested, harsher)
}

test "air that would need too long a setting isn't suggested" with scenarios {
  expect_advice(
    "--radius 1.4 --air -5 --surface-limit 6 --timer 15",
    "No air in whole tenths of a degree was found that keeps it",
  )
}

test "air whose center can't be worked out at the setting isn't suggested" with scenarios {
  expect_suggestion("--air -5 --surface-limit -0.8 --timer 30 --tolerance 1e-12", "-3.5")
}

// With a timer, it's the nearest air that works

// Air works from -3.7 to -2.5, and from -1.9 up.
const timed_melon = "--surface-limit -0.8 --timer 120"

// Air works up to 49.3, and from 52.3 to 53.5.
const timed_mango = "--radius 0.04 --conductivity 0.55 --start 26 --target 41 --warming "
  + "--surface-limit 48 --timer 60"

test "with a timer, the nearest air that works is suggested, milder or harsher" with scenarios {
  (options, air) = each(
    ("{timed_melon} --air -4.1", "-3.7"),
    ("{timed_melon} --radius 0.02 --transfer-coefficient 10 --air -4.71 --timer 60", "-4.8"),
    ("{timed_mango} --air 55.5", "53.5"),
  )
  expect_suggestion(options, air)
}

test "a timer gets the untimed advice where that's also the nearest" with scenarios {
  expect_refusal(
    "--air -5 --surface-limit -0.8 --timer {each(1, 15, 25, 45, 75, 225)}",
    3,
    "can't keep the surface limit of -0.8 °C: the surface would be at -1.37 °C when the center is "
      + "ready. To keep it, use --air -4.1",
  )
}

test "a tie, judged in decimals, goes to the quicker air" with scenarios {
  (options, air) = each(
    ("{timed_melon} --air -2.2", "-2.5"),
    ("{timed_mango} --air 50.8", "52.3"),

    // One float milder, there's no tie.
    ("{timed_melon} --air -2.1999999999999997", "-1.9"),
    ("{timed_mango} --air 50.79999999999999", "49.3"),
  )
  expect_suggestion(options, air)
}

test "air is found even where only a narrow band of it works" with scenarios {
  air = each("0", "-96.9")  // The second is just 100 °C away.
  expect_suggestion(
    "--radius 0.01 --conductivity 0.5 --transfer-coefficient 5 --start 20 --air {air} --target 4 "
      + "--surface-limit 3.95 --timer 120",
    "3.1",
  )
}

test "air can still be suggested when none within 100 °C works" with scenarios {
  expect_suggestion("--air {each("-150", "-273.15")} --surface-limit -0.8 --timer 60", "-3.7")
}

fn celsius(hundredths: Int) -> Celsius {
  Celsius.of(F64.from_decimal(hundredths, -2)) else panic("it's above absolute zero")
}

// A slow model, for air in whole hundredths: it sorts every tenth within 10 °C, and tries each.
// The rule says 100 °C, but looking that far spends most of the test's time on draws with no air to
// find. So draws with none this near are skipped, and a plain test has air that's just 100 °C away.
fn Options.nearest_by_model(self, given: Int) -> Celsius? {
  List
    .filled_by(2001, index => given - 1000 + index)
    .filter(air => air % 10 == 0)
    .sorted_by(air => ((air - given).abs(), if @warming { -air } else { air }))
    .map(air => celsius(air))
    .first_where(air => @works_in(air))
}

test "with a timer, the air that's suggested is the slow model's" {
  set_time_limit(480s)
  var rng = random.new(1), harsher_count = 0, milder_count = 0
  for _ in 0..200 {
    warming = rng.below(2) == 0
    milder = if warming { -1 } else { 1 }
    limit = 700 - milder * (1 + rng.below(800))
    air = limit - milder * (1 + rng.below(1500))
    options = Options {
      radius: F64(1 + rng.below(10)) / 100.0,
      conductivity: 0.6,
      diffusivity: 1.4e-7,
      transfer_coefficient: F64(2 + rng.below(30)),
      start: celsius(700 + milder * 2300),
      air: celsius(air),
      target: 7.0,
      tolerance: [1.0, 0.01, 1e-12][rng.below(3)],
      warming,
      surface_limit: celsius(limit),
      chart: none,
      timer: 1 + rng.below(180),
    }

    if options.works_in(options.air) { continue }
    nearest = options.nearest_by_model(air) else continue
    expect options.suggested_air() == nearest
    if (nearest > options.air) == warming { harsher_count += 1 } else { milder_count += 1 }
  }

  expect harsher_count >= 5 and milder_count >= 50
}
