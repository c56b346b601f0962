// Which refusal a command gets when several apply. The tests are in the order of the checks.
import server/scenarios
import ./main { expect_refusal, run_melon }
import ./reasons { Refused }

// Each option's own value

test "each option's own value is checked before the air's side" with scenarios {
  wrong_side = each("--start 2 --air 30", "--warming")
  (option, message) = each(
    ("--tolerance 0", "--tolerance: has to be above 0"),
    ("--target -274", "--target: can't be below absolute zero, -273.15 °C"),
  )
  expect_refusal("{wrong_side} {option}", 2, "{message} (see --help)")
}

test "the limit's own value is checked first, like any temperature" with scenarios {
  (limit, message) = each(
    ("-274", "--surface-limit: can't be below absolute zero, -273.15 °C"),
    ("nan", "--surface-limit has to be a number, such as 0.5 or 1e-8"),
  )
  expect_refusal("--warming --surface-limit {limit}", 2, "{message} (see --help)")
}

test "--chart takes whole minutes, 1 or more, and that's checked first" with scenarios {
  (minutes, message) = each(
    ("0", "--chart: has to be 1 minute or more"),
    ("-5", "--chart: has to be 1 minute or more"),
    ("1.5", "--chart has to be an integer"),
  )
  expect_refusal("--warming --chart {minutes}", 2, "{message} (see --help)")
}

test "--timer takes whole minutes, 1 or more, and that's checked first" with scenarios {
  (minutes, message) = each(
    ("0", "--timer: has to be 1 minute or more"),
    ("-5", "--timer: has to be 1 minute or more"),
    ("1.5", "--timer has to be an integer"),
  )
  expect_refusal("{each("--air 2", "--warming")} --timer {minutes}", 2, "{message} (see --help)")
}

// The air's side

// For temperatures of 2 °C and 30 °C, each of these would otherwise get a time or another reason.
const later_checks = [
  "--target 7",
  "--target 2",
  "--target 30",
  "--target 40",
  "--target -1",
  "--tolerance 1e-20",
  "--radius 1e200",
]

test "warmer air is refused without --warming, whatever the target or tolerance" with scenarios {
  expect_refusal(
    "--start 2 --air 30 {each(later_checks)}",
    2,
    "the air, 30 °C, is warmer than the fruit, 2 °C: --start and --air may be swapped. "
      + "To warm the fruit, add --warming",
  )
}

test "colder air is refused with --warming, whatever the target or tolerance" with scenarios {
  expect_refusal(
    "--warming {each(later_checks)}",
    2,
    "the air, 2 °C, is colder than the fruit, 30 °C, so it can't warm it. "
      + "To cool the fruit, leave out --warming",
  )
}

// The target and the tolerance

test "the center's refusals come before the limit's" with scenarios {
  refused = each(Refused.all)
  expect_refusal("--surface-limit {each(5, 40)} {refused.options}", refused.code, refused.message)
}

test "the center's refusals come before the chart's" with scenarios {
  refused = each(Refused.all)
  expect_refusal("--tolerance 2e-13 --chart 1 {refused.options}", refused.code, refused.message)
}

// The limit at the printed time

test "a limit has to be beyond the target, whatever the chart's length" with scenarios {
  (options, limit, side) = each(
    ("--start 30 --air 2", 7, "colder"),
    ("--start 30 --air 2", 8, "colder"),
    ("--start 2 --air 30 --warming", 7, "warmer"),
    ("--start 2 --air 30 --warming", 6, "warmer"),
  )
  expect_refusal(
    "{options} --surface-limit {limit} {each("--radius 0.08", "--radius 8 --chart 1")}",
    2,
    "--surface-limit, {limit} °C, has to be {side} than the target, 7 °C, since the surface gets "
      + "there before the center",
  )
}

test "a surface limit that's passed is refused, before the chart's length" with scenarios {
  expect_refusal(
    "--air -5 --surface-limit -0.8 {each("--radius 0.08", "--diffusivity 1.4e-9 --chart 1")}",
    3,
    "can't keep the surface limit of -0.8 °C: the surface would be at -1.37 °C when the center is "
      + "ready. To keep it, use --air -4.1",
  )
}

test "a limit that's passed comes before the setting's length, which no air can mend"
    with scenarios {
  expect_refusal(
    "--air -5 --surface-limit -0.8 --timer 60000",
    3,
    "can't keep the surface limit of -0.8 °C: the surface would be at -1.37 °C when the center is "
      + "ready. No air in whole tenths of a degree was found that keeps it",
  )
}

// The chart, and then the setting

test "every other refusal comes before the setting's length" with scenarios {
  options = each(
    Refused.all.map(refused => "{refused.options}") + [
      "--warming",
      "--surface-limit 8",
      "--air -5 --surface-limit 6.99",
      "--radius 8 --chart 60",
      "--tolerance 2e-13 --chart 60",
    ]
  )
  untimed = run_melon(options)
  expect untimed.exit_code != 0
  expect run_melon("{options} --timer 60000") == untimed
}

test "the chart's and the setting's lengths come before the limit at the setting" with scenarios {
  (options, message) = each(
    ("--timer 60000", "--timer 60000 would need a setting of 1,000 hours or more"),
    (
      "--diffusivity 1.4e-8 --chart 1 --timer 600",
      "--chart 1 would have more than 1,000 rows: give it more minutes",
    ),
  )
  expect_refusal("--air -4.1 --surface-limit -0.8 {options}", 2, message)
}
