// Each refusal's reason and exit code. command.tests has their order.
import server/scenarios
import ./main { expect_refusal, mango, run_melon }

// An option's own value

test "sizes, properties and the tolerance have to be positive" with scenarios {
  name = each("radius", "conductivity", "diffusivity", "transfer-coefficient", "tolerance")
  expect_refusal("--{name} {each("0", "-1")}", 2, "--{name}: has to be above 0 (see --help)")
}

test "a value has to be a finite number" with scenarios {
  expect_refusal(
    "--target {each("nan", "inf", "1e999", "cold")}",
    2,
    "--target has to be a number, such as 0.5 or 1e-8 (see --help)",
  )
}

test "--warming takes no value" with scenarios {
  expect_refusal(
    "--warming={each("true", "false")}",
    2,
    "--warming doesn't take a value (see --help)",
  )
}

// The center

pub table Refused | options: Str           | code: u8 | message: Str {
  air             | "--target 2"           | 2
    | "the target, 2 °C, is the air temperature, which the center approaches but never reaches"
  below_air       | "--target -1"          | 2
    | "the target, -1 °C, is outside the range from 30 °C to 2 °C: the center never passes the air temperature"
  above_start     | "--target 31"          | 2
    | "the target, 31 °C, is outside the range from 30 °C to 2 °C: the center only moves toward the air temperature"
  starts_at_air   | "--start 2 --target 2" | 2
    | "the fruit starts at the air temperature, 2 °C, so it neither cools nor warms"
  too_fine        | "--tolerance 1e-20"    | 1
    | "can't meet a tolerance of 1e-20 °C: more terms no longer help, and rounding keeps the error bound at 1.5e-13 °C"
  too_large       | "--radius 1e200"       | 1
    | "can't bound the error: these numbers are too large, too small or too close together to compute with"
  too_cold        | "--air -274"           | 2        | "--air: can't be below absolute zero, -273.15 °C (see --help)"
}

test "each refusal has its reason and its exit code, and prints no time" with scenarios {
  refused = each(Refused.all)
  expect_refusal(refused.options, refused.code, refused.message)
}

test "a target that warming never reaches is rejected" with scenarios {
  expect_refusal(
    "--warming --radius 0.035 --conductivity 0.55 --transfer-coefficient 20 "
      + "--start 4 --air 20 --target 21",
    2,
    "the target, 21 °C, is outside the range from 4 °C to 20 °C: the center never passes the air "
      + "temperature",
  )
}

test "fruit at the air temperature is rejected alike, with or without --warming" with scenarios {
  air = each("5", "5.00000000000000001")  // These are read as the same float.
  expect_refusal(
    "--start 5 --air {air} --target {each(5, 7)} {each("--warming", "--tolerance 0.01")}",
    2,
    "the fruit starts at the air temperature, 5 °C, so it neither cools nor warms",
  )
}

// The Biot number is 1, but floats as small as these can only tell that it's about 0.9 to 1.1.
test "a Biot number that's lost in underflow isn't shown" with scenarios {
  expect_refusal(
    "--radius 1e-160 --transfer-coefficient 1e-162 --conductivity 1e-322 --diffusivity 1e-300 "
      + "--tolerance 10 --target {each(7, 30)}",
    1,
    Refused.too_large.message,
  )
}

// The limit

test "water that would scald the mango is refused" with scenarios {
  expect_refusal(
    "{mango} --air 50",
    3,
    "can't keep the surface limit of 46.5 °C: the surface would be at 48.327 °C when the center is "
      + "ready. To keep it, use --air 47.5",
  )
}

test "no setting is given by which the surface has passed its limit" with scenarios {
  (options, reason) = each(
    ("--air -4.1 --surface-limit -0.8", "-1.11 °C at the --timer setting, 4 h 0 min. "),
    ("{mango} --air 47", "46.822 °C at the --timer setting, 2 h 0 min. "),
  )
  expect run_melon("{options} --timer 5").exit_code == 0
  refused = run_melon("{options} --timer 60")
  expect refused.exit_code == 3 and refused.stdout == ""
  expect refused.stderr.contains("the surface would be at {reason}")
}

// The chart and the timer

test "a chart of more than 1,000 rows is refused" with scenarios {
  expect_refusal(
    "--radius 8 --chart 60",
    2,
    "--chart 60 would have more than 1,000 rows: give it more minutes",
  )
}

test "a setting of 1,000 hours or more is refused" with scenarios {
  (options, step) = each(("--radius 0.08", 60_000), ("--chart 60", 60_000), ("--radius 8", 1))
  expect_refusal(
    "{options} --timer {step}",
    2,
    "--timer {step} would need a setting of 1,000 hours or more",
  )
}

test "temperatures that can't be worked out to the tolerance are refused" with scenarios {
  (options, decimals) = each(
    ("--tolerance 2e-13 --chart 60", 13),
    ("--start 3e15 --air 1e15 --target 2e15 --tolerance 1e10 --surface-limit 0", 2),
  )
  expect_refusal(
    options,
    1,
    "can't work out the fruit's temperatures closely enough to show {decimals} decimals",
  )
}

test "a center that can't be worked out at the setting is refused" with scenarios {
  expect_refusal(
    "--tolerance 2e-13 --timer 15",
    1,
    "can't work out the fruit's temperatures closely enough to show 13 decimals",
  )
}
