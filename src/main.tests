// These tests run the real main on a simulated machine, and read its answers. The tests of refusals
// use the same helpers, and are in reasons.tests, command.tests and suggestion.tests.
import server/scenarios { CommandResult, run_command }

// A later option overrides an earlier one, so each case gives just what differs.
const melon = "--radius 0.08 --conductivity 0.6 --diffusivity 1.4e-7 --transfer-coefficient 25 "
  + "--start 30 --air 2 --target 7"

// It's warmed in water, and the case gives the water's temperature as --air.
pub const mango =
  "--radius 0.04 --conductivity 0.55 --transfer-coefficient 60 --start 25 --target 43 "
    + "--tolerance 0.005 --warming --surface-limit 46.5 --chart 20"

const freezing_warning = "cooltime: warning: in air below 0 °C the fruit may freeze, which this "
  + "estimate leaves out. Give its freezing point as --surface-limit to check\n"

fn run(arguments: Str) -> CommandResult {
  var outcome = CommandResult {}
  scenarios.run(main, autostart: false, () => { outcome = run_command(arguments) })
  outcome
}

pub fn run_melon(options: Str) -> CommandResult { run("{melon} {options}") }

fn expect_answer(options: Str, lines: Str, stderr: Str = "") {
  expect run_melon(options) == CommandResult { stdout: "{lines}\n", stderr }
}

pub fn expect_refusal(options: Str, code: u8, message: Str) {
  expect run_melon(options) == CommandResult { exit_code: code, stderr: "cooltime: {message}\n" }
}

test "the help lists the optional features" with scenarios {
  option = each("--warming", "--surface-limit N", "--chart N", "--timer N")
  expect run("--help").stdout.contains("\n  {option}  ")
}

// The center

test "a melon" with scenarios {
  expect_answer(
    "",
    """
      Time for the center to reach 7 °C: 18419.2 s (5 h 6 min 59.2 s)
      Biot number: 3.333
      Series terms used: 1
      Error from the terms left out: at most 0.00074 °C
      Error including rounding: at most 0.00075 °C (tolerance 0.01 °C)
      """,
  )
}

test "a melon that's warmed on purpose" with scenarios {
  expect_answer(
    "--start 2 --air 30 --warming",
    """
      Time for the center to reach 7 °C: 5314.78 s (1 h 28 min 34.78 s)
      Biot number: 3.333
      Series terms used: 3
      Error from the terms left out: at most 0.0000075 °C
      Error including rounding: at most 0.000017 °C (tolerance 0.01 °C)
      """,
  )
}

test "a fine tolerance gives the time more figures" with scenarios {
  expect_answer(
    "--target 28 --tolerance 1e-8",
    """
      Time for the center to reach 28 °C: 3793.89035 s (1 h 3 min 13.89035 s)
      Biot number: 3.333
      Series terms used: 5
      Error from the terms left out: at most 1.3e-10 °C
      Error including rounding: at most 4.1e-9 °C (tolerance 1e-8 °C)
      """,
  )
}

test "an early target, with a fine tolerance" with scenarios {
  expect_answer(
    "--target 29.9 --tolerance 1e-9",
    """
      Time for the center to reach 29.9 °C: 1956.135207 s (32 min 36.135207 s)
      Biot number: 3.333
      Series terms used: 7
      Error from the terms left out: at most 3.1e-10 °C
      Error including rounding: at most 4.1e-10 °C (tolerance 1e-9 °C)
      """,
  )
}

// At 2 min, this cherry's center would be at -15.7 °C.
test "a cherry in a blast chiller isn't left in for the rest of the minute" with scenarios {
  expect_answer(
    "--radius 0.008 --conductivity 0.48 --diffusivity 1.48e-7 --transfer-coefficient 670 "
      + "--start 26 --air -26 --target 3.6",
    """
      Time for the center to reach 3.6 °C: 63.2012 s (1 min 3.2012 s)
      Biot number: 11.17
      Series terms used: 3
      Error from the terms left out: at most 1.5e-7 °C
      Error including rounding: at most 0.000036 °C (tolerance 0.01 °C)
      """,
    stderr: freezing_warning,
  )
}

test "the starting temperature, below zero" with scenarios {
  expect_answer(
    "--start -1.5 --target -1.5 --warming",
    """
      Time for the center to reach -1.5 °C: 0 s
      Biot number: 3.333
      Series terms used: 0
      Error from the terms left out: at most 0 °C
      Error including rounding: at most 0 °C (tolerance 0.01 °C)
      """,
  )
}

test "a Biot number next to the largest float prints as a number" with scenarios {
  expect_answer(
    "--radius 1 --conductivity 1 --diffusivity 1 --transfer-coefficient 1.7976e308",
    """
      Time for the center to reach 7 °C: 0.244784 s
      Biot number: 1.7975999999999989e+308
      Series terms used: 1
      Error from the terms left out: at most 0.0036 °C
      Error including rounding: at most 0.0036 °C (tolerance 0.01 °C)
      """,
  )
}

// The limit and the chart

test "a surface limit that's kept" with scenarios {
  expect_answer(
    "--air -4.1 --surface-limit -0.8",
    """
      Time for the center to reach 7 °C: 13446.5 s (3 h 44 min 6.5 s)
      Biot number: 3.333
      Series terms used: 3
      Error from the terms left out: at most 1.9e-15 °C
      Error including rounding: at most 0.00011 °C (tolerance 0.01 °C)
      Surface at that time: -0.74 °C (limit -0.8 °C)
      """,
  )
}

test "of two limits, the last counts, even if it's the looser" with scenarios {
  expect_answer(
    "--air -5 --surface-limit -0.8 --surface-limit -2",
    """
      Time for the center to reach 7 °C: 13015 s (3 h 36 min 55 s)
      Biot number: 3.333
      Series terms used: 3
      Error from the terms left out: at most 6.2e-15 °C
      Error including rounding: at most 0.00011 °C (tolerance 0.01 °C)
      Surface at that time: -1.37 °C (limit -2 °C)
      """,
  )
}

test "a chart of a melon in a hydrocooler" with scenarios {
  expect_answer(
    "--transfer-coefficient 600 --air 1 --chart 30",
    """
      Time for the center to reach 7 °C: 10772.2 s (2 h 59 min 32.2 s)
      Biot number: 80
      Series terms used: 1
      Error from the terms left out: at most 0.0067 °C
      Error including rounding: at most 0.0067 °C (tolerance 0.01 °C)

      Temperatures in °C, each within 0.01 °C:
      Minutes\tCenter\tAverage\tSurface
      0\t30.00\t30.00\t30.00
      30\t29.75\t14.58\t1.69
      60\t25.43\t9.79\t1.38
      90\t18.98\t6.91\t1.24
      120\t13.59\t5.03\t1.16
      150\t9.68\t3.75\t1.11
      end\t6.99\t2.89\t1.08
      """,
  )
}

test "a limit and a chart for a mango in hot water" with scenarios {
  expect_answer(
    "{mango} --air 47",
    """
      Time for the center to reach 43 °C: 4131.06 s (1 h 8 min 51.06 s)
      Biot number: 4.364
      Series terms used: 1
      Error from the terms left out: at most 0.0012 °C
      Error including rounding: at most 0.0013 °C (tolerance 0.005 °C)
      Surface at that time: 46.046 °C (limit 46.5 °C)

      Temperatures in °C, each within 0.005 °C:
      Minutes\tCenter\tAverage\tSurface
      0\t25.000\t25.000\t25.000
      20\t28.574\t36.949\t42.004
      40\t36.757\t41.844\t44.524
      60\t41.654\t44.331\t45.723
      end\t43.001\t45.005\t46.046
      """,
  )
}

test "at 0 s the chart has only its end, and zero has no minus sign" with scenarios {
  expect_answer(
    "--start -0.004 --air -1 --target -0.004 --surface-limit -1 --chart 15",
    """
      Time for the center to reach -0.004 °C: 0 s
      Biot number: 3.333
      Series terms used: 0
      Error from the terms left out: at most 0 °C
      Error including rounding: at most 0 °C (tolerance 0.01 °C)
      Surface at that time: 0.00 °C (limit -1 °C)

      Temperatures in °C, each within 0.01 °C:
      Minutes\tCenter\tAverage\tSurface
      end\t0.00\t0.00\t0.00
      """,
  )
}

// The timer

test "the timer's setting for a melon" with scenarios {
  expect_answer(
    "--timer 15",
    """
      Time for the center to reach 7 °C: 18419.2 s (5 h 6 min 59.2 s)
      Biot number: 3.333
      Series terms used: 1
      Error from the terms left out: at most 0.00074 °C
      Error including rounding: at most 0.00075 °C (tolerance 0.01 °C)
      Set the timer to 5 h 15 min (center then 6.72 °C)
      """,
  )
}

test "the timer's setting for warming" with scenarios {
  expect_answer(
    "--radius 0.12 --transfer-coefficient 4 --start 5 --air 22 --target 18 --warming --timer 30",
    """
      Time for the center to reach 18 °C: 82694.4 s (22 h 58 min 14.4 s)
      Biot number: 0.8
      Series terms used: 1
      Error from the terms left out: at most 1.5e-7 °C
      Error including rounding: at most 0.0000043 °C (tolerance 0.01 °C)
      Set the timer to 23 h 0 min (center then 18.01 °C)
      """,
  )
}

test "a setting under an hour, with the decimals of a fine tolerance" with scenarios {
  expect_answer(
    "--radius 0.035 --conductivity 0.55 --transfer-coefficient 600 --start 28 --air 1 --target 4 "
      + "--tolerance 0.001 --timer 5",
    """
      Time for the center to reach 4 °C: 2698.88 s (44 min 58.88 s)
      Biot number: 38.18
      Series terms used: 1
      Error from the terms left out: at most 0.00052 °C
      Error including rounding: at most 0.00055 °C (tolerance 0.001 °C)
      Set the timer to 45 min (center then 3.996 °C)
      """,
  )
}

test "a time that's a multiple of the timer's step stays as it is" with scenarios {
  expect_answer(
    "--diffusivity 1.432604e-7 --timer 30",
    """
      Time for the center to reach 7 °C: 18000 s (5 h 0 min 0 s)
      Biot number: 3.333
      Series terms used: 1
      Error from the terms left out: at most 0.00074 °C
      Error including rounding: at most 0.00075 °C (tolerance 0.01 °C)
      Set the timer to 5 h 0 min (center then 7.00 °C)
      """,
  )
}

test "0 s sets the timer to 0 min" with scenarios {
  expect_answer(
    "--target 30 --timer 10",
    """
      Time for the center to reach 30 °C: 0 s
      Biot number: 3.333
      Series terms used: 0
      Error from the terms left out: at most 0 °C
      Error including rounding: at most 0 °C (tolerance 0.01 °C)
      Set the timer to 0 min (center then 30.00 °C)
      """,
  )
}

test "the timer's line is after the surface's and before the chart" with scenarios {
  expect_answer(
    "--air 0 --surface-limit -0.8 --chart 120 --timer 15",
    """
      Time for the center to reach 7 °C: 16209.2 s (4 h 30 min 9.2 s)
      Biot number: 3.333
      Series terms used: 1
      Error from the terms left out: at most 0.0029 °C
      Error including rounding: at most 0.0029 °C (tolerance 0.01 °C)
      Surface at that time: 2.11 °C (limit -0.8 °C)
      Set the timer to 4 h 45 min (center then 6.28 °C)

      Temperatures in °C, each within 0.01 °C:
      Minutes\tCenter\tAverage\tSurface
      0\t30.00\t30.00\t30.00
      120\t20.31\t11.40\t6.38
      240\t8.71\t4.75\t2.63
      end\t7.00\t3.82\t2.11
      """,
  )
}

test "a limit at the air temperature is kept, however late the setting" with scenarios {
  expect_answer(
    "--surface-limit 2 --timer 59999",
    """
      Time for the center to reach 7 °C: 18419.2 s (5 h 6 min 59.2 s)
      Biot number: 3.333
      Series terms used: 1
      Error from the terms left out: at most 0.00074 °C
      Error including rounding: at most 0.00075 °C (tolerance 0.01 °C)
      Surface at that time: 3.51 °C (limit 2 °C)
      Set the timer to 999 h 59 min (center then 2.00 °C)
      """,
  )
}

// The warning of freezing

test "a melon whose surface would be near -12 °C gets its answer with a warning" with scenarios {
  expect_answer(
    "--air -20 --timer 15",
    """
      Time for the center to reach 7 °C: 9193.26 s (2 h 33 min 13.26 s)
      Biot number: 3.333
      Series terms used: 3
      Error from the terms left out: at most 3.2e-10 °C
      Error including rounding: at most 0.000016 °C (tolerance 0.01 °C)
      Set the timer to 2 h 45 min (center then 4.86 °C)
      """,
    stderr: freezing_warning,
  )
}

test "any answer for cooling in air below 0 °C, with no limit, has the warning" with scenarios {
  air = each("-5e-324", "-0.1", "-273.15")
  options = each("--target 7", "--target 30", "--chart 60", "--timer 15")
  answer = run_melon("--air {air} {options}")
  expect answer.exit_code == 0 and answer.stderr == freezing_warning
}

test "air at zero, a limit and warming get no warning" with scenarios {
  options = each(
    "--air 0",
    "--air -0",
    "--air -20 --surface-limit -20",
    "--start -20 --air -1 --target -5 --warming",
  )
  answer = run_melon(options)
  expect answer.exit_code == 0 and answer.stderr == ""
}

test "a refusal gets no warning" with scenarios {
  options = each(
    "--start -30",
    "--target -20",
    "--tolerance 1e-20",
    "--radius 8 --chart 60",
    "--timer 60000",
  )
  refused = run_melon("--air -20 {options}")
  expect refused.exit_code != 0 and not refused.stderr.contains("warning")
}
