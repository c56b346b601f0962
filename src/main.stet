// Reads the options, and prints the answer or the reason that there's none. The claims below main
// say what the operator can rely on in each thing that's printed.
must not panic

import cli
import io
import system
import ./chart { Chart, ChartTooLong }
import ./command { AirOnWrongSide, Options }
import ./cooling { NoEstimate }
import ./limit { Limit, LimitOnWrongSide, LimitPassed }
import ./reasons
import ./report
import ./sphere
import ./thermometer { Inexact }
import ./timer { SettingTooLong, Timer }

table Exit       | code: u8 {
  answered       | 0
  cannot_compute | 1
  bad_input      | 2  // cli.report gives this code to a bad option too.
  limit_passed   | 3
}

fn main() -> u8 {
  claim cli.read<Options> called
  claim after cli.read<Options> returned given { checks_side_of_air_first(given, result) }
  claim not (cooling.estimate returned _) or Console.print called or refused_limit_chart_or_timer()

  // A refusal gets no warning.
  claim after warn_of_freezing() returned _ { result == 0 and Console.print called }

  options = cli.read<Options>("cooltime") catch e { return cli.report(e) }
  answer = options.answer_or_refuse() catch refusal {
    problem = options.problem()
    return match refusal {
      AirOnWrongSide(why) => refuse(:bad_input, reasons.air_on_wrong_side(problem, why))
      NoEstimate(:unreachable(why)) => refuse(:bad_input, reasons.unreachable(problem, why))
      NoEstimate(:tolerance_too_fine(best_error)) =>
        refuse(:cannot_compute, reasons.tolerance_too_fine(options.tolerance, best_error))
      NoEstimate(:out_of_range) => refuse(:cannot_compute, reasons.out_of_range)
      LimitOnWrongSide(why) => refuse(:bad_input, reasons.limit_on_wrong_side(problem, why))
      LimitPassed(why) => refuse(:limit_passed, reasons.limit_passed(why, options.suggested_air()))
      ChartTooLong(why) => refuse(:bad_input, reasons.chart_too_long(why))
      SettingTooLong(why) => refuse(:bad_input, reasons.setting_too_long(why))
      Inexact(why) => refuse(:cannot_compute, reasons.inexact(why))
    }
  }

  if options.risks_freezing() { warn_of_freezing() }
  Console.print(report.answer(options, answer))
  Exit.answered.code
}

fn refuse(exit: Exit, reason: Str) -> u8 {
  claim result == exit.code

  io.report(exit.code, "cooltime: {system.unquoted_line(reason)}")
}

fn warn_of_freezing() {
  claim Log.line called

  Log.line("cooltime: warning: {system.unquoted_line(report.may_freeze)}")
}

// Claims about the answer

// What's printed is the answer for the options that were read, with the estimate for them. The
// surface has kept any limit.
claim before Console.print(text) {
  any cli.read<Options> returned given {
    any cooling.estimate(asked, tolerance) returned found {
      identical(asked, given.problem())
        and tolerance == given.tolerance
        and given.answer_or_refuse() returns answer
        and identical(answer.estimate, found)
        and text == report.answer(given, answer)
        and has_kept_limit(given, found.seconds)
    }
  }
}

// A time is only ever for warming if that was asked for, and for cooling if it wasn't.
claim before Console.print(_) {
  any cli.read<Options> returned given {
    if given.warming {
      given.start <= given.target < given.air
    } else {
      given.air < given.target <= given.start
    }
  }
}

// The timer can be set to what's shown. It doesn't stop the cooler until the center has reached the
// target, and the surface hasn't passed any limit by then.
claim before report.timer(shown) {
  any cli.read<Options> returned given {
    stopped = timer.stop_time(shown.minutes)
    given.timer is some(step)
      and shown.minutes % step == 0
      and is_ready_by(given, stopped)
      and has_kept_limit(given, stopped)
  }
}

// Every estimate is for the options that were read, until a refusal asks for better air.
claim before cooling.estimate(asked, tolerance) {
  Options.answer_or_refuse failed LimitPassed(_) or any cli.read<Options> returned given {
    identical(asked, given.problem()) and tolerance == given.tolerance
  }
}

spec fn has_kept_limit(given: Options, seconds: F64) -> Bool {
  if given.surface_limit is some(temperature) {
    sphere.surface_keeps(given.problem(), seconds, temperature, given.warming)
  }
}

spec fn is_ready_by(given: Options, seconds: F64) -> Bool {
  given.target == given.start or any earlier: F64 {
    any count: Size {
      0.0 <= earlier < seconds and sphere.has_reached_target(given.problem(), earlier, count)
    }
  }
}

// Claims about the warning of freezing

// A cooling time in air below 0 °C either keeps a limit, or comes after the warning.
claim before Console.print(_) {
  any cli.read<Options> returned given {
    if given.air < 0.0 and given.air < given.start {
      warn_of_freezing called or any cooling.estimate(_, _) returned found {
        given.surface_limit is some(temperature)
          and sphere.surface_keeps(given.problem(), found.seconds, temperature, false)
      }
    }
  }
}

// No other answer gets it.
claim before warn_of_freezing() {
  any cli.read<Options> returned given {
    given.air < 0.0 and given.surface_limit is none and not given.warming
  }
}

// Claims about refusals

// Air that's suggested keeps the limit that was given.
claim before reasons.limit_passed(_, suggested) {
  any cli.read<Options> returned given {
    given.surface_limit is some(temperature)
      and if suggested is some(air) {
        given.request(Limit { temperature, direction: given.direction() }).keeps_limit_in(air)
      }
  }
}

// Air that's suggested gets an answer.
claim before reasons.limit_passed(_, suggested) {
  any cli.read<Options> returned given {
    if suggested is some(air) and given.works_in(air) returns works { works }
  }
}

// With a timer, it's the nearest air that does, if any within 100 °C does.
claim before reasons.limit_passed(_, suggested) {
  any cli.read<Options> returned given {
    if given.limit() is some(limit) and given.timer is not none {
      given.request(limit).is_nearest(suggested)
    }
  }
}

// Air on the wrong side is refused before the target or the tolerance is looked at. No other is.
spec fn checks_side_of_air_first(given: Options, exit_code: u8) -> Bool {
  is_wrong_side = if given.warming { given.air < given.start } else { given.air > given.start }
  if is_wrong_side {
    exit_code == 2 and reasons.air_on_wrong_side called and cooling.estimate never called
  } else {
    cooling.estimate called and reasons.air_on_wrong_side never called
  }
}

// Once a time has been found, only these can keep it from being printed.
spec fn refused_limit_chart_or_timer() -> Bool {
  Limit.check failed _ or Chart.new failed _ or Timer.new failed _ or Limit.check_setting failed _
}
