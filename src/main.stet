// The command: reads the options, and prints an estimate or the reason that there's none.
must not panic

import cli
import io
import system
import ./chart { Chart, ChartTooLong }
import ./command { AirOnWrongSide, Options }
import ./cooling { NoEstimate }
import ./limit { Limit, LimitOnWrongSide, LimitPassed }
import ./reasons
import ./report
import ./sphere
import ./thermometer { Inexact }
import ./timer { SettingTooLong, Timer }

table Exit       | code: u8 {
  answered       | 0
  cannot_compute | 1
  bad_input      | 2  // cli.report gives this code to a bad option too.
  limit_passed   | 3
}

fn refuse(exit: Exit, reason: Str) -> u8 {
  claim result == exit.code

  io.report(exit.code, "cooltime: {system.unquoted_line(reason)}")
}

fn warn_of_freezing() {
  claim Log.line called

  Log.line("cooltime: warning: {system.unquoted_line(report.may_freeze)}")
}

fn main() -> u8 {
  // An answer is only printed for an estimate that succeeded, for the options that were read. It's
  // that estimate's answer, with what the options add to it. The surface has kept any limit.
  claim before Console.print(text) {
    any cli.read<Options> returned given {
      any cooling.estimate(asked, tolerance) returned found {
        identical(asked, given.problem())
          and tolerance == given.tolerance
          and given.answer_or_refuse() returns answer
          and identical(answer.estimate, found)
          and text == report.answer(given, answer)
          and if given.surface_limit is some(temperature) {
            sphere.surface_keeps(asked, found.seconds, temperature, given.warming)
          }
      }
    }
  }

  // Every estimate is for the options that were read, until a refusal asks for better air.
  claim before cooling.estimate(asked, tolerance) {
    Options.answer_or_refuse failed LimitPassed(_) or any cli.read<Options> returned given {
      identical(asked, given.problem()) and tolerance == given.tolerance
    }
  }

  // Air that's suggested keeps the limit that was given.
  claim before reasons.limit_passed(_, suggested) {
    any cli.read<Options> returned given {
      given.surface_limit is some(temperature)
        and if suggested is some(air) {
          given.request(Limit { temperature, direction: given.direction() }).keeps_limit_in(air)
        }
    }
  }

  // Air that's suggested gets an answer.
  claim before reasons.limit_passed(_, suggested) {
    any cli.read<Options> returned given {
      if suggested is some(air) and given.works_in(air) returns works { works }
    }
  }

  // With a timer, it's the nearest air that does, if any within 100 °C does.
  claim before reasons.limit_passed(_, suggested) {
    any cli.read<Options> returned given {
      if given.limit() is some(limit) and given.timer is not none {
        given.request(limit).is_nearest(suggested)
      }
    }
  }

  // The timer can be set to what's shown. It doesn't stop the cooler until the center has reached
  // the target, and the surface hasn't passed any limit by then.
  claim before report.timer(shown) {
    any cli.read<Options> returned given {
      stopped = timer.stop_time(shown.minutes)
      given.timer is some(step)
        and shown.minutes % step == 0
        and (given.target == given.start or any earlier: F64 {
          any count: Size {
            0.0 <= earlier < stopped and sphere.has_reached_target(given.problem(), earlier, count)
          }
        })
        and if given.surface_limit is some(temperature) {
          sphere.surface_keeps(given.problem(), stopped, temperature, given.warming)
        }
    }
  }

  // A time is only ever for warming if that was asked for, and for cooling if it wasn't.
  claim before Console.print(_) {
    any cli.read<Options> returned given {
      if given.warming {
        given.start <= given.target < given.air
      } else {
        given.air < given.target <= given.start
      }
    }
  }

  // A cooling time in air below 0 °C either keeps a limit, or comes after a warning of freezing.
  claim before Console.print(_) {
    any cli.read<Options> returned given {
      if given.air < 0.0 and given.air < given.start {
        warn_of_freezing called or any cooling.estimate(_, _) returned found {
          given.surface_limit is some(temperature)
            and sphere.surface_keeps(given.problem(), found.seconds, temperature, false)
        }
      }
    }
  }

  // No other answer gets that warning, and nor does a refusal.
  claim after warn_of_freezing() returned _ { result == 0 and Console.print called }
  claim before warn_of_freezing() {
    any cli.read<Options> returned given {
      given.air < 0.0 and given.surface_limit is none and not given.warming
    }
  }

  // Air on the wrong side is refused before the target or the tolerance is looked at. No other is.
  claim after cli.read<Options> returned given {
    is_wrong_side = if given.warming { given.air < given.start } else { given.air > given.start }
    if is_wrong_side {
      result == 2 and reasons.air_on_wrong_side called and cooling.estimate never called
    } else {
      cooling.estimate called and reasons.air_on_wrong_side never called
    }
  }

  // The options are always read, and an estimate that succeeds is always printed, unless the limit,
  // the chart or the timer is refused.
  claim cli.read<Options> called
  claim not (cooling.estimate returned _)
    or Console.print called
    or Limit.check failed _
    or Chart.new failed _
    or Timer.new failed _
    or Limit.check_setting failed _

  options = cli.read<Options>("cooltime") catch e { return cli.report(e) }
  answer = options.answer_or_refuse() catch refusal {
    problem = options.problem()
    return match refusal {
      AirOnWrongSide(why) => refuse(:bad_input, reasons.air_on_wrong_side(problem, why))
      NoEstimate(:unreachable(why)) => refuse(:bad_input, reasons.unreachable(problem, why))
      NoEstimate(:tolerance_too_fine(best_error)) =>
        refuse(:cannot_compute, reasons.tolerance_too_fine(options.tolerance, best_error))
      NoEstimate(:out_of_range) => refuse(:cannot_compute, reasons.out_of_range)
      LimitOnWrongSide(why) => refuse(:bad_input, reasons.limit_on_wrong_side(problem, why))
      LimitPassed(why) => refuse(:limit_passed, reasons.limit_passed(why, options.suggested_air()))
      ChartTooLong(why) => refuse(:bad_input, reasons.chart_too_long(why))
      SettingTooLong(why) => refuse(:bad_input, reasons.setting_too_long(why))
      Inexact(why) => refuse(:cannot_compute, reasons.inexact(why))
    }
  }

  if options.risks_freezing() { warn_of_freezing() }
  Console.print(report.answer(options, answer))
  Exit.answered.code
}
