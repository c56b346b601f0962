// The command: reads the options, and prints an estimate or the reason that there's none.
must not panic

import cli
import io
import system
import ./chart { Chart, ChartTooLong }
import ./cooling { Estimate, NoEstimate }
import ./limit { Limit, LimitOnWrongSide, LimitPassed }
import ./problem { Celsius, Direction, Minutes, Positive, Problem }
import ./reasons
import ./report
import ./sphere
import ./suggestion { Request }
import ./thermometer { Inexact }
import ./timer { SettingTooLong, Timer }

// Estimates how long the center of a round fruit takes to reach a target temperature.
data Options {
  radius: Positive,                // the fruit's radius, in m
  conductivity: Positive,          // its thermal conductivity, in W/(m K)
  diffusivity: Positive,           // its thermal diffusivity, in m²/s
  transfer_coefficient: Positive,  // the surface heat transfer coefficient, in W/(m² K)
  start: Celsius,                  // the fruit's starting temperature, in °C
  air: Celsius,                    // the air temperature, in °C
  target: Celsius,                 // the temperature for the center to reach, in °C
  tolerance: Positive = 0.01,      // the largest temperature error to accept, in °C
  warming: Bool,                   // warm the fruit, in air that's warmer than it is
  surface_limit: Celsius?,         // the coldest (or warmest) that the surface may get, in °C
  chart: Minutes?,                 // list the center, average and surface every N whole minutes
  timer: Minutes?,                 // give the setting for a timer with steps of N whole minutes
}

Options is cli.Cli

fn Options.problem(self) -> Problem {
  Problem {
    radius: @radius,
    conductivity: @conductivity,
    diffusivity: @diffusivity,
    transfer_coefficient: @transfer_coefficient,
    start: @start,
    air: @air,
    target: @target,
  }
}

fn Options.direction(self) -> Direction {
  if @warming { :warming } else { :cooling }
}

fn Options.limit(self) -> Limit? {
  Limit { temperature: try @surface_limit, direction: @direction() }
}

fn Options.request(self, limit: Limit) -> Request {
  Request { problem: @problem(), tolerance: @tolerance, limit, timer_step: @timer }
}

// A rejected target is a mistake in the input, so it has the same code as a bad option.
table exit_code(refusal: NoEstimate) -> u8 {
  :unreachable(_)                         => 2
  :tolerance_too_fine(_) or :out_of_range => 1
}

fn refuse(code: u8, reason: Str) -> u8 {
  claim result == code

  io.report(code, "cooltime: {system.unquoted_line(reason)}")
}

fn warn_of_freezing() {
  claim Log.line called

  Log.line("cooltime: warning: {system.unquoted_line(report.may_freeze)}")
}

// What the options ask for after the lines about the center.
fn Options.extra_lines(self, estimate: Estimate) -> Text {
  claim if @surface_limit is none and @chart is none and @timer is none {
    succeeds and result == ""
  }

  claim if succeeds and @surface_limit is some(temperature) {
    sphere.surface_keeps(@problem(), estimate.seconds, temperature, @warming)
  }

  claim before report.surface(shown, _) {
    sphere.is_shown_by(@problem(), @tolerance, :surface, estimate.seconds, shown)
  }

  claim before report.chart(shown, tolerance) {
    @chart == shown.step
      and tolerance == @tolerance
      and shown.is_for(@problem(), @tolerance, estimate.seconds)
  }

  claim before report.timer(shown) {
    @timer is some(step)
      and timer.is_rounded_up(shown.minutes, estimate.seconds, step)
      and sphere.is_shown_by(
        @problem(),
        @tolerance,
        :center,
        timer.stop_time(shown.minutes),
        shown.center,
      )
  }

  claim if succeeds and @timer is not none { report.timer called }

  var lines = ""
  if @limit() is some(limit) {
    surface = limit.check(@problem(), @tolerance, estimate.seconds)
    lines.add("\n{report.surface(surface, limit)}")
  }

  // The chart is shown after the timer's line, but its refusals come first.
  var chart_lines = ""
  if @chart is some(step) {
    chart = Chart.new(@problem(), @tolerance, estimate.seconds, step)
    chart_lines = "\n\n{report.chart(chart, @tolerance)}"
  }

  if @timer is some(step) {
    timer = Timer.new(@problem(), @tolerance, estimate.seconds, step)
    if @limit() is some(limit) { limit.check_setting(@problem(), @tolerance, timer.minutes) }
    lines.add("\n{report.timer(timer)}")
  }

  lines + chart_lines
}

// For claims and tests: whether the same command, with this air and less any chart, gets an answer.
// These are main's own steps. It isn't a spec function, so a claim may suppose that it returns.
fn Options.works_in(self, air: F64) -> Bool {
  changed = Options { ..self, air: Celsius.of(air) else return false, chart: none }
  if changed.problem().goes_against(changed.direction()) { return false }
  estimate = cooling.estimate(changed.problem(), changed.tolerance) catch _ { return false }
  _ = changed.extra_lines(estimate) catch _ { return false }
  true
}

// The search for air judges it just as the command does.
proof fn search_agrees(options: Options, limit: Limit, air: F64) {
  require options.limit() is some(given) and identical(given, limit)

  claim options.request(limit).works_in(air) == options.works_in(air)
}

fn Options.suggested_air(self) -> F64? {
  claim if result is some(air) and @works_in(air) returns works { works }

  limit = try @limit()
  air = try @request(limit).suggested_air()
  proof search_agrees(self, limit, air)
  air
}

fn main() -> u8 {
  // An answer is only printed for an estimate that succeeded, for the options that were read. It's
  // that estimate's answer, and then the extra lines for it. The surface has kept any limit.
  claim before Console.print(text) {
    any cli.read<Options> returned given {
      any cooling.estimate(asked, tolerance) returned found {
        identical(asked, given.problem())
          and tolerance == given.tolerance
          and given.extra_lines(found) returns extra
          and text == report.answer(asked, tolerance, found) + extra
          and if given.surface_limit is some(temperature) {
            sphere.surface_keeps(asked, found.seconds, temperature, given.warming)
          }
      }
    }
  }

  // Every estimate is for the options that were read, until a refusal asks for better air.
  claim before cooling.estimate(asked, tolerance) {
    Options.extra_lines failed _ or any cli.read<Options> returned given {
      identical(asked, given.problem()) and tolerance == given.tolerance
    }
  }

  // Air that's suggested keeps the limit that was given.
  claim before reasons.limit_passed(_, suggested) {
    any cli.read<Options> returned given {
      given.surface_limit is some(temperature)
        and if suggested is some(air) {
          given.request(Limit { temperature, direction: given.direction() }).keeps_limit_in(air)
        }
    }
  }

  // Air that's suggested gets an answer.
  claim before reasons.limit_passed(_, suggested) {
    any cli.read<Options> returned given {
      if suggested is some(air) and given.works_in(air) returns works { works }
    }
  }

  // With a timer, it's the nearest air that does, if any within 100 °C does.
  claim before reasons.limit_passed(_, suggested) {
    any cli.read<Options> returned given {
      if given.limit() is some(limit) and given.timer is not none {
        given.request(limit).is_nearest(suggested)
      }
    }
  }

  // The timer can be set to what's shown. It doesn't stop the cooler until the center has reached
  // the target, and the surface hasn't passed any limit by then.
  claim before report.timer(shown) {
    any cli.read<Options> returned given {
      stopped = timer.stop_time(shown.minutes)
      given.timer is some(step)
        and shown.minutes % step == 0
        and (given.target == given.start or any earlier: F64 {
          any count: Size {
            0.0 <= earlier < stopped and sphere.has_reached_target(given.problem(), earlier, count)
          }
        })
        and if given.surface_limit is some(temperature) {
          sphere.surface_keeps(given.problem(), stopped, temperature, given.warming)
        }
    }
  }

  // A time is only ever for warming if that was asked for, and for cooling if it wasn't.
  claim before Console.print(_) {
    any cli.read<Options> returned given {
      if given.warming {
        given.start <= given.target < given.air
      } else {
        given.air < given.target <= given.start
      }
    }
  }

  // A cooling time in air below 0 °C either keeps a limit, or comes after a warning of freezing.
  claim before Console.print(_) {
    any cli.read<Options> returned given {
      if given.air < 0.0 and given.air < given.start {
        warn_of_freezing called or any cooling.estimate(_, _) returned found {
          given.surface_limit is some(temperature)
            and sphere.surface_keeps(given.problem(), found.seconds, temperature, false)
        }
      }
    }
  }

  // No other answer gets that warning, and nor does a refusal.
  claim after warn_of_freezing() returned _ { result == 0 and Console.print called }
  claim before warn_of_freezing() {
    any cli.read<Options> returned given {
      given.air < 0.0 and given.surface_limit is none and not given.warming
    }
  }

  // Air on the wrong side is refused before the target or the tolerance is looked at. No other is.
  claim after cli.read<Options> returned given {
    is_wrong_side = if given.warming { given.air < given.start } else { given.air > given.start }
    if is_wrong_side {
      result == 2 and reasons.air_on_wrong_side called and cooling.estimate never called
    } else {
      cooling.estimate called and reasons.air_on_wrong_side never called
    }
  }

  // The options are always read, and an estimate that succeeds is always printed, unless the limit,
  // the chart or the timer is refused.
  claim cli.read<Options> called
  claim not (cooling.estimate returned _) or Console.print called or Options.extra_lines failed _

  options = cli.read<Options>("cooltime") catch e { return cli.report(e) }
  problem = options.problem()
  direction = options.direction()
  if problem.goes_against(direction) {
    return refuse(2, reasons.air_on_wrong_side(problem, direction))
  }

  estimate = cooling.estimate(problem, options.tolerance) catch refusal {
    return refuse(exit_code(refusal), reasons.no_estimate(problem, options.tolerance, refusal))
  }

  extra_lines = options.extra_lines(estimate) catch e {
    return match e {
      LimitOnWrongSide(refused) => refuse(2, reasons.limit_on_wrong_side(problem, refused))
      LimitPassed(refused) => refuse(3, reasons.limit_passed(refused, options.suggested_air()))
      ChartTooLong(refused) => refuse(2, reasons.chart_too_long(refused))
      SettingTooLong(refused) => refuse(2, reasons.setting_too_long(refused))
      Inexact(refused) => refuse(1, reasons.inexact(refused))
    }
  }

  if problem.air < 0.0 and options.surface_limit is none and not options.warming {
    warn_of_freezing()
  }

  Console.print(report.answer(problem, options.tolerance, estimate) + extra_lines)
  0
}
