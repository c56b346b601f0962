// What the operator asks for, and the answer or the refusal that it gets.
import cli
import ./chart { Chart }
import ./cooling { Estimate }
import ./limit { Limit }
import ./problem { Celsius, Direction, Minutes, Positive, Problem }
import ./reading { Reading }
import ./sphere
import ./suggestion { Request }
import ./timer { Timer }

// Estimates how long the center of a round fruit takes to reach a target temperature.
pub data Options {
  radius: Positive,                // the fruit's radius, in m
  conductivity: Positive,          // its thermal conductivity, in W/(m K)
  diffusivity: Positive,           // its thermal diffusivity, in m²/s
  transfer_coefficient: Positive,  // the surface heat transfer coefficient, in W/(m² K)
  start: Celsius,                  // the fruit's starting temperature, in °C
  air: Celsius,                    // the air temperature, in °C
  target: Celsius,                 // the temperature for the center to reach, in °C
  tolerance: Positive = 0.01,      // the largest temperature error to accept, in °C
  warming: Bool,                   // warm the fruit, in air that's warmer than it is
  surface_limit: Celsius?,         // the coldest (or warmest) that the surface may get, in °C
  chart: Minutes?,                 // list the center, average and surface every N whole minutes
  timer: Minutes?,                 // give the setting for a timer with steps of N whole minutes
}

Options is cli.Cli

pub fn Options.problem(self) -> Problem {
  Problem {
    radius: @radius,
    conductivity: @conductivity,
    diffusivity: @diffusivity,
    transfer_coefficient: @transfer_coefficient,
    start: @start,
    air: @air,
    target: @target,
  }
}

pub fn Options.direction(self) -> Direction {
  if @warming { :warming } else { :cooling }
}

pub fn Options.limit(self) -> Limit? {
  Limit { temperature: try @surface_limit, direction: @direction() }
}

pub fn Options.request(self, limit: Limit) -> Request {
  // main's claims use this too, so they wouldn't catch a slip in it.
  claim identical(result.problem, @problem()) and result.tolerance == @tolerance
  claim identical(result.limit, limit) and result.timer_step == @timer

  Request { problem: @problem(), tolerance: @tolerance, limit, timer_step: @timer }
}

// Each optional part is there if its option was given.
pub data Answer {
  estimate: Estimate,
  surface: Reading? = none,
  chart: Chart? = none,
  timer: Timer? = none,
}

// The air would take the fruit against the direction that was asked for.
pub data AirOnWrongSide { direction: Direction }

// Makes every check on the options together, in the order that NOTES.md gives. A failure is a
// refusal.
pub fn Options.answer_or_refuse(self) -> Answer {
  claim if succeeds {
    (result.surface is none) == (@surface_limit is none)
      and (result.chart is none) == (@chart is none)
      and (result.timer is none) == (@timer is none)
  }

  claim if succeeds and @surface_limit is some(temperature) {
    sphere.surface_keeps(@problem(), result.estimate.seconds, temperature, @warming)
  }

  claim if succeeds and result.surface is some(shown) {
    sphere.is_shown_by(@problem(), @tolerance, :surface, result.estimate.seconds, shown)
  }

  claim if succeeds and result.chart is some(shown) {
    @chart == shown.step and shown.is_for(@problem(), @tolerance, result.estimate.seconds)
  }

  claim if succeeds and result.timer is some(shown) {
    stopped = timer.stop_time(shown.minutes)
    @timer is some(step)
      and timer.is_rounded_up(shown.minutes, result.estimate.seconds, step)
      and sphere.is_shown_by(@problem(), @tolerance, :center, stopped, shown.center)
  }

  // Without those three options, a time that's found is never refused.
  claim if @surface_limit is none and @chart is none and @timer is none {
    succeeds or not (cooling.estimate returned _)
  }

  problem = @problem()
  if problem.goes_against(@direction()) { fail AirOnWrongSide { direction: @direction() } }

  var answer = Answer { estimate: cooling.estimate(problem, @tolerance) }
  seconds = answer.estimate.seconds
  if @limit() is some(limit) { answer.surface = limit.check(problem, @tolerance, seconds) }
  if @chart is some(step) { answer.chart = Chart.new(problem, @tolerance, seconds, step) }
  if @timer is some(step) {
    timer = Timer.new(problem, @tolerance, seconds, step)
    if @limit() is some(limit) { limit.check_setting(problem, @tolerance, timer.minutes) }
    answer.timer = timer
  }

  answer
}

// The model leaves out freezing, and a limit is the operator's way to rule it out.
pub fn Options.risks_freezing(self) -> Bool {
  @air < 0.0 and @surface_limit is none and not @warming
}

// For claims and tests: whether the same command, with this air and less any chart, gets an answer.
// It checks `Request.works_in`, so the two are kept apart. It isn't a spec function, so a claim may
// suppose that it returns.
pub fn Options.works_in(self, air: F64) -> Bool {
  changed = Options { ..self, air: Celsius.of(air) else return false, chart: none }
  _ = changed.answer_or_refuse() catch _ { return false }
  true
}

// The search for air judges it just as the command does.
proof fn search_agrees(options: Options, limit: Limit, air: F64) {
  require options.limit() is some(given) and identical(given, limit)

  claim options.request(limit).works_in(air) == options.works_in(air)
}

pub fn Options.suggested_air(self) -> F64? {
  claim if result is some(air) and @works_in(air) returns works { works }

  limit = try @limit()
  air = try @request(limit).suggested_air()
  proof search_agrees(self, limit, air)
  air
}
