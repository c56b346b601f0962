// The words of an answer. Those of a refusal are in reasons.stet.
import ./chart { Chart, Temperatures }
import ./command { Answer, Options }
import ./cooling { Estimate }
import ./figures
import ./limit { Limit }
import ./problem { Problem }
import ./reading { Reading }
import ./timer { SettingMinutes, Timer }

pub fn answer(options: Options, found: Answer) -> Text {
  // The five lines about the center come first, and only the answer's other parts add to them.
  claim result.starts_with(center(options.problem(), options.tolerance, found.estimate))
  claim if found.surface is none and found.timer is none and found.chart is none {
    result == center(options.problem(), options.tolerance, found.estimate)
  }

  claim before surface(shown, _) { found.surface == shown }
  claim before timer(shown) { found.timer == shown }
  claim before chart(shown, tolerance) { found.chart == shown and tolerance == options.tolerance }
  claim if found.timer is not none { timer called }

  var added = ""
  if found.surface is some(shown) and options.limit() is some(limit) {
    added.add("\n{surface(shown, limit)}")
  }

  if found.timer is some(shown) { added.add("\n{timer(shown)}") }
  if found.chart is some(shown) { added.add("\n\n{chart(shown, options.tolerance)}") }
  center(options.problem(), options.tolerance, found.estimate) + added
}

fn center(problem: Problem, tolerance: F64, estimate: Estimate) -> Text {
  """
    Time for the center to reach {problem.target} °C: {duration(estimate.seconds)}
    Biot number: {figures.nearest(estimate.biot, 4)}
    Series terms used: {estimate.term_count}
    Error from the terms left out: at most {estimate.omitted_error} °C
    Error including rounding: at most {estimate.total_error} °C (tolerance {tolerance} °C)
    """
}

// The hours and minutes aren't rounded. A small fruit can cool by degrees in a minute, and the
// bounds only hold for this one time.
fn duration(seconds: F64) -> Text {
  plain = "{seconds}"
  (hours, minutes, whole_seconds) = clock_parts(seconds) else return "{plain} s"
  shown_hours = if hours > 0 { "{hours} h " } else { "" }

  // The decimals are copied as text, since a subtraction would change them.
  decimals = plain[plain.find_or_end('.')..]
  "{plain} s ({shown_hours}{minutes} min {whole_seconds}{decimals} s)"
}

// The whole hours, minutes and seconds, for times from just over a minute to a billion minutes.
fn clock_parts(seconds: F64) -> (Int, Int, Int)? {
  claim (result is not none) == (60.0 < seconds <= 60e9)
  claim if result is some((hours, minutes, rest)) {
    hours >= 0 and 0 <= minutes < 60 and 0 <= rest < 60
  }

  // They add up to the time, apart from its decimals.
  claim if result is some((hours, minutes, rest)) {
    F64(3600 * hours + 60 * minutes + rest) == seconds.floor()
  }

  if not (60.0 < seconds <= 60e9) { return none }
  whole = Int(seconds.floor())
  (whole / 3600, whole / 60 % 60, whole % 60)
}

pub const may_freeze = "in air below 0 °C the fruit may freeze, which this estimate leaves out. "
  + "Give its freezing point as --surface-limit to check"

fn surface(temperature: Reading, kept: Limit) -> Text {
  "Surface at that time: {temperature} °C (limit {kept.temperature} °C)"
}

fn chart(shown: Chart, tolerance: F64) -> Text {
  var text = "Temperatures in °C, each within {tolerance} °C:\nMinutes\tCenter\tAverage\tSurface\n"
  for index, row in shown.rows { text.add("{i128(index) * shown.step}\t{columns(row)}\n") }
  text + "end\t{columns(shown.end)}"
}

fn columns(row: Temperatures) -> Text { "{row.center}\t{row.average}\t{row.surface}" }

fn timer(shown: Timer) -> Text {
  "Set the timer to {setting(shown.minutes)} (center then {shown.center} °C)"
}

pub fn setting(minutes: SettingMinutes) -> Text {
  if minutes < 60 { "{minutes} min" } else { "{minutes / 60} h {minutes % 60} min" }
}
