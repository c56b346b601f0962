// The cooling chart: the fruit's temperatures at even steps, up to the time that's given.
import ./problem { Minutes, Positive, Problem }
import ./reading { Reading }
import ./sphere
import ./thermometer { Thermometer }

pub const max_rows = 1000

pub data Temperatures { center: Reading, average: Reading, surface: Reading }

// The rows are for 0, `step`, 2 `step` and so on, and are followed by `end`.
pub data Chart { step: Minutes, rows: List<Temperatures>, end: Temperatures }

spec fn Temperatures.are_for(self, problem: Problem, tolerance: Positive, seconds: F64) -> Bool {
  sphere.is_shown_by(problem, tolerance, :center, seconds, @center)
    and sphere.is_shown_by(problem, tolerance, :average, seconds, @average)
    and sphere.is_shown_by(problem, tolerance, :surface, seconds, @surface)
}

// Each row has the temperatures for its own time.
pub spec fn Chart.is_for(self, problem: Problem, tolerance: Positive, seconds: F64) -> Bool {
  @end.are_for(problem, tolerance, seconds) and @rows.size < 1000 and every index, row in @rows {
    row.are_for(problem, tolerance, F64(60 * i128(index) * @step))
  }
}

pub data ChartTooLong { step: Minutes }

pub fn Chart.new(problem: Problem, tolerance: Positive, seconds: F64, step: Minutes) -> Chart {
  claim terminates
  claim if succeeds {
    result.step == step and result.is_for(problem, tolerance, seconds)
  }

  count = multiples_before(seconds, step) else fail ChartTooLong { step }
  var thermometer = Thermometer.new(problem, tolerance)

  // An earlier time takes more terms. So going backward, no row sums more than it needs, and the
  // end has just the terms that the surface has when it's measured alone.
  end = temperatures_at(edit thermometer, seconds)
  var rows = List<Temperatures>()
  for index in reverse 0..count {
    invariant every at, row in rows {
      row.are_for(problem, tolerance, F64(60 * i128(index + at) * step))
    }

    rows.insert(0, temperatures_at(edit thermometer, F64(i128(index) * step * 60)))
  }

  Chart { step, rows, end }
}

// How many multiples of the step, from 0, are strictly before the time as it prints. It's none if
// they'd leave no room for `end`.
fn multiples_before(seconds: F64, step: Minutes) -> Size? {
  claim if result is some(count) { count < max_rows }

  // Past 2^53, the float isn't quite the number that it prints as, so this goes by the digits.
  whole_seconds = i128.parse(seconds.ceil().without_exponent()) catch _ { return none }
  step_seconds = i128(step) * 60
  if whole_seconds > step_seconds * (max_rows - 1) { return none }
  Size.of((whole_seconds + step_seconds - 1) / step_seconds)
}

fn temperatures_at(edit thermometer: Thermometer, seconds: F64) -> Temperatures {
  Temperatures {
    center: thermometer.measure(:center, seconds).reading,
    average: thermometer.measure(:average, seconds).reading,
    surface: thermometer.measure(:surface, seconds).reading,
  }
}
