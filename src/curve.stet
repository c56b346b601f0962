// The series, scaled to one fruit in its air. A gap is a distance from the air temperature, so it's
// positive whether the fruit cools or warms.
import ./interval { Interval, around }
import ./problem { Positive, Problem }
import ./series { Place, Series }
import ./sphere

// The fruit's temperature over time, by the terms that have been added so far.
pub type Curve {
  series: Series,
  pub readonly biot: Positive,  // The low end of its range.
  fourier_per_second: Interval,
  start_gap: Interval,
  pub readonly target_gap: Interval,
}

pub spec fn Curve.is_for(self, problem: Problem) -> Bool {
  identical(@series.biot, sphere.biot(problem))
    and @biot == sphere.biot(problem).low
    and identical(@start_gap, sphere.gap(problem, problem.start))
    and identical(@target_gap, sphere.gap(problem, problem.target))
    and every seconds: F64 {
      identical(@fourier_at(seconds), sphere.fourier(problem, seconds))
    }
}

// Each input is widened to contain the decimal that was typed. There's no curve if the Biot number
// overflows or underflows.
pub fn Curve.of(problem: Problem) -> Curve? {
  claim if result is some(curve) { curve.is_for(problem) }

  radius = around(problem.radius)
  biot = around(problem.transfer_coefficient).times(radius).over(around(problem.conductivity))
  if not (biot.low > 0.0 and biot.high.is_finite()) { return none }
  Curve {
    series: Series.new(biot),
    biot: biot.low,
    fourier_per_second: around(problem.diffusivity).over(radius).over(radius),
    start_gap: gap(problem.start, problem.air),
    target_gap: gap(problem.target, problem.air),
  }
}

fn gap(temperature: F64, air: F64) -> Interval {
  around(max(temperature, air)).minus(around(min(temperature, air)))
}

fn Curve.fourier_at(self, seconds: F64) -> Interval { @fourier_per_second.times(around(seconds)) }

pub fn Curve.biot_range(self) -> Interval { @series.biot }

// The center's gap, by just the terms so far.
pub fn Curve.summed_gap_at(self, seconds: F64) -> Interval {
  @start_gap.times(@series.sum_at(@fourier_at(seconds)))
}

// What the terms that are left out add to that.
pub fn Curve.omitted_gap_at(self, seconds: F64) -> Interval {
  @start_gap.times(@series.omitted_at(@fourier_at(seconds)))
}

// Contains the true gap at a place, however few terms there are.
pub fn Curve.whole_gap_at(self, place: Place, seconds: F64) -> Interval {
  @start_gap.times(@series.remaining_at(place, @fourier_at(seconds)))
}

pub fn Curve.term_count(self) -> Size { @series.term_count() }

pub fn Curve.add_two_terms(edit self) { @series.add_two_terms() }

// Adds terms until those that are left out come to about `negligible` °C or less, at any place.
pub fn Curve.refine(edit self, seconds: F64, negligible: F64) {
  claim terminates
  claim every problem: Problem {
    if (old self).is_for(problem) { @is_for(problem) }
  }

  fourier = @fourier_at(seconds)
  var previous_decay = F64.infinity()
  loop {
    decreases previous_decay.ordered_bits()

    decay = @series.omitted_decay(fourier)
    if @start_gap.high * decay <= negligible or not (decay < previous_decay) { return }
    previous_decay = decay
    @series.add_two_terms()
  }
}
