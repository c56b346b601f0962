import math { pi }
import ./problem { melon }

fn measured(problem: Problem, tolerance: Positive, place: Place, seconds: F64) -> Measurement {
  var thermometer = Thermometer.new(problem, tolerance)
  thermometer.measure(place, seconds)
}

test "at time 0, every place is at the starting temperature" {
  expect "{measured(melon, 1e-12, each(Place.all), 0.0).reading}" == "30.000000000000"
}

// With a Biot number of 1, the surface's early temperatures have a closed form.
test "an early time gets all the terms that it needs, whether the fruit cools or warms" {
  air = each(2.0, 58.0)
  seconds = each(0.5, 60.0, 600.0)
  fourier = 1.4e-7 * seconds / 0.0064
  exact = 30.0 + (air - 30.0) * 2.0 * (fourier / pi).sqrt()
  found = measured(Problem { ..melon, transfer_coefficient: 7.5, air }, 1e-8, :surface, seconds)
  expect found.range.low <= exact <= found.range.high
  expect "{found.reading}" == exact.to_fixed(8)
}

test "a coarse tolerance still gets two true decimals" {
  hydrocooled = Problem { ..melon, transfer_coefficient: 600.0, air: 1.0 }
  expect Place.all.map(place => "{measured(hydrocooled, 100.0, place, 1800.0).reading}")
    == ["29.75", "14.58", "1.69"]
}

test "decimals that are lost in rounding aren't shown" {
  expect measured(melon, 1e-15, each(Place.all), each(0.0, 3600.0)) fails Inexact { decimals: 15 }
  expect measured(Problem { ..melon, start: 1e20 }, 1e10, :center, 0.0) fails Inexact {
    decimals: 2,
  }
}
