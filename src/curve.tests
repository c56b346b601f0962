import ./precise { Fraction }
import ./problem { melon }

fn curve_for(problem: Problem) -> Curve {
  Curve.of(problem) else panic("the Biot number is in range")
}

// A number as it's typed, and as it's read.
data Typed { exact: Fraction, float: F64 }

fn typed(digits: Int, exponent: Int) -> Typed {
  Typed { exact: precise.decimal(digits, exponent), float: F64.from_decimal(digits, exponent) }
}

// Floats as small as these have only a few figures, so outward rounding can't hide a misread input.
test "the Biot and Fourier numbers contain those of the numbers as typed" {
  coarse = typed(each(101, 103), -323)
  (radius, conductivity, diffusivity, transfer, seconds) = each(
    (coarse, typed(1, 0), typed(1, -300), typed(1, 300), typed(1, -300)),
    (typed(1, 0), coarse, coarse, typed(1, -300), typed(1, 300)),
    (typed(1, -100), typed(1, -200), typed(1, 100), typed(1, 0), coarse),
    (typed(1, 100), typed(1, -200), typed(1, 0), coarse, typed(1, 0)),
  )
  curve = curve_for(Problem {
    ..melon,
    radius: radius.float,
    conductivity: conductivity.float,
    diffusivity: diffusivity.float,
    transfer_coefficient: transfer.float,
  })

  expect transfer.exact.times(radius.exact).over(conductivity.exact).is_in(curve.series.biot)

  fourier = diffusivity.exact.times(seconds.exact).over(radius.exact.times(radius.exact))
  expect fourier.is_in(curve.fourier_at(seconds.float))
}

test "a gap contains the difference of the temperatures as typed" (tenths: u16, apart: i8) {
  air = typed(tenths, -1)
  temperature = typed(Int(tenths) + apart, -1)
  expect precise.decimal(Int(apart).abs(), -1).is_in(gap(temperature.float, air.float))
}

// Steps the heat equation forward on a unit sphere's shells, with no use of the series. Returns the
// fraction of the starting difference that remains at a place.
pub fn remaining_by_shells(biot: F64, fourier: F64, place: Place = :center) -> F64 {
  shells = 40
  width = 1.0 / F64(shells)
  steps = Int((fourier * 8.0 / (width * width)).ceil())
  var remaining = List.filled(shells + 1, 1.0)
  var average = 1.0
  for _ in 0..steps {
    var inflow = 0.0
    average = 0.0
    for i in 0..=shells {
      inner = max(F64(i) - 0.5, 0.0) * width
      outer = min((F64(i) + 0.5) * width, 1.0)
      flux = if i < shells {
        (remaining[i] - remaining[i + 1]) / width
      } else {
        biot * remaining[i]
      }

      outflow = flux * outer * outer
      volume = (outer.powi(3) - inner.powi(3)) / 3.0
      remaining[i] += (inflow - outflow) / volume * fourier / F64(steps)
      average += 3.0 * volume * remaining[i]
      inflow = outflow
    }
  }

  match place {
    :center => remaining[0]
    :average => average
    :surface => remaining[shells]
  }
}

test "each place's gap agrees with a direct solution of the heat equation" {
  transfer_coefficient = each(2.0, 25.0, 400.0)
  place = each(Place.all)
  seconds = each(1800.0, 9000.0)
  var curve = curve_for(Problem { ..melon, transfer_coefficient })
  curve.refine(seconds, 1e-6)
  found = curve.whole_gap_at(place, seconds)
  biot = transfer_coefficient * 0.08 / 0.6
  expect found.high - found.low <= 2e-6
  expect found.low.is_near(28.0 * remaining_by_shells(biot, 1.4e-7 * seconds / 0.0064, place), 0.02)
}
