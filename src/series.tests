import ./precise

fn Interval.is_near(self, x: F64, tolerance: F64) -> Bool {
  @low.is_near(x, tolerance) and @high.is_near(x, tolerance)
}

// From 0.001 to 1,000, evenly in the logarithm.
type BiotStep = Int where -300 <= it <= 300

fn biot_of(step: BiotStep) -> Interval { exactly(F64(10).pow(F64(step) / 100.0)) }

test "the first term matches the textbook table" {
  (biot, eigenvalue, size) = each(
    (0.01, 0.1730, 1.0030),
    (0.1, 0.5423, 1.0298),
    (1.0, 1.5708, 1.2732),
    (5.0, 2.5704, 1.7870),
    (10.0, 2.8363, 1.9249),
    (100.0, 3.1102, 1.9990),
  )
  first = term(exactly(biot), 0)
  expect first.eigenvalue.is_near(eigenvalue, 0.00005)
  expect first.coefficient.is_near(size, 0.00005)
}

test "each term fits the textbook formulas, and the coefficients fall" (step: BiotStep) {
  biot = biot_of(step)
  for index in 0..12 {
    found = term(biot, index)
    x = found.eigenvalue.low
    expect F64(index) * pi < x and found.eigenvalue.high < F64(index + 1) * pi
    expect biot.is_near(1.0 - x / x.tan(), 1e-7 * biot.low)

    textbook = 4.0 * (x.sin() - x * x.cos()) / (2.0 * x - (2.0 * x).sin())
    expect found.coefficient.is_near(if index % 2 == 0 { textbook } else { -textbook }, 1e-10)
    if index >= 1 {
      expect term(biot, index + 1).coefficient.high < found.coefficient.low
    }
  }
}

test "the extremes of the Biot number keep their precision" {
  lumped = term(exactly(3e-200), 0)
  expect lumped.eigenvalue.is_near(3e-100, 1e-114)
  expect lumped.coefficient.is_near(1.0, 1e-13)

  fixed_surface = term(exactly(1e300), 2)
  expect fixed_surface.eigenvalue.is_near(3.0 * pi, 1e-13)
  expect fixed_surface.coefficient.is_near(2.0, 1e-13)
}

test "the continued fraction contains the exact value, wherever it's cut off" {
  x = each(1e-9, 0.1, 1.0, pi / 2.0, 2.5, 3.1, pi)
  exact = precise.of(x).one_minus_x_cot_x()
  for levels in 4..=16 { expect exact.is_in(one_minus_x_cot_x(x, levels)) }
}

test "multiples of π are contained" {
  for n in 0..100 {
    expect precise.pi().times(precise.whole(n)).is_in(times_pi(n))
  }
}

test "the Biot number for an angle contains the exact one" (part: u16) {
  angle = pi * (F64(part) + 1.0) / 65536.0
  for index in [0, 1, 2, 11] {
    eigenvalue = precise.pi().times(precise.whole(index)).plus(precise.of(angle))
    expect eigenvalue.one_minus_x_cot_x().is_in(biot_for(index, angle))
  }
}

test "each eigenvalue's ends are on either side of the exact root" (step: BiotStep, width: u8) {
  narrow = biot_of(step)
  biot = between(narrow.low, narrow.low * (1.0 + F64(width) * 1e-15))
  for index in [0, 1, 2, 11] {
    found = find_eigenvalue(biot, index)
    expect precise.of(found.low).one_minus_x_cot_x().is_at_most(precise.of(biot.low))
    expect precise.of(biot.high).is_at_most(precise.of(found.high).one_minus_x_cot_x())
  }
}

test "an angle that no float can tell from 0 or π is still contained" {
  expect find_angle(exactly(5e-324), 0).low == 0.0
  expect precise.pi().is_in(find_angle(exactly(1e300), each(0, 1, 11)))
}

// For a Biot number of 1, the method of images gives the answer with no eigenvalues.
fn remaining_by_images(fourier: F64) -> F64 {
  var remaining = 1.0, sign = -1.0
  for image in 0..100 {
    remaining += 2.0 * sign * (F64(2 * image + 1) / (2.0 * fourier.sqrt())).erfc()
    sign = -sign
  }

  remaining
}

test "the sum and the terms left out contain the exact answer" {
  fourier = each(0.0001, 0.003, 0.02, 0.1, 0.5, 2.0)
  exact = remaining_by_images(fourier)
  var series = Series.new(exactly(1.0))
  for pair in 0..15 {
    expect series.term_count() == 2 * pair + 1
    whole = series.sum_at(exactly(fourier)).plus(series.omitted_at(exactly(fourier)))

    // The images are summed in plain floats, with an error of their own.
    expect whole.low - 1e-15 <= exact <= whole.high + 1e-15
    series.add_two_terms()
  }
}

test "the bound is the size of the first term left out" {
  second_term = 4.0 / (3.0 * pi) * (-2.25 * pi * pi * 0.1).exp()
  expect Series.new(exactly(1.0)).omitted_at(exactly(0.1)).low.is_near(-second_term, 1e-14)
}

test "the weights fit the textbook formulas, and never add up to more than 1" (step: BiotStep) {
  biot = biot_of(step)
  var surface_total = 0.0, average_total = 0.0
  for index in 0..12 {
    eigenvalue = term(biot, index).eigenvalue
    x = eigenvalue.low
    textbook = 4.0 * (x.sin() - x * x.cos()) / (2.0 * x - (2.0 * x).sin())
    surface = weight(:surface, biot, eigenvalue)
    average = weight(:average, biot, eigenvalue)
    expect surface.is_near(textbook * x.sin() / x, 1e-10)
    expect average.is_near(textbook * 3.0 * (x.sin() - x * x.cos()) / x.powi(3), 1e-10)
    expect surface.low > 0.0 and average.low > 0.0
    surface_total += surface.low
    average_total += average.low
  }

  expect surface_total <= 1.0 and average_total <= 1.0
}

test "the weights keep their precision at the extremes of the Biot number" {
  lumped = Series.new(exactly(3e-200))
  expect lumped.remaining_at(each(Place.all), exactly(1e199)).is_near((-0.9).exp(), 1e-13)

  fixed_surface = Series.new(exactly(1e300))
  expect fixed_surface.remaining_at(:surface, exactly(1.0)).is_near(0.0, 1e-16)
  expect fixed_surface.remaining_at(:average, exactly(1.0))
    .is_near(6.0 / (pi * pi) * (-pi * pi).exp(), 1e-16)
}

// For a Biot number of 1, the nearest image is all that matters until Fo is about 0.02. These early
// times are the hard ones, where the terms left out come to many times the first of them.
test "each place's range contains the exact answer, with few terms or many" {
  fourier = each(0.00001, 0.0003, 0.003, 0.02)
  (place, exact) = each(
    (Place.center, remaining_by_images(fourier)),
    (Place.average, 1.0 - 3.0 * fourier + 4.0 * fourier * (fourier / pi).sqrt()),
    (Place.surface, 1.0 - 2.0 * (fourier / pi).sqrt()),
  )
  var series = Series.new(exactly(1.0))
  while series.omitted_decay(exactly(fourier)) > 1e-13 {
    whole = series.remaining_at(place, exactly(fourier))
    expect whole.low - 1e-15 <= exact <= whole.high + 1e-15
    series.add_two_terms()
  }

  expect series.remaining_at(place, exactly(fourier)).is_near(exact, 1e-11)
}
