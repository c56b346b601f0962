// The series for the temperatures in a sphere. With Biot number Bi and Fourier number Fo, the
// fraction of the starting difference from the air that remains at the center is
//
//     a(1) - a(2) + a(3) - ...,  where a(n) = C(n) exp(-λ(n)² Fo).
//
// λ(n) is the root of 1 - λ cot λ = Bi between (n - 1)π and nπ. C(n) is the size of the textbook
// coefficient 4 (sin λ - λ cos λ) / (2λ - sin 2λ), and putting that equation into it gives
//
//     C = 2 Bi sqrt(λ² + (Bi - 1)²) / (λ² + Bi (Bi - 1)).
//
// The bound on the terms left out: as a function of λ², C has a slope with the sign of
// -(λ² + (Bi - 1)(Bi - 2)). That product is at least -1/4, and λ(n) > π from n = 2 on, so C(n)
// falls from there, and a(n) falls to zero. What's left after any term is thus an alternating
// series of shrinking terms, whose sum lies between zero and its own first term.
//
// At the surface, each textbook term is multiplied by sin λ / λ, and for the average by volume, by
// 3 (sin λ - λ cos λ) / λ³. Either fraction is then the sum of W(n) exp(-λ(n)² Fo), where
// q = λ² / Bi and
//
//     W = 2 / (q + Bi - 1) for the surface,  W = 6 / (q (q + Bi - 1)) for the average.
//
// These terms don't alternate, so they need another bound. Every weight W is positive, and they add
// up to 1, since the whole difference remains at Fo = 0. The eigenvalues rise, so the terms left
// out come to between zero and exp(-λ² Fo), with the λ of the first of them.
import math { pi }
import ./interval { Interval, around, between, exactly, next_up }
import ./search

// The parts of a term that don't depend on the time: λ and C above.
pub data Term { eigenvalue: Interval, coefficient: Interval }

pub type Place = center | average | surface

fn Term.decay_at(self, fourier: Interval) -> Interval {
  @eigenvalue.squared().times(fourier).negated().exp()
}

fn Term.size_at(self, fourier: Interval) -> Interval { @coefficient.times(@decay_at(fourier)) }

// For claims: a(index + 1), which depends on no Series.
pub spec fn term_size(biot: Interval, fourier: Interval, index: Size) -> Interval {
  Term { eigenvalue, coefficient } = term(biot, index)
  coefficient.times(eigenvalue.squared().times(fourier).negated().exp())
}

// For claims: the terms whose indexes are in from..count, with their signs.
pub spec fn partial_sum(biot: Interval, fourier: Interval, from: Size, count: Size) -> Interval {
  decreases count - from

  if from >= count { return exactly(0.0) }
  later = partial_sum(biot, fourier, from + 1, count)
  size = term_size(biot, fourier, from)
  later.plus(if from % 2 == 0 { size } else { size.negated() })
}

// For claims: the surface's or the average's terms whose indexes are in from..count, and the bound
// on all that follow them.
pub spec fn weighted_sum(
  place: Place,
  biot: Interval,
  fourier: Interval,
  from: Size,
  count: Size,
) -> Interval {
  decreases count - from

  eigenvalue = term(biot, from).eigenvalue
  decay = eigenvalue.squared().times(fourier).negated().exp()
  if from >= count { return between(0.0, decay.magnitude()) }
  weighted_sum(place, biot, fourier, from + 1, count)
    .plus(weight(place, biot, eigenvalue).times(decay))
}

// For claims: an odd count of terms, and the bound on the rest.
pub spec fn whole_sum(place: Place, biot: Interval, fourier: Interval, count: Size) -> Interval {
  if place != :center { return weighted_sum(place, biot, fourier, 0, count) }
  omitted = between(-term_size(biot, fourier, count).magnitude(), 0.0)
  partial_sum(biot, fourier, 0, count).plus(omitted)
}

// The first terms of the series. The last one held is the first one left out of the sum. The count
// that's summed is always odd, so the sum is never below the whole series.
pub type Series { pub readonly biot: Interval, terms: List<Term> }
  where terms.size >= 2, terms.size % 2 == 0
  claim every index, held in @terms { identical(held, term(@biot, index)) }

pub fn Series.new(biot: Interval) -> Series {
  Series { biot, terms: [term(biot, 0), term(biot, 1)] }
}

pub fn Series.add_two_terms(edit self) {
  @terms += [term(@biot, @terms.size), term(@biot, @terms.size + 1)]
}

pub fn Series.term_count(self) -> Int {
  claim result % 2 == 1

  @terms.size - 1
}

pub fn Series.sum_at(self, fourier: Interval) -> Interval {
  claim identical(result, partial_sum(@biot, fourier, 0, @term_count()))

  var sum = exactly(0.0)

  // Adding the smallest terms first loses the least to rounding.
  for index in reverse 0..@term_count() {
    invariant identical(sum, partial_sum(@biot, fourier, index, @term_count()))

    size = @terms[index].size_at(fourier)
    sum = if index % 2 == 0 { sum.plus(size) } else { sum.minus(size) }
  }

  sum
}

// Contains the sum of all the terms that sum_at leaves out.
pub fn Series.omitted_at(self, fourier: Interval) -> Interval {
  claim result.low == -term_size(@biot, fourier, @term_count()).magnitude() and result.high == 0.0

  between(-@terms[@term_count()].size_at(fourier).magnitude(), 0.0)
}

// At least exp(-λ² Fo), for the first term left out.
pub fn Series.omitted_decay(self, fourier: Interval) -> F64 {
  @terms[@term_count()].decay_at(fourier).magnitude()
}

// Contains the sum of the whole series for a place, including the terms left out.
pub fn Series.remaining_at(self, place: Place, fourier: Interval) -> Interval {
  claim identical(result, whole_sum(place, @biot, fourier, @term_count()))

  if place == :center { return @sum_at(fourier).plus(@omitted_at(fourier)) }
  var sum = between(0.0, @omitted_decay(fourier))
  for index in reverse 0..@term_count() {
    invariant identical(sum, weighted_sum(place, @biot, fourier, index, @term_count()))

    held = @terms[index]
    sum = sum.plus(weight(place, @biot, held.eigenvalue).times(held.decay_at(fourier)))
  }

  sum
}

// W above, for the surface or else the average. Nothing in it squares the Biot number, which could
// overflow.
fn weight(place: Place, biot: Interval, eigenvalue: Interval) -> Interval {
  q = eigenvalue.squared().over(biot)
  divisor = q.plus(biot.minus(exactly(1.0)))
  if place == :surface { exactly(2.0).over(divisor) } else { exactly(6.0).over(q.times(divisor)) }
}

// The first term has index 0.
fn term(biot: Interval, index: Int) -> Term {
  eigenvalue = find_eigenvalue(biot, index)
  Term { eigenvalue, coefficient: coefficient(biot, eigenvalue) }
}

// Writes λ as index π + angle.
fn find_eigenvalue(biot: Interval, index: Int) -> Interval {
  times_pi(index).plus(find_angle(biot, index))
}

// The float pi is below π, and this is the next one. So every angle that's tried is below π too.
const above_pi = next_up(pi)

// The Biot number rises with the angle from 0 to π, so the root is between an angle where it's
// surely too low and one where it's surely too high.
fn find_angle(biot: Interval, index: Int) -> Interval {
  claim result.low == 0.0 or biot_for(index, result.low).high < biot.low
  claim result.high == above_pi or biot_for(index, result.high).low > biot.high
  claim 0.0 <= result.low and result.high <= above_pi

  low = search.boundary(0.0, above_pi, angle => biot_for(index, angle).high >= biot.low).before
  high = search.boundary(low, above_pi, angle => biot_for(index, angle).low > biot.high).after
  between(low, high)
}

fn times_pi(n: Int) -> Interval { around(pi).times(exactly(F64(n))) }

// 1 - λ cot λ, for λ = index π + angle.
fn biot_for(index: Int, angle: F64) -> Interval {
  first_part = one_minus_x_cot_x(angle)

  // A zero that's rounded outward, times a tiny angle's cotangent, could swamp a tiny Biot number.
  if index == 0 { return first_part }
  cotangent = exactly(1.0).minus(first_part).over(exactly(angle))
  first_part.minus(times_pi(index).times(cotangent))
}

// The levels past the nth come to less than 1 if π² / (2n + 3 - 1) does, which is from n = 4 on.
// Sixteen leave a tail that's far below rounding, so it takes fewer for a test to see it.
type Levels = Int where 4 <= it <= 16

// Lambert's continued fraction x² / (3 - x² / (5 - x² / (7 - ...))), for 0 < x < π. Unlike the
// plain formula, it keeps its precision for the small x that a small Biot number gives.
fn one_minus_x_cot_x(x: F64, levels: Levels = 16) -> Interval {
  square = exactly(x).squared()
  var fraction = between(0.0, 1.0)
  for level in reverse 1..=levels {
    fraction = square.over(exactly(F64(2 * level + 1)).minus(fraction))
  }

  fraction
}

fn coefficient(biot: Interval, eigenvalue: Interval) -> Interval {
  // The scale cancels out. It keeps the square of a huge Biot number from overflowing.
  scale = exactly(max(biot.low, 1.0))
  b = biot.over(scale)
  b_less_one = biot.minus(exactly(1.0)).over(scale)
  square = eigenvalue.over(scale).squared()
  numerator = exactly(2.0).times(b).times(square.plus(b_less_one.squared()).sqrt())
  numerator.over(square.plus(b.times(b_less_one)))
}
