part of reading

proof fn small_offset_rounds(shown: Reading, range: Interval) {
  require range.over(around(unit(shown.decimals))).minus(exactly(F64(shown.units))).magnitude()
    <= 0.51

  claim shown.rounds(range)

  spec size = unit(shown.decimals)
  spec whole = F64(shown.units)
  prove whole.is_finite()
  prove range.over(around(size)).minus(exactly(whole)).magnitude() <= 0.51
  prove every x: F64 {
    if range.has(x) { (x / size - whole).abs() <= 0.51 }
  } by {
    offset_bounds_value(range, size, whole, x)
  }
}

proof fn offset_bounds_value(range: Interval, size: F64, whole: F64, x: F64) {
  require range.has(x), whole.is_finite()
  require range.over(around(size)).minus(exactly(whole)).magnitude() <= 0.51

  claim (x / size - whole).abs() <= 0.51

  spec in_units = range.over(around(size))

  // The prover can't see that a power of ten is finite, but the other case holds too.
  if size.is_finite() {
    prove around(size).has(size)
  } else {
    prove not size.is_nan()
    prove x / size == 0.0
  }

  prove in_units.surrounds(x / size)
  prove in_units.low.is_finite() and in_units.high.is_finite()
  prove in_units.has(x / size)  // So the claim on `minus` covers it.
}
