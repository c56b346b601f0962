// Root finding by bisection.

// Two neighboring floats, between which a test turns from false to true.
pub data Boundary { before: F64, after: F64 }

// Takes is_past to be false at low and true at high, and never calls it there. Each step halves the
// count of floats between the ends, so there are at most 64 steps at any scale.
pub fn boundary(low: F64, high: F64, is_past: fn(F64) -> Bool) -> Boundary {
  require low < high

  claim never panics
  claim terminates
  claim low <= result.before <= result.after <= high
  claim result.after.ordered_bits() == result.before.ordered_bits() + 1

  // These hold even if is_past turns more than once, as rounding can make it do.
  claim result.before == low or not is_past(result.before)
  claim result.after == high or is_past(result.after)

  var before = low.ordered_bits(), after = high.ordered_bits()
  while after - before > 1 {
    invariant low.ordered_bits() <= before < after <= high.ordered_bits()
    invariant before == low.ordered_bits() or not is_past(F64.from_ordered_bits(before))
    invariant after == high.ordered_bits() or is_past(F64.from_ordered_bits(after))

    middle = before + (after - before) / 2
    if is_past(F64.from_ordered_bits(middle)) { after = middle } else { before = middle }
  }

  Boundary { before: F64.from_ordered_bits(before), after: F64.from_ordered_bits(after) }
}
