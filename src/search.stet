// Root finding by bisection.

// Two neighboring floats, between which a test turns from false to true.
pub data Boundary { before: F64, after: F64 }

// Takes is_past to be false at low and true at high, and never calls it there. Each step halves the
// count of floats between the ends, so there are at most 64 steps at any scale.
pub fn boundary(low: F64, high: F64, is_past: fn(F64) -> Bool) -> Boundary {
  require low < high

  var before = low.ordered_bits(), after = high.ordered_bits()
  while after - before > 1 {
    middle = before + (after - before) / 2
    if is_past(F64.from_ordered_bits(middle)) { after = middle } else { before = middle }
  }

  Boundary { before: F64.from_ordered_bits(before), after: F64.from_ordered_bits(after) }
}

test "finds a boundary exactly, at any scale" {
  root = each(1e-300, 0.3, 7e250)
  expect boundary(0.0, 1e300, x => x >= root)
    == Boundary { before: root.nextafter(0.0), after: root }
}

expect boundary(1.0, 2.0, _ => true).before == 1.0
expect boundary(1.0, 2.0, _ => false).after == 2.0
