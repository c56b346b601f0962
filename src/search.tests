import random

fn is_past_at_random(x: F64, seed: u64) -> Bool {
  var rng = random.new(seed ^ x.bits())
  rng.below(2) == 0
}

test "finds a boundary exactly, at any scale" {
  root = each(1e-300, 0.3, 7e250)
  expect boundary(0.0, 1e300, x => x >= root)
    == Boundary { before: root.nextafter(0.0), after: root }
}

test "finds a boundary of a test that turns many times" (seed: u64) {
  found = boundary(1.0, 2.0, x => is_past_at_random(x, seed))
  expect found.before.nextafter(2.0) == found.after
  expect found.before == 1.0 or not is_past_at_random(found.before, seed)
  expect found.after == 2.0 or is_past_at_random(found.after, seed)
}

expect boundary(1.0, 2.0, _ => true).before == 1.0
expect boundary(1.0, 2.0, _ => false).after == 2.0
