import math { pi }
import ./curve { remaining_by_shells }
import ./problem { melon }

fn refusal(problem: Problem, tolerance: Positive) -> NoEstimate? {
  _ = estimate(problem, tolerance) catch e { return e }
  none
}

// Its Biot number is its transfer coefficient, and its Fourier number is the time.
const unit_sphere = Problem {
  radius: 1.0,
  conductivity: 1.0,
  diffusivity: 1.0,
  transfer_coefficient: 1.0,
  start: 100.0,
  air: 0.0,
  target: 50.0,
}

test "a late target takes one term, whose time has a closed form" {
  found = estimate(Problem { ..unit_sphere, target: 1.0 }, 0.01)
  expect found.term_count == 1
  expect 0.0 < found.seconds - (400.0 / pi).ln() * 4.0 / (pi * pi) < 1e-5
}

// Any later time would meet the tolerance too, so only the closed form shows one that's too long.
test "a target that's within the tolerance of the air isn't given a longer wait" {
  target = each(0.005, 1e-9, 1e-20, 1e-300)
  found = estimate(Problem { ..unit_sphere, target }, 0.01)
  expect 1.0 < found.seconds / ((400.0 / pi / target).ln() * 4.0 / (pi * pi)) < 1.00001
}

test "a small Biot number gives Newton's law of cooling" {
  found = estimate(Problem { ..unit_sphere, transfer_coefficient: 1e-12 }, 1e-9)
  expect (found.seconds * 3e-12).is_near(F64(2).ln(), 1e-10)
}

test "a finer tolerance adds terms, and shortens the time" {
  early = Problem { ..melon, target: 29.9 }
  found = [10.0, 0.01, 1e-11].map(tolerance => estimate(early, tolerance))
  expect found[0].term_count < found[1].term_count < found[2].term_count
  expect found[0].seconds > found[1].seconds > found[2].seconds
}

test "warming mirrors cooling" {
  warming = Problem { ..melon, start: -20.0, air: 8.0, target: 3.0 }
  expect estimate(warming, 0.01) == estimate(melon, 0.01)
}

test "the starting temperature is reached at once" {
  found = estimate(Problem { ..melon, target: 30.0 }, 1e-300)
  expect (found.seconds, found.term_count, found.total_error) == (0.0, 0, 0.0)
}

test "targets next to either end of the range are answered" {
  target = each(29.99999999999999, 2.00000000000001)
  expect estimate(Problem { ..melon, target }, 1e-10).total_error <= 1e-10
}

test "a tolerance that's too fine is refused, and the one that's offered is the finest" {
  problem = Problem { ..melon, target: each(2.001, 7.0, 29.999) }
  some(:tolerance_too_fine(best)) = refusal(problem, 1e-300) else panic("it should be too fine")
  expect best < 1e-11
  expect estimate(problem, best).total_error == best
  expect refusal(problem, best * 0.99) == :tolerance_too_fine(best)
}

expect refusal(Problem { ..melon, target: 2.0 }, 0.01) == :unreachable(:target_is_air)
expect refusal(Problem { ..melon, radius: 1e200 }, 0.01) == :out_of_range
expect refusal(Problem { ..melon, conductivity: 1e-320 }, 0.01) == :out_of_range

test "a Biot number whose working underflows is given while enough of its figures are known" {
  at_start = Problem { ..unit_sphere, target: 100.0 }
  found = estimate(Problem { ..at_start, transfer_coefficient: 1e-317 }, 0.01)
  expect (found.biot / 1e-317).is_near(1.0, 1e-5)
  expect refusal(Problem { ..at_start, transfer_coefficient: 1e-319 }, 0.01) == :out_of_range
}

test "any numbers get a sound answer or a reason" (problem: Problem, tolerance: Positive) {
  found = estimate(problem, tolerance) catch _ { return }
  expect found.seconds.is_finite() and found.seconds >= 0.0
  expect 0.0 <= found.omitted_error <= found.total_error <= tolerance
}

test "the time agrees with a direct solution of the heat equation" {
  transfer_coefficient = each(2.0, 7.5, 25.0, 400.0)
  target = each(29.5, 16.0, 5.0)
  seconds = estimate(Problem { ..melon, transfer_coefficient, target }, 1e-6).seconds
  remaining = remaining_by_shells(transfer_coefficient * 0.08 / 0.6, 1.4e-7 * seconds / 0.0064)

  // The shells are only this accurate.
  expect (2.0 + 28.0 * remaining).is_near(target, 0.02)
}
