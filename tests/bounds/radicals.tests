// Radicals are made slowly and pair off fast. Below zero they would go on pairing off, and blow up.

import random
import stiff { Problem, Solution }
import ../helpers { power_of_ten, solved }

// A becomes B, and two of B become C.
fn paired_off(amount: F64, making: F64, pairing: F64, to: F64) -> Solution {
  solved(Problem { start: [amount, 0.0, 0.0], to, lower_bounds: :all(0.0) }, (_, y) => {
    (made, paired) = (making * y[0], pairing * y[1] * y[1])
    [-made, made - 2.0 * paired, paired]
  })
}

test "radicals that can't be negative pair off to the end of the run" {
  solution = paired_off(1.0, 0.1, 1e9, 1000.0)
  end = solution.last().values
  expect solution.effort.attempted_steps < 2000
  expect end[1] <= 1e-8 and end[2].is_near(0.5, 1e-5)
}

test "radicals that can't be negative pair off at any rates, and over any span" (
  is_dilute: Bool,
  seed: u32,
) {
  var rng = random.new(seed)
  (making, pairing) = (power_of_ten(edit rng, -6.0, 1.0), power_of_ten(edit rng, 5.0, 11.0))
  (amount, lifetimes) = (if is_dilute { 0.01 } else { 1.0 }, power_of_ten(edit rng, 1.0, 5.0))
  solution = paired_off(amount, making, pairing, lifetimes / making)
  end = solution.last().values
  expect solution.effort.attempted_steps < 2000
  expect end[0].is_near(amount * (-lifetimes).exp(), 1e-7)
  expect (end[0] + end[1] + 2.0 * end[2]).is_near(amount, 1e-7)

  // B is at most what its source kept up halfway through, plus what's not had time to pair off
  // since.
  kept_up = (making * amount * (-lifetimes / 2.0).exp() / (2.0 * pairing)).sqrt()
  expect end[1] <= 1e-8 + kept_up + making / (pairing * lifetimes)
}

test "radicals pair off to the end where their amount is what's left of a total" (seed: u32) {
  var rng = random.new(seed)
  (making, pairing) = (power_of_ten(edit rng, -6.0, 1.0), power_of_ten(edit rng, 5.0, 9.0))
  to = power_of_ten(edit rng, 2.0, 5.0) / making
  problem = Problem { start: [1.0, 0.0, 0.0], to, algebraic: [1], lower_bounds: :all(0.0) }
  solution = solved(problem, (_, y) => {
    [-making * y[0], y[0] + y[1] + 2.0 * y[2] - 1.0, pairing * y[1] * y[1]]
  })

  expect solution.effort.attempted_steps < 2000
  expect solution.last().values[2].is_near(0.5, 1e-5)
}
