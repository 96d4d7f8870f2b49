// A slow process goes on after a fast one has ended, while something else keeps the steps short.
// Each step then changes it by much less than a tolerance, but all of them together by many.

import random
import stiff { Problem }
import ../helpers { power_of_ten, solved, values_at, worst_error }

test "a part cools once its thermostat is switched off, though max_step keeps the steps short" {
  solution = solved(Problem { start: [900.0], to: 10.0, max_step: 1e-3 }, (t, y) => {
    [if t < 1.0 { 1e9 * (900.0 - y[0]) } else { -5e-5 * y[0] }]
  })

  expect worst_error(solution, 0, t => 900.0 * (-5e-5 * max(t - 1.0, 0.0)).exp()) < 5e-3
}

// A fast flow holds variable 0 to one of these until it ends.
type Anchor = fixed_level | other_variable | through_constraint

type Ending = switched_off | reagent_spent

test "a slow process keeps its true rate after any fast one, however short the steps" (
  anchor: Anchor,
  ending: Ending,
  has_max_step: Bool,
  seed: u32,
) {
  var rng = random.new(seed)
  (fast, level) = (power_of_ten(edit rng, 7.0, 12.0), power_of_ten(edit rng, 0.0, 3.0))
  tolerance = power_of_ten(edit rng, -6.0, -4.0)

  // There are some hundreds of steps. In all of them, the loss is from 0.01 to 100 tolerances.
  loss = level * tolerance * power_of_ten(edit rng, -2.0, 2.0)
  pace = if has_max_step { 0.0 } else { 100.0 }
  is_tied = anchor is :through_constraint
  problem = Problem {
    start: [level, level, F64(Int(ending is :reagent_spent)), 0.0, level],
    to: 1.0,
    algebraic: if is_tied { [4] } else { [] },
    relative_tolerance: tolerance,
    absolute_tolerance: :all(1e-3 * tolerance),
    max_step: if has_max_step { 2e-3 } else { none },
  }

  // Variable 2 is the reagent, 3 swings at that pace, and 4 may be tied to 0.
  solution = solved(problem, (t, y) => {
    strength = match ending {
      :switched_off => if t < 1e-3 { fast } else { 0.0 }
      :reagent_spent => fast * y[2].abs()
    }

    flow = strength * (y[if is_tied { 4 } else { 0 }] - y[1])
    gain = if anchor is :other_variable { flow } else { 0.0 }
    tie = if is_tied { y[4] - y[0] } else { 0.0 }
    [-flow - loss, gain, -1e5 * y[2], pace * (pace * t).cos(), tie]
  })

  expect worst_error(solution, 0, t => level - loss * t) < 5.0 * tolerance * level

  halfway = values_at(solution, 0.5)
  expect (halfway[0] - solution.last().values[0]).is_near(0.5 * loss, 0.01 * loss)
}
