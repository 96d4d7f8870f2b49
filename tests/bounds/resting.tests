// Variables that near a bound or rest on it, which neither stops the run nor makes it crawl.

import random
import stiff { Problem }
import ../helpers { power_of_ten, solved, solved_with_slopes, values_at }

test "infinite bounds give the very same run as none" {
  free = Problem { start: [1.0], to: 50.0 }
  bounded = Problem {
    ..free,
    lower_bounds: :all(-F64.infinity()),
    upper_bounds: :all(F64.infinity()),
  }

  (expected, found) = (solved(free, (_, y) => [-y[0]]), solved(bounded, (_, y) => [-y[0]]))
  expect found.points == expected.points and found.effort == expected.effort
}

test "a conversion creeps up to its upper bound, and doesn't blow up" {
  problem = Problem { start: [0.0], to: 1e12, upper_bounds: :all(1.0) }
  solution = solved(problem, (_, y) => [(1.0 - y[0]).powi(2)])
  expect solution.effort.attempted_steps < 1000
  expect values_at(solution, 1.0)[0].is_near(0.5, 1e-4)
    and values_at(solution, 1e12)[0].is_near(1.0, 1e-5)
}

test "a tank drains, rests at its bound and then fills again" {
  problem = Problem { start: [1.0], to: 4.0, lower_bounds: :all(0.0) }
  solution = solved(problem, (t, y) => [max(t - 3.0, 0.0) - max(y[0], 0.0).sqrt()])
  expect solution.effort.attempted_steps < 2000
  expect values_at(solution, 1.0)[0].is_near(0.25, 1e-4)
  expect values_at(solution, 2.5)[0] <= 1e-7
  expect values_at(solution, 4.0)[0].is_near(0.25, 1e-4)
}

// How an outflow ends when its tank is empty.
type Ending = switched_at | switched_past | bare_root | saturating

fn Ending.outflow(self, level: F64) -> F64 {
  match self {
    :switched_at => if level > 0.0 { 1.0 } else { 0.0 }
    :switched_past => if level < 0.0 { 0.0 } else { 1.0 }
    :bare_root => level.sqrt()
    :saturating => level / (1e-12 + level)
  }
}

test "a variable comes to rest on its bound and leaves it again, however its rate ends there" {
  (ending, bound, inward) = (each(Ending.all), each(0.0, 5.0), each(1.0, -1.0))
  problem = Problem {
    start: [bound + inward],
    to: 1001.0,
    lower_bounds: if inward > 0.0 { :all(bound) } else { none },
    upper_bounds: if inward > 0.0 { none } else { :all(bound) },
    max_attempts: 1000,
  }

  solution = solved(problem, (t, y) => {
    [inward * if t > 1000.0 { 1.0 } else { -ending.outflow(inward * (y[0] - bound)) }]
  })

  expect values_at(solution, 500.0)[0].is_near(bound, 1e-9 + 1e-6 * bound)
  expect values_at(solution, 1001.0)[0].is_near(bound + inward, 1e-4)
}

test "bringing a spent reagent back to zero doesn't drive the rest of a total below it" (
  seed: u32,
) {
  var rng = random.new(seed)
  (decay, loss) = (power_of_ten(edit rng, 0.0, 5.0), power_of_ten(edit rng, 0.0, 5.0))
  catalysis = power_of_ten(edit rng, -1.0, 7.0)
  problem = Problem {
    start: [0.0, 0.7, 0.0, 0.8, 0.0],
    to: 1e5,
    algebraic: [0],
    lower_bounds: :all(0.0),
  }

  // Variables 0 and 3 become variable 4. There's none of variable 0, which would turn 1 into 2.
  solution = solved(problem, (_, y) => {
    turned = catalysis * y[0] * y[1]
    [y.sum() - 1.5, -turned, turned, -decay * y[3], decay * y[3] + loss * y[0]]
  })

  // Beyond this ratio, the rounding in the total alone moves variable 2 by its tolerance.
  expect solution.effort.attempted_steps < 1000 or catalysis > 1e6 * loss
  expect solution.last().values[4].is_near(0.8, 1e-5)
}

test "a pull that has only weakened still lets a variable rest at its bound" {
  problem = Problem { start: [0.0], to: 200.0, lower_bounds: :all(0.0), max_step: 0.1 }
  weaker = each(0.5, 0.1)
  _ = solved(problem, (t, y) => [-(y[0] + 3e-10) * if t < 1.0 { 1.0 } else { weaker }])
}

// Short steps would converge without this pull in the slopes, but misjudge how a thrust fades.
test "a weak pull that the caller's slopes leave out still keeps a variable at its bound" {
  problem = Problem { start: [0.0], to: 1e4, lower_bounds: :all(0.0), max_step: 20.0 }
  solution = solved_with_slopes(problem, (_, y) => [-1e-3 * (y[0] + 3e-10)], (_, _) => [[0.0]])
  expect solution.effort.attempted_steps < 1000 and solution.effort.slope_calls <= 2
}

test "exact slopes are still used while a bound holds a variable back" {
  solution = solved_with_slopes(
    Problem { start: [0.0, 1.0], to: 1e4, lower_bounds: :all(0.0), max_step: 20.0 },
    (_, y) => [-1e-3 * (y[0] + 3e-10), 1e3 * y[0] - y[1] * y[1]],
    (_, y) => [[-1e-3, 0.0], [1e3, -2.0 * y[1]]],
  )

  expect solution.effort.slope_matrices == solution.effort.slope_calls
}
