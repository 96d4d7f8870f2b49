// The README's first example prints what it shows.

import stiff { Problem }
import ./helpers { solved, values_at }

test "the README's first example has the output that's beside it" {
  problem = Problem { start: [100.0, 20.0, 0.0], to: 10.0, algebraic: [2] }
  solution = solved(problem, (_, y) => [-y[2], 1e6 * (y[0] - y[1]), y[2] - 0.5 * (y[0] - 20.0)])
  expect solution.corrections is [only] and "{only}" == "variable 2 from 0 to 40"
  expect values_at(solution, 2.0)[1].to_fixed(2) == "49.43"
  expect "{solution.effort}"
    == "attempted steps: 184 (181 accepted, 3 rejected), failed solves: 0, rate calls: 481, "
      + "slope matrices: 1, factorizations: 35"
}
