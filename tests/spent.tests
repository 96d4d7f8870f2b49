// Some fast species die away, while a slow process goes on beside them. All that's left of them is
// what each inner solve leaves undone, which is on either side of zero by chance.

import stiff { Problem, Solution }
import ./helpers { solved }

fn value_at(solution: Solution, time: F64, variable: Int) -> F64 {
  (solution.at(time) else panic("{time} is in the run"))[variable]
}

test "a spent catalyst and its intermediate don't hold back a slow reaction" {
  solution = solved(Problem { start: [1.0, 0.2, 0.9, 0.0], to: 1e5 }, (_, y) => {
    (a, b, c, d) = (y[0], y[1], y[2], y[3])
    [0.01 * c - 0.1 * a * b, 4e6 * d - 5e5 * b, 5e5 * b - 0.01 * c, 0.1 * a * b - 4e6 * d]
  })

  expect solution.effort.attempted_steps < 1000
  expect value_at(solution, 100.0, 2).is_near(0.404667, 1e-5)
  expect solution.last().values[0].is_near(2.1, 1e-5)
}
