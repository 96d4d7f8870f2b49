// A slow process goes on after a fast one has ended, while something else keeps the steps short.
// Each step then changes it by much less than a tolerance, but all of them together by many.

import stiff { Problem }
import ./helpers { solved, worst_error }

test "a part cools once its thermostat is switched off, though max_step keeps the steps short" {
  solution = solved(Problem { start: [900.0], to: 10.0, max_step: 1e-3 }, (t, y) => {
    [if t < 1.0 { 1e9 * (900.0 - y[0]) } else { -5e-5 * y[0] }]
  })

  expect worst_error(solution, 0, t => 900.0 * (-5e-5 * max(t - 1.0, 0.0)).exp()) < 5e-3
}
