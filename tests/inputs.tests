// Systems that begin at rest, and are set going by an input. Their rates at the start say nothing
// of how short the first step has to be.

import math { tau }
import stiff { Problem }
import ./helpers { solved }

test "a heater on the mains warms a part, over a whole number of cycles" {
  problem = Problem { start: [20.0], to: 10.0, relative_tolerance: 1e-5 }
  solution = solved(problem, (t, _) => [(tau * 50.0 * t).sin().powi(2)])
  expect solution.last().values[0].is_near(25.0, 0.25)
}

test "a dose that builds up from nothing all arrives, however long the run goes on" {
  solution = solved(Problem { start: [0.0], to: each(1e2, 1e5, 1e12) }, (t, _) => [t * (-t).exp()])
  expect solution.last().values[0].is_near(1.0, 2e-5)
}
