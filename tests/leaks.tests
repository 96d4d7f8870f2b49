// A slow leak through a bound stops the run, whatever came earlier and whatever the slopes say.

import stiff { Breach, Problem }
import ./helpers { stopped, watched_run_with_slopes }

const emptied: stiff.StopReason = :out_of_bounds(Breach { variable: 0, bound: 0.0 })

test "a pull that has ended doesn't hide a leak" {
  problem = Problem { start: [0.0], to: 1e4, lower_bounds: :all(0.0), max_step: 0.1 }
  stop = stopped(problem, (t, y) => [-5e-10 - if t < 1.0 { y[0] } else { 0.0 }])
  expect stop.reason == emptied and 1.0 < stop.partial.last().time < 5.0
}

test "nor does a false slope that's far weaker than the rest of its row" {
  (partial, reason) = watched_run_with_slopes(
    Problem { start: [0.0, 300.0, 300.0], to: 1e3, lower_bounds: :all(0.0), max_step: 0.1 },
    (_, y) => [-1e-10 + 1e4 * (y[1] - y[2]), 0.0, 0.0],
    (_, _) => [[-1.0, 1e4, -1e4], [0.0, 0.0, 0.0], [0.0, 0.0, 0.0]],
  )

  expect reason == emptied and 5.0 < partial.last().time < 20.0
}

test "nor does a false link to a variable that's moving fast" {
  (partial, reason) = watched_run_with_slopes(
    Problem { start: [0.0, 273.12], to: 2.5, upper_bounds: :per_variable([none, 273.15]) },
    (_, y) => [2.0 * (y[1] - y[0]), 0.025],
    (_, _) => [[-3.0, 1.0], [-1.0, -1.0]],
  )

  expect reason == :out_of_bounds(Breach { variable: 1, bound: 273.15 })
  expect 1.18 < partial.last().time < 1.3
}
