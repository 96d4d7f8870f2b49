// The account of a run's effort, against what can be seen of it from outside.

import stiff { Problem }
import ./helpers { solved, stopped, watched_run }

const plain = Problem { start: [1.0], to: 1.0 }

test "a step with too large an error isn't counted as a failed solve" {
  effort = solved(plain, (t, _) => [if t < 0.5 { 0.0 } else { 1.0 }]).effort
  expect effort.rejected_steps > 0 and effort.failed_solves == 0
}

test "each solve that fails is counted, whether or not the run then stops" {
  // The first call at a new time begins a solve, which gives up at once if it gets no value.
  var spoiled = 0, latest = 0.0
  wanted = each(1, 3)
  solution = solved(plain, (t, y) => {
    is_spoiled = t > 0.5 and t != latest and spoiled < wanted
    (spoiled, latest) = (spoiled + Int(is_spoiled), t)
    [if is_spoiled { F64.nan() } else { -y[0] }]
  })

  expect solution.effort.failed_solves == wanted

  var refusals = 0
  stop = stopped(plain, (t, y) => {
    refusals += Int(t > 0.5)
    [if t > 0.5 { F64.nan() } else { -y[0] }]
  })

  expect stop.partial.effort.failed_solves == refusals
}

test "each slope matrix is counted, whether or not the run then stops" {
  // Variable 1 stays at 1, except in the two calls for each slope matrix that nudge it.
  var nudged = 0
  problem = Problem { start: [1.0, 1.0], to: 1e3, max_attempts: each(300, 5000) }
  (solution, reason) = watched_run(problem, (_, y) => {
    nudged += Int(y[1] > 1.0 + 1e-8)
    [-1e3 * y[0] * y[0], 0.0]
  })

  effort = solution.effort
  expect (reason is none) == (problem.max_attempts == 5000)
  expect effort.slope_matrices > 1 and 2 * effort.slope_matrices == nudged
  expect effort.slope_matrices < effort.factorizations < effort.attempted_steps
}

test "the work of correcting a start only shows in the rate calls" {
  steps = each(0, 1)
  problem = Problem { start: [1.0, 5.0], to: 1.0, algebraic: [1], max_attempts: steps }
  effort = stopped(problem, (_, y) => [-y[0], y[1] - y[0]]).partial.effort
  expect effort.rate_calls > 0
  expect effort.slope_matrices == steps and effort.factorizations == steps
}
