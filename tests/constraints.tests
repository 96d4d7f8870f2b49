// Variables that are fixed by a constraint, from starts that already meet it.

import stiff { Problem }
import ./helpers { solved, stopped, worst_error }

test "a constraint is followed, in whatever units it's written" {
  unit = each(1.0, -1e-30, 1e30)
  problem = Problem { start: [1.0, 1.0], to: 5.0, algebraic: [1] }
  solution = solved(problem, (_, y) => [-y[1], unit * (y[1] - y[0] * y[0])])
  expect worst_error(solution, 0, t => 1.0 / (1.0 + t)) < 1e-5
  expect solution.points.all(point => point.values[1].is_near(point.values[0].powi(2), 1e-7))
}

test "a constraint needn't mention the variable in whose place it's returned" {
  problem = Problem { start: [1.0, 0.0, 0.0], to: 5.0, algebraic: [2, 0] }
  solution = solved(problem, (t, y) => [y[2] - 2.0 * y[1], y[0], y[0] - t.cos()])
  expect worst_error(solution, 2, t => 2.0 * t.sin()) < 3e-5
}

test "every variable can be algebraic" {
  problem = Problem { start: [0.0], to: 10.0, algebraic: [0] }
  solution = solved(problem, (t, y) => [y[0].exp() - 1.0 - t])
  expect worst_error(solution, 0, t => t.log1p()) < 3e-6
}

test "a constraint with a steep kink is followed across it" {
  steepness = each(1e3, 1e9, 1e15)
  problem = Problem { start: [0.0], to: 10.0, algebraic: [0] }
  solution = solved(problem, (t, y) => [steepness * max(y[0], 0.0) + y[0] - t.sin()])
  expect worst_error(solution, 0, t => min(t.sin(), t.sin() / (1.0 + steepness))) < 3e-6
}

test "a run stops where its constraint runs out of solutions" {
  stop =
    stopped(Problem { start: [1.0], to: 2.0, algebraic: [0] }, (t, y) => [y[0] * y[0] + t - 1.0])
  expect stop.reason is :step_too_small(_)
  expect stop.partial.last().time.is_near(1.0, 1e-9)
}

test "a run stops where an algebraic variable would jump" {
  problem = Problem { start: [0.0], to: 2.0, algebraic: [0] }
  stop = stopped(problem, (t, y) => [y[0] - if t < 1.0 { 0.0 } else { 5.0 }])
  expect stop.reason == :step_too_small(:error_too_large)
  expect stop.partial.last().time.is_near(1.0, 1e-12)
}
