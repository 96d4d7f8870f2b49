// Starting values that break a constraint are corrected and reported, or refused.

import random
import stiff { Correction, Problem, Refusal }
import ./helpers { power_of_ten, solved, worst_error }

// Variable 1 is the square of variable 0, and variable 2 is 3.
fn squared(_time: F64, y: [F64]) -> List<F64> { [-y[1], y[1] - y[0] * y[0], y[2] - 3.0] }

const broken = Problem { start: [2.0, 7.0, 3.0], to: 1.0, algebraic: [1, 2] }

test "a start that breaks a constraint is corrected, and that's reported" {
  solution = solved(broken, squared)
  expect solution.corrections is [Correction { variable: 1, given, corrected }]
    and given == 7.0
    and corrected.is_near(4.0, 1e-9)
    and solution.points[0].values == [2.0, corrected, 3.0]
  expect worst_error(solution, 0, t => 2.0 / (1.0 + 2.0 * t)) < 2e-5
}

test "a caller can have a bad start refused, and is told what would meet its constraints" {
  expect stiff.solve(
    Problem { ..broken, bad_start: :refuse },
    squared,
  ) fails Refusal.inconsistent_start([Correction { variable: 1, .. }])

  refusal = Refusal.inconsistent_start([Correction { variable: 1, given: 7.0, corrected: 4.0 }])
  expect "{refusal}"
    == "the starting values break a constraint, which would be met by changing variable 1 from 7 to 4"
}

test "a start within its tolerance is left alone, and one just outside isn't" {
  close = Problem {
    ..broken,
    start: [2.0, 4.0 + each(0.0, 3.9e-6, -3.9e-6), 3.0],
    bad_start: :refuse,
  }

  solution = solved(close, squared)
  expect solution.corrections.is_empty() and solution.points[0].values == close.start

  outside = Problem { ..broken, start: [2.0, 4.0 + each(4.1e-6, -4.1e-6), 3.0] }
  expect solved(outside, squared).corrections.size == 1
}

test "each starting value is judged by its own tolerance" {
  (tight, loose) = each((1, 2), (2, 1))
  var tolerances = List.filled(3, each(1e-12, 1.0))
  (tolerances[tight], tolerances[loose]) = (1e-9, 0.1)
  problem = Problem {
    ..broken,
    start: [2.0, 4.01, 3.01],
    absolute_tolerance: :per_variable(tolerances),
  }

  expect solved(problem, squared).corrections is [only] and only.variable == tight
}

test "a run can carry on from the end of another" {
  end = solved(broken, squared).last()
  _ = solved(
    Problem { ..broken, start: end.values, from: 1.0, to: 2.0, bad_start: :refuse },
    squared,
  )
}

test "an empty span just corrects the start" {
  solution = solved(Problem { ..broken, to: 0.0 }, squared)
  expect solution.points.size == 1 and solution.corrections.size == 1
}

test "a constraint that can't be met is refused" {
  problem = Problem { start: [1.0, 3.0], to: 1.0, algebraic: [1] }
  expect stiff.solve(problem, (_, y) => [0.0, y[1] * y[1] + y[0]]) fails Refusal.constraints_not_met
}

test "a constraint that doesn't involve any algebraic variable is refused" {
  problem = Problem { start: [each(0.0, 1.0), 1.0], to: 1.0, algebraic: [1] }
  expect stiff.solve(problem, (t, y) => [y[1], y[0] - t.sin()]) fails Refusal.constraints_singular
}

test "a constraint has to be finite at the guess, but a rate only once that's corrected" {
  problem = Problem { start: [0.0, 0.0], to: 1.0, algebraic: [1] }
  expect stiff.solve(problem, (_, y) => [0.0, y[1].ln()]) fails Refusal.rate_not_finite(1)
  expect solved(problem, (_, y) => [1.0 / y[1], y[1] - 2.0]).last().values[0].is_near(0.5, 1e-9)
}

test "an algebraic variable can be moving at a start so late that steps can't be tiny" {
  problem = Problem { start: [0.0], from: 1.8e9, to: 1.8e9 + 10.0, algebraic: [0] }
  solution = solved(problem, (t, y) => [y[0] - (t - 1.8e9).sin()])
  expect worst_error(solution, 0, t => (t - 1.8e9).sin()) < 3e-6
}

test "a constraint that only repeats another is refused" {
  problem = Problem { start: [1.0, 0.3, 0.7], to: 1.0, algebraic: [1, 2] }
  expect stiff.solve(problem, (_, y) => {
    [-y[1], y[1] + y[2] - y[0], 3.0 * (y[1] + y[2]) - 3.0 * y[0]]
  }) fails Refusal.constraints_singular
}

// The flow into each node of a network, whose links may conduct more as they're driven harder.
fn inflows(links: [List<F64>], curve: F64, levels: [F64]) -> List<F64> {
  List.filled_by(levels.size, i => {
    var sum = 0.0
    for j, level in levels {
      drop = level - levels[i]
      sum += links[min(i, j)][max(i, j)] * (drop + curve * drop.powi(3))
    }

    sum
  })
}

test "a network's levels are found if one is tied down, and refused if none is" (
  is_tied_down: Bool,
  is_start_right: Bool,
  seed: u32,
) {
  var rng = random.new(seed)
  size = 2 + rng.below(4)
  links = List.filled_by(size, _ => List.filled_by(size, _ => power_of_ten(edit rng, -2.0, 2.0)))
  curve = F64(rng.below(2))
  levels = List.filled_by(size, _ => if rng.chance(0.2) { 0.0 } else { 3.0 * rng.float() })
  drains = inflows(links, curve, levels)
  tolerance = power_of_ten(edit rng, -2.0, -7.0)
  problem = Problem {
    start: if is_start_right { levels } else { levels.map(level => level + rng.float()) },
    to: 0.0,
    algebraic: List.filled_by(size, i => i),
    relative_tolerance: tolerance,
    absolute_tolerance: :all(0.1 * tolerance),
  }

  solution = solved(problem, (_, y) => {
    var left = inflows(links, curve, y)
    for i, drain in drains { left[i] -= drain }
    if is_tied_down { left[0] -= y[0] - levels[0] }
    left
  }) catch Refusal(why) {
    expect not is_tied_down and why is :constraints_singular | :constraints_not_met
    return
  }

  expect is_tied_down
  for i, level in levels {
    expect solution.points[0].values[i].is_near(level, 1.1 * tolerance * (0.1 + level))
  }
}
