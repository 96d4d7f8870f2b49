// Runs whose variables have bounds.

import random
import stiff { Problem, Refusal }
import ./helpers { power_of_ten, solved, values_at, watched_run }

const mixture = Problem { start: [0.1, 0.2, 1.0], to: 1.0, algebraic: [2], lower_bounds: :all(0.0) }

// Two amounts decay, and the third makes up their total.
fn make_up(total: F64, y: [F64]) -> List<F64> { [-y[0], -y[1], y[0] + y[1] + y[2] - total] }

test "a guess outside its bounds is refused, and so are bounds with no room between them" {
  guessed = Problem { ..mixture, start: [0.1, 0.2, -1.0] }
  expect stiff.solve(guessed, (_, y) => make_up(0.3, y)) fails Refusal.start_out_of_bounds(2)

  pinned: stiff.Bounds = :per_variable([none, none, 1.0])
  problem = Problem { ..mixture, lower_bounds: pinned, upper_bounds: pinned }
  expect stiff.solve(problem, (_, y) => make_up(0.3, y)) fails Refusal.bad_bounds(2)
}

test "a correction that's only beyond a bound by rounding is brought back to it" {
  solution = solved(mixture, (_, y) => make_up(0.3, y))
  expect solution.corrections is [only]
    and (only.variable, only.given) == (2, 1.0)
    and 0.0 <= only.corrected <= 1e-9
  expect solution.last().values[2].is_near(0.189636, 1e-5)
}

test "a correction that's beyond a bound by part of a tolerance is brought back, and the run goes on" {
  solution = solved(mixture, (_, y) => make_up(0.3 - 8e-10, y))
  expect solution.corrections is [only] and only.corrected == 0.0
}

test "a start is refused if its correction would be more than a tolerance outside" {
  bad_start: stiff.BadStart = each(:correct, :refuse)
  total = each(0.2, 0.3 - 1.1e-9)
  expect stiff.solve(
    Problem { ..mixture, bad_start },
    (_, y) => make_up(total, y),
  ) fails Refusal.correction_out_of_bounds(2)

  capped = Problem { ..mixture, bad_start, upper_bounds: :all(1.0) }
  expect stiff.solve(
    capped,
    (_, y) => make_up(1.3 + 1.1e-6, y),
  ) fails Refusal.correction_out_of_bounds(2)
}

test "the correction in a refusal is within the bounds" {
  problem = Problem { ..mixture, bad_start: :refuse }
  _ = stiff.solve(problem, (_, y) => make_up(0.3 - 5e-10, y)) catch Refusal(why) {
    expect why is :inconsistent_start([only]) and only.corrected == 0.0
    return
  }

  panic("the start was taken")
}

test "infinite bounds give the very same run as none" {
  free = Problem { start: [1.0], to: 50.0 }
  bounded = Problem {
    ..free,
    lower_bounds: :all(-F64.infinity()),
    upper_bounds: :all(F64.infinity()),
  }

  (expected, found) = (solved(free, (_, y) => [-y[0]]), solved(bounded, (_, y) => [-y[0]]))
  expect found.points == expected.points and found.effort == expected.effort
}

test "a conversion creeps up to its upper bound, and doesn't blow up" {
  problem = Problem { start: [0.0], to: 1e12, upper_bounds: :all(1.0) }
  solution = solved(problem, (_, y) => [(1.0 - y[0]).powi(2)])
  expect solution.effort.attempted_steps < 1000
  expect values_at(solution, 1.0)[0].is_near(0.5, 1e-4)
    and values_at(solution, 1e12)[0].is_near(1.0, 1e-5)
}

test "a tank drains, rests at its bound and then fills again" {
  problem = Problem { start: [1.0], to: 4.0, lower_bounds: :all(0.0) }
  solution = solved(problem, (t, y) => [max(t - 3.0, 0.0) - max(y[0], 0.0).sqrt()])
  expect solution.effort.attempted_steps < 2000
  expect values_at(solution, 1.0)[0].is_near(0.25, 1e-4)
  expect values_at(solution, 2.5)[0] <= 1e-7
  expect values_at(solution, 4.0)[0].is_near(0.25, 1e-4)
}

const titration = Problem {
  start: [0.0, 0.001],
  to: 200.0,
  algebraic: [1],
  lower_bounds: :per_variable([none, 0.0]),
}

fn titrated(_time: F64, y: [F64]) -> List<F64> {
  (base, acidity) = (y[0], y[1])
  [0.001, acidity + base - 1e-14 / acidity - 1.8e-6 / (1.8e-5 + acidity)]
}

test "a titration never finishes on its constraint's negative solution" {
  (solution, reason) = watched_run(titration, titrated)
  expect reason is not none or solution.last().values[1] <= 1e-8
}

test "a titration finishes on its true solution if its tolerance is small enough" {
  solution = solved(Problem { ..titration, absolute_tolerance: :all(1e-16) }, titrated)
  expect solution.last().values[1].is_near(1e-13, 1e-15)
}

test "a start is corrected to the solution that's inside the bounds" {
  problem = Problem {
    ..titration,
    start: [0.15, 1e-7],
    to: 2.0,
    absolute_tolerance: :all(1e-16),
    lower_bounds: :all(0.0),
  }

  solution = solved(problem, (t, y) => [0.0, titrated(t, y)[1]])
  expect solution.corrections is [only]
    and only.given == 1e-7
    and only.corrected.is_near(2e-13, 2e-15)
}

test "a titration's start is corrected inside the bounds, for any amount of base and any guess" (
  seed: u32,
) {
  var rng = random.new(seed)
  start = [0.3 * rng.float(), power_of_ten(edit rng, 0.0, -15.0)]
  solution =
    solved(Problem { ..titration, start, to: 0.0, absolute_tolerance: :all(1e-16) }, titrated)
  [base, acidity] = solution.last().values else panic("there are two")
  expect titrated(0.0, [base, 0.99 * acidity])[1] < 0.0 < titrated(0.0, [base, 1.01 * acidity])[1]
}

test "a start is corrected inside the bounds when an equilibrium is three constraints" (seed: u32) {
  var rng = random.new(seed)
  base = 0.3 * rng.float()
  problem = Problem {
    start: List.filled_by(3, _ => power_of_ten(edit rng, -1.0, -13.0)),
    to: 0.0,
    algebraic: [0, 1, 2],
    lower_bounds: :all(0.0),
    absolute_tolerance: :all(1e-16),
  }

  solution = solved(problem, (_, y) => {
    (acidity, hydroxide, anion) = (y[0], y[1], y[2])
    [
      acidity + base - hydroxide - anion,
      acidity * hydroxide - 1e-14,
      acidity * anion - 1.8e-5 * (0.1 - anion),
    ]
  })

  acidity = solution.last().values[0]
  expect titrated(0.0, [base, 0.99 * acidity])[1] < 0.0 < titrated(0.0, [base, 1.01 * acidity])[1]
}

test "a start is corrected inside the bounds, though the guess leads only to a solution outside" {
  (side, size, is_enclosed) = (each(1.0, -1.0), each(1e-4, 1.0, 1e7), each(false, true))
  far: stiff.Bounds? = if is_enclosed { :all(side * 4.0 * size) } else { none }
  problem = Problem {
    start: [side * size * each(0.0, 0.5, 1.0)],
    to: 1.0,
    algebraic: [0],
    lower_bounds: if side > 0.0 { :all(0.0) } else { far },
    upper_bounds: if side > 0.0 { far } else { :all(0.0) },
  }

  solution = solved(problem, (_, y) => [(side * y[0] + size) * (side * y[0] - 3.0 * size)])
  expect solution.corrections is [only] and only.corrected.is_near(side * 3.0 * size, 1e-6 * size)
}

// How an outflow ends when its tank is empty.
type Ending = switched_at | switched_past | bare_root | saturating

fn Ending.outflow(self, level: F64) -> F64 {
  match self {
    :switched_at => if level > 0.0 { 1.0 } else { 0.0 }
    :switched_past => if level < 0.0 { 0.0 } else { 1.0 }
    :bare_root => level.sqrt()
    :saturating => level / (1e-12 + level)
  }
}

test "a variable comes to rest on its bound and leaves it again, however its rate ends there" {
  (ending, bound, inward) = (each(Ending.all), each(0.0, 5.0), each(1.0, -1.0))
  problem = Problem {
    start: [bound + inward],
    to: 1001.0,
    lower_bounds: if inward > 0.0 { :all(bound) } else { none },
    upper_bounds: if inward > 0.0 { none } else { :all(bound) },
    max_attempts: 1000,
  }

  solution = solved(problem, (t, y) => {
    [inward * if t > 1000.0 { 1.0 } else { -ending.outflow(inward * (y[0] - bound)) }]
  })

  expect values_at(solution, 500.0)[0].is_near(bound, 1e-9 + 1e-6 * bound)
  expect values_at(solution, 1001.0)[0].is_near(bound + inward, 1e-4)
}

test "bringing a spent reagent back to zero doesn't drive the rest of a total below it" (
  seed: u32,
) {
  var rng = random.new(seed)
  (decay, loss) = (power_of_ten(edit rng, 0.0, 5.0), power_of_ten(edit rng, 0.0, 5.0))
  catalysis = power_of_ten(edit rng, -1.0, 7.0)
  problem = Problem {
    start: [0.0, 0.7, 0.0, 0.8, 0.0],
    to: 1e5,
    algebraic: [0],
    lower_bounds: :all(0.0),
  }

  // Variables 0 and 3 become variable 4. There's none of variable 0, which would turn 1 into 2.
  solution = solved(problem, (_, y) => {
    turned = catalysis * y[0] * y[1]
    [y.sum() - 1.5, -turned, turned, -decay * y[3], decay * y[3] + loss * y[0]]
  })

  // Beyond this ratio, the rounding in the total alone moves variable 2 by its tolerance.
  expect solution.effort.attempted_steps < 1000 or catalysis > 1e6 * loss
  expect solution.last().values[4].is_near(0.8, 1e-5)
}
