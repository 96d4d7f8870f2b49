// A constraint's solution has to be inside the bounds, at the start and afterward.

import random
import stiff { Problem, Refusal }
import ../helpers { power_of_ten, solved, watched_run }

const mixture = Problem { start: [0.1, 0.2, 1.0], to: 1.0, algebraic: [2], lower_bounds: :all(0.0) }

// Two amounts decay, and the third makes up their total.
fn make_up(total: F64, y: [F64]) -> List<F64> { [-y[0], -y[1], y[0] + y[1] + y[2] - total] }

test "a guess outside its bounds is refused, and so are bounds with no room between them" {
  guessed = Problem { ..mixture, start: [0.1, 0.2, -1.0] }
  expect stiff.solve(guessed, (_, y) => make_up(0.3, y)) fails Refusal.start_out_of_bounds(2)

  pinned: stiff.Bounds = :per_variable([none, none, 1.0])
  problem = Problem { ..mixture, lower_bounds: pinned, upper_bounds: pinned }
  expect stiff.solve(problem, (_, y) => make_up(0.3, y)) fails Refusal.bad_bounds(2)
}

test "a correction that's only beyond a bound by rounding is brought back to it" {
  solution = solved(mixture, (_, y) => make_up(0.3, y))
  expect solution.corrections is [only]
    and (only.variable, only.given) == (2, 1.0)
    and 0.0 <= only.corrected <= 1e-9
  expect solution.last().values[2].is_near(0.189636, 1e-5)
}

test "a correction that's beyond a bound by part of a tolerance is brought back, and the run goes on" {
  solution = solved(mixture, (_, y) => make_up(0.3 - 8e-10, y))
  expect solution.corrections is [only] and only.corrected == 0.0
}

test "a start is refused if its correction would be more than a tolerance outside" {
  bad_start: stiff.BadStart = each(:correct, :refuse)
  total = each(0.2, 0.3 - 1.1e-9)
  expect stiff.solve(
    Problem { ..mixture, bad_start },
    (_, y) => make_up(total, y),
  ) fails Refusal.correction_out_of_bounds(2)

  capped = Problem { ..mixture, bad_start, upper_bounds: :all(1.0) }
  expect stiff.solve(
    capped,
    (_, y) => make_up(1.3 + 1.1e-6, y),
  ) fails Refusal.correction_out_of_bounds(2)
}

test "the correction in a refusal is within the bounds" {
  problem = Problem { ..mixture, bad_start: :refuse }
  _ = stiff.solve(problem, (_, y) => make_up(0.3 - 5e-10, y)) catch Refusal(why) {
    expect why is :inconsistent_start([only]) and only.corrected == 0.0
    return
  }

  panic("the start was taken")
}

const titration = Problem {
  start: [0.0, 0.001],
  to: 200.0,
  algebraic: [1],
  lower_bounds: :per_variable([none, 0.0]),
}

fn titrated(_time: F64, y: [F64]) -> List<F64> {
  (base, acidity) = (y[0], y[1])
  [0.001, acidity + base - 1e-14 / acidity - 1.8e-6 / (1.8e-5 + acidity)]
}

test "a titration never finishes on its constraint's negative solution" {
  (solution, reason) = watched_run(titration, titrated)
  expect reason is not none or solution.last().values[1] <= 1e-8
}

test "a titration finishes on its true solution if its tolerance is small enough" {
  solution = solved(Problem { ..titration, absolute_tolerance: :all(1e-16) }, titrated)
  expect solution.last().values[1].is_near(1e-13, 1e-15)
}

test "a start is corrected to the solution that's inside the bounds" {
  problem = Problem {
    ..titration,
    start: [0.15, 1e-7],
    to: 2.0,
    absolute_tolerance: :all(1e-16),
    lower_bounds: :all(0.0),
  }

  solution = solved(problem, (t, y) => [0.0, titrated(t, y)[1]])
  expect solution.corrections is [only]
    and only.given == 1e-7
    and only.corrected.is_near(2e-13, 2e-15)
}

test "a titration's start is corrected inside the bounds, for any amount of base and any guess" (
  seed: u32,
) {
  var rng = random.new(seed)
  start = [0.3 * rng.float(), power_of_ten(edit rng, 0.0, -15.0)]
  solution =
    solved(Problem { ..titration, start, to: 0.0, absolute_tolerance: :all(1e-16) }, titrated)
  [base, acidity] = solution.last().values else panic("there are two")
  expect titrated(0.0, [base, 0.99 * acidity])[1] < 0.0 < titrated(0.0, [base, 1.01 * acidity])[1]
}

test "a start is corrected inside the bounds when an equilibrium is three constraints" (seed: u32) {
  var rng = random.new(seed)
  base = 0.3 * rng.float()
  problem = Problem {
    start: List.filled_by(3, _ => power_of_ten(edit rng, -1.0, -13.0)),
    to: 0.0,
    algebraic: [0, 1, 2],
    lower_bounds: :all(0.0),
    absolute_tolerance: :all(1e-16),
  }

  solution = solved(problem, (_, y) => {
    (acidity, hydroxide, anion) = (y[0], y[1], y[2])
    [
      acidity + base - hydroxide - anion,
      acidity * hydroxide - 1e-14,
      acidity * anion - 1.8e-5 * (0.1 - anion),
    ]
  })

  acidity = solution.last().values[0]
  expect titrated(0.0, [base, 0.99 * acidity])[1] < 0.0 < titrated(0.0, [base, 1.01 * acidity])[1]
}

test "a start is corrected inside the bounds, though the guess leads only to a solution outside" {
  (side, size, is_enclosed) = (each(1.0, -1.0), each(1e-4, 1.0, 1e7), each(false, true))
  far: stiff.Bounds? = if is_enclosed { :all(side * 4.0 * size) } else { none }
  problem = Problem {
    start: [side * size * each(0.0, 0.5, 1.0)],
    to: 1.0,
    algebraic: [0],
    lower_bounds: if side > 0.0 { :all(0.0) } else { far },
    upper_bounds: if side > 0.0 { far } else { :all(0.0) },
  }

  solution = solved(problem, (_, y) => [(side * y[0] + size) * (side * y[0] - 3.0 * size)])
  expect solution.corrections is [only] and only.corrected.is_near(side * 3.0 * size, 1e-6 * size)
}
