// Runs whose variables have bounds.

import stiff { Problem, Refusal }
import ./helpers { solved }

const mixture = Problem { start: [0.1, 0.2, 1.0], to: 1.0, algebraic: [2], lower_bounds: :all(0.0) }

// Two amounts decay, and the third makes up their total.
fn make_up(total: F64, y: [F64]) -> List<F64> { [-y[0], -y[1], y[0] + y[1] + y[2] - total] }

test "a guess outside its bounds is refused, and so are bounds with no room between them" {
  guessed = Problem { ..mixture, start: [0.1, 0.2, -1.0] }
  expect stiff.solve(guessed, (_, y) => make_up(0.3, y)) fails Refusal.start_out_of_bounds(2)

  pinned: stiff.Bounds = :per_variable([none, none, 1.0])
  problem = Problem { ..mixture, lower_bounds: pinned, upper_bounds: pinned }
  expect stiff.solve(problem, (_, y) => make_up(0.3, y)) fails Refusal.bad_bounds(2)
}

test "a correction that's only beyond a bound by rounding is brought back to it" {
  solution = solved(mixture, (_, y) => make_up(0.3, y))
  expect solution.corrections is [only]
    and (only.variable, only.given) == (2, 1.0)
    and 0.0 <= only.corrected <= 1e-9
  expect solution.last().values[2].is_near(0.189636, 1e-5)
}

test "a start is refused if its correction would be more than a tolerance outside" {
  bad_start: stiff.BadStart = each(:correct, :refuse)
  total = each(0.2, 0.3 - 1.1e-9)
  expect stiff.solve(
    Problem { ..mixture, bad_start },
    (_, y) => make_up(total, y),
  ) fails Refusal.correction_out_of_bounds(2)

  capped = Problem { ..mixture, bad_start, upper_bounds: :all(1.0) }
  expect stiff.solve(
    capped,
    (_, y) => make_up(1.3 + 1.1e-6, y),
  ) fails Refusal.correction_out_of_bounds(2)
}

test "a correction that's refused is within the bounds too" {
  problem = Problem { ..mixture, bad_start: :refuse }
  _ = stiff.solve(problem, (_, y) => make_up(0.3 - 5e-10, y)) catch Refusal(why) {
    expect why is :inconsistent_start([only]) and only.corrected == 0.0
    return
  }

  panic("the start was taken")
}
