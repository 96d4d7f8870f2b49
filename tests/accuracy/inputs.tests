// Systems that begin at rest, and are set going by an input. Their rates at the start say nothing
// of how short the first step has to be.

import math { tau }
import random
import stiff { Problem }
import ../helpers { solved, watched_run, worst_error }

test "a heater on the mains warms a part, over a whole number of cycles" {
  problem = Problem { start: [20.0], to: 10.0, relative_tolerance: 1e-5 }
  solution = solved(problem, (t, _) => [(tau * 50.0 * t).sin().powi(2)])
  expect solution.last().values[0].is_near(25.0, 0.25)
}

test "a dose that builds up from nothing all arrives, however long the run goes on" {
  solution = solved(Problem { start: [0.0], to: each(1e2, 1e5, 1e12) }, (t, _) => [t * (-t).exp()])
  expect solution.last().values[0].is_near(1.0, 2e-5)
}

type Input = wave | pulsing | dose | slow_dose

// The input at a time, which is counted in its own periods.
fn Input.at(self, time: F64) -> F64 {
  match self {
    :wave => (tau * time).sin()
    :pulsing => 1.0 - (tau * time).cos()
    :dose => time * (-time).exp()
    :slow_dose => time.powi(3) * (-time * time).exp()
  }
}

// How much of it has arrived by then.
fn Input.total(self, time: F64) -> F64 {
  match self {
    :wave => (1.0 - (tau * time).cos()) / tau
    :pulsing => time - (tau * time).sin() / tau
    :dose => 1.0 - (1.0 + time) * (-time).exp()
    :slow_dose => (1.0 - (1.0 + time * time) * (-time * time).exp()) / 2.0
  }
}

// Periods and spans are round numbers, as people's are.
fn round_number(edit rng: random.Rng, powers: Int) -> F64 {
  [1.0, 2.0, 5.0][rng.below(3)] * 10.0.powi(rng.below(powers))
}

test "an input is followed from the start, whatever its period and the span" (
  input: Input,
  is_constraint: Bool,
  seed: u32,
) {
  var rng = random.new(seed)
  period = 1e-6 * round_number(edit rng, 12)
  span = period * round_number(edit rng, 14)
  from = if rng.chance(0.7) { 0.0 } else { period * round_number(edit rng, 4) }

  // Variable 0 collects the input, which may reach it through a constraint. Variable 2 is either
  // still or very slow. A few periods are enough to see.
  decay = if rng.chance(0.5) { 0.0 } else { 1.0 / span }
  problem = Problem {
    start: [0.0, 0.0, 1.0],
    from,
    to: from + span,
    algebraic: if is_constraint { [1] } else { [] },
    max_attempts: 500,
  }

  (solution, reason) = watched_run(problem, (t, y) => {
    arriving = input.at((t - from) / period)
    if is_constraint {
      [y[1] / period, y[1] - arriving, -decay * y[2]]
    } else {
      [arriving / period, 0.0, -decay * y[2]]
    }
  })

  expect reason is none
    or (reason is some(:out_of_attempts) and solution.last().time > from + period)
  expect worst_error(solution, 0, t => input.total((t - from) / period)) < 1e-3
}
