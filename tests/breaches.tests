// Equations that really lead beyond a bound stop the run there. Those that only reach one don't.

import random
import stiff { Breach, Problem, Solution }
import ./helpers {
  power_of_ten, solved, solved_with_slopes, stopped, watched_run, watched_run_with_slopes,
}

// Expects a prompt stop for this bound, and returns when that was.
fn stop_time(problem: Problem, breach: Breach, rates: fn(F64, [F64]) -> List<F64>) -> F64 {
  stop = stopped(Problem { ..problem, max_attempts: 999 }, rates)
  expect stop.reason == :out_of_bounds(breach)
  stop.partial.last().time
}

test "a variable that falls through its bound stops the run there, however slowly it falls" {
  lifetime = each(1.0, 1e6)
  problem = Problem { start: [1.0, 1.0], to: 2.0 * lifetime, lower_bounds: :all(0.0) }
  time = stop_time(problem, Breach { variable: 1, bound: 0.0 }, (_, _) => [0.0, -1.0 / lifetime])
  expect time.is_near(lifetime, 1e-5 * lifetime)
}

test "a breach's text names the variable and its bound" {
  stop =
    stopped(Problem { start: [1.0, 1.0], to: 9.0, upper_bounds: :all(2.5) }, (_, _) => [0.0, 1.0])
  expect "{stop}".ends_with(": variable 1 is led beyond its bound of 2.5")
}

// How a steady drift gets to variable 0.
type Route = direct | algebraic | from_a_constraint | fast_follower | shared | shared_with_bounded

// Variable 1 begins level with variable 0, and stays so.
fn Route.rates(self, drift: F64, y: [F64]) -> List<F64> {
  gap = y[1] - y[0]
  match self {
    :direct => [drift, drift]
    :algebraic => [gap, drift]
    :from_a_constraint => [drift, gap]
    :fast_follower => [1e12 * gap, drift]
    :shared | :shared_with_bounded => [1e12 * gap, 1.001 * drift - 1e9 * gap]
  }
}

test "any drift stops the run if it adds up to a few tolerances, and not if to a fraction of one" (
  route: Route,
  is_upper: Bool,
  has_short_steps: Bool,
  is_too_far: Bool,
  seed: u32,
) {
  var rng = random.new(seed)
  bound = [0.0, 1.0, -300.0][rng.below(3)]
  (outward, tolerance) = (if is_upper { 1.0 } else { -1.0 }, 1e-9 + 1e-6 * bound.abs())

  // It would end this many tolerances beyond the bound, and it begins on it or as far inside.
  beyond = if is_too_far { 10.0.pow(0.5 + 8.0 * rng.float().powi(2)) } else { 0.3 * rng.float() }
  inside = F64(rng.below(2)) * beyond
  to = power_of_ten(edit rng, 0.0, 6.0)
  bounds: stiff.Bounds = if route is :shared_with_bounded {
    :all(bound)
  } else {
    :per_variable([bound, none])
  }

  problem = Problem {
    start: List.filled(2, bound - outward * inside * tolerance),
    to,
    algebraic: match route {
      :algebraic => [0]
      :from_a_constraint => [1]
      else => []
    },
    lower_bounds: if is_upper { none } else { bounds },
    upper_bounds: if is_upper { bounds } else { none },
    max_step: if has_short_steps { to / 200.0 } else { none },
    max_attempts: 999,
  }

  pace = (inside + beyond) / to
  if not is_too_far {
    _ = solved(problem, (_, y) => route.rates(outward * pace * tolerance, y))
    return
  }

  stop = stopped(problem, (_, y) => route.rates(outward * pace * tolerance, y))
  expect stop.reason is :out_of_bounds(breach)
    and breach.bound == bound
    and (breach.variable == 0 or route is :shared_with_bounded)
  expect (stop.partial.last().time * pace).is_near(inside, 3.0 + 1e-5 * inside)
}

test "a variable may settle less than a tolerance beyond its bound, but not further" {
  pull = each(1.0, 1e6)
  problem = Problem { start: [1.0], to: 1e4, lower_bounds: :all(0.0), max_step: each(none, 20.0) }
  expect solved(problem, (_, y) => [-pull * (y[0] + 3e-10)]).effort.attempted_steps < 1000

  time = stop_time(problem, Breach { variable: 0, bound: 0.0 }, (_, y) => [-pull * (y[0] + 3e-9)])
  expect 19.0 < pull * time < 30.0
}

test "a brief dip beyond a bound stops the run, though one step could have leapt it" {
  problem = Problem { start: [0.99], to: 30.0, lower_bounds: :all(0.0) }
  time = stop_time(problem, Breach { variable: 0, bound: 0.0 }, (t, _) => [2.0 * (t - 1.0)])
  expect time.is_near(0.9, 1e-4)

  wave = Problem { start: [0.0], to: 10.0, upper_bounds: :all(0.9999) }
  crest = stop_time(wave, Breach { variable: 0, bound: 0.9999 }, (t, _) => [t.cos()])
  expect crest.is_near(0.9999.asin(), 2e-3)
}

// Steps follow a polynomial exactly, so they grow as long as they're allowed to.
test "a dip of any width stops the run, unless it stays inside the bounds" (
  is_upper: Bool,
  is_inside: Bool,
  seed: u32,
) {
  var rng = random.new(seed)
  (depth, when) = (power_of_ten(edit rng, -8.5, -0.5), power_of_ten(edit rng, -2.0, 2.0))
  (power, outward) = (2 + 2 * rng.below(2), if is_upper { 1.0 } else { -1.0 })
  problem = Problem {
    start: [-outward],
    to: 30.0 * when,
    algebraic: [0],
    lower_bounds: if is_upper { none } else { :all(0.0) },
    upper_bounds: if is_upper { :all(0.0) } else { none },
    max_attempts: 999,
  }

  (solution, reason) = watched_run(problem, (t, y) => {
    [y[0] + outward * ((t / when - 1.0).powi(power) + if is_inside { depth } else { -depth })]
  })

  expect (reason is none) == is_inside
  if is_inside { return }
  expect reason == :out_of_bounds(Breach { variable: 0, bound: 0.0 })
  expect solution.last().time < when and solution.last().values[0].abs() < 1e-9
}

test "a breach is named even if the variable's rate has no value beyond the bound" {
  problem = Problem { start: [1.0], to: 2.0, lower_bounds: :all(0.0) }
  time = stop_time(problem, Breach { variable: 0, bound: 0.0 }, (_, y) => [-1.0 - y[0].sqrt()])
  expect time.is_near(2.0 - 2.0 * 2.0.ln(), 1e-5)
}

test "a breach is named if it's a jump, or so late that any step takes the variable too far" {
  late = 10.0.pow(F64(each(4..=12)))
  problem = Problem { start: [late], to: 2.0 * late, lower_bounds: :all(0.0) }
  breach = Breach { variable: 0, bound: 0.0 }
  expect stop_time(problem, breach, (_, _) => [-1.0]).is_near(late, 1e-5 * late)

  fixed = Problem { ..problem, algebraic: [0] }
  jump = stop_time(fixed, breach, (t, y) => [y[0] - late.copysign(late - t)])
  expect jump.is_near(late, 1e-5 * late)
}

test "what's left of a total stops the run as it runs out, however slowly and however short the steps" {
  (rate, steps) = (each(1.0, 1e-6, 1e-12), each(1.0, 300.0))
  to = 2e-8 / rate
  problem = Problem {
    start: [1.0 - 1e-8, 1e-8],
    to,
    algebraic: [1],
    lower_bounds: :all(0.0),
    max_step: to / steps,
  }

  time = stop_time(problem, Breach { variable: 1, bound: 0.0 }, (_, y) => [rate, y[0] + y[1] - 1.0])
  expect 1e-8 <= rate * time < 1.3e-8
}

// Short steps converge with any of the slopes here, but they'd misjudge how a push fades.

test "a weak pull that the caller's slopes leave out still keeps a variable at its bound" {
  problem = Problem { start: [0.0], to: 1e4, lower_bounds: :all(0.0), max_step: 20.0 }
  solution = solved_with_slopes(problem, (_, y) => [-1e-3 * (y[0] + 3e-10)], (_, _) => [[0.0]])
  expect solution.effort.attempted_steps < 1000 and solution.effort.slope_calls <= 2
}

test "a pull that's only in the caller's slopes doesn't hide a slow leak" {
  (partial, reason) = watched_run_with_slopes(
    Problem { start: [0.0], to: 1e3, lower_bounds: :all(0.0), max_step: 0.1 },
    (_, _) => [-1e-11],
    (_, _) => [[-1.0]],
  )

  expect reason == :out_of_bounds(Breach { variable: 0, bound: 0.0 })
  expect 80.0 < partial.last().time < 120.0
}

test "exact slopes are still used while a bound holds a variable back" {
  solution = solved_with_slopes(
    Problem { start: [0.0, 1.0], to: 1e4, lower_bounds: :all(0.0), max_step: 20.0 },
    (_, y) => [-1e-3 * (y[0] + 3e-10), 1e3 * y[0] - y[1] * y[1]],
    (_, y) => [[-1e-3, 0.0], [1e3, -2.0 * y[1]]],
  )

  expect solution.effort.slope_matrices == solution.effort.slope_calls
}
