// Equations that really lead beyond a bound stop the run there, whatever came earlier and whatever
// the slopes say.

import math { pi }
import random
import stiff { Breach, Event, Problem }
import ../helpers { power_of_ten, solved, stopped, values_at, watched_run, watched_run_with_slopes }

// Expects a prompt stop for this bound, and returns when that was.
fn stop_time(problem: Problem, breach: Breach, rates: fn(F64, [F64]) -> List<F64>) -> F64 {
  stop = stopped(Problem { ..problem, max_attempts: 999 }, rates)
  expect stop.reason == :out_of_bounds(breach)
  stop.partial.last().time
}

test "a variable that falls through its bound stops the run there, however slowly it falls" {
  lifetime = each(1.0, 1e6)
  problem = Problem { start: [1.0, 1.0], to: 2.0 * lifetime, lower_bounds: :all(0.0) }
  time = stop_time(problem, Breach { variable: 1, bound: 0.0 }, (_, _) => [0.0, -1.0 / lifetime])
  expect time.is_near(lifetime, 1e-5 * lifetime)
}

test "a breach's text names the variable and its bound" {
  stop =
    stopped(Problem { start: [1.0, 1.0], to: 9.0, upper_bounds: :all(2.5) }, (_, _) => [0.0, 1.0])
  expect "{stop}".ends_with(": variable 1 is led beyond its bound of 2.5")
}

// How a steady drift gets to variable 0.
type Route = direct | algebraic | from_a_constraint | fast_follower | shared | shared_with_bounded

// Variable 1 begins level with variable 0, and stays so.
fn Route.rates(self, drift: F64, y: [F64]) -> List<F64> {
  gap = y[1] - y[0]
  match self {
    :direct => [drift, drift]
    :algebraic => [gap, drift]
    :from_a_constraint => [drift, gap]
    :fast_follower => [1e12 * gap, drift]
    :shared | :shared_with_bounded => [1e12 * gap, 1.001 * drift - 1e9 * gap]
  }
}

test "any drift stops the run if it adds up to a few tolerances, and not if to a fraction of one" (
  route: Route,
  is_upper: Bool,
  has_short_steps: Bool,
  is_too_far: Bool,
  seed: u32,
) {
  var rng = random.new(seed)
  bound = [0.0, 1.0, -300.0][rng.below(3)]
  (outward, tolerance) = (if is_upper { 1.0 } else { -1.0 }, 1e-9 + 1e-6 * bound.abs())

  // It would end this many tolerances beyond the bound, and it begins on it or as far inside.
  beyond = if is_too_far { 10.0.pow(0.5 + 8.0 * rng.float().powi(2)) } else { 0.3 * rng.float() }
  inside = F64(rng.below(2)) * beyond
  to = power_of_ten(edit rng, 0.0, 6.0)
  bounds: stiff.Bounds = if route is :shared_with_bounded {
    :all(bound)
  } else {
    :per_variable([bound, none])
  }

  problem = Problem {
    start: List.filled(2, bound - outward * inside * tolerance),
    to,
    algebraic: match route {
      :algebraic => [0]
      :from_a_constraint => [1]
      else => []
    },
    lower_bounds: if is_upper { none } else { bounds },
    upper_bounds: if is_upper { bounds } else { none },
    max_step: if has_short_steps { to / 200.0 } else { none },
    max_attempts: 999,
  }

  pace = (inside + beyond) / to
  if not is_too_far {
    _ = solved(problem, (_, y) => route.rates(outward * pace * tolerance, y))
    return
  }

  stop = stopped(problem, (_, y) => route.rates(outward * pace * tolerance, y))
  expect stop.reason is :out_of_bounds(breach)
    and breach.bound == bound
    and (breach.variable == 0 or route is :shared_with_bounded)
  expect (stop.partial.last().time * pace).is_near(inside, 3.0 + 1e-5 * inside)
}

test "a variable may settle less than a tolerance beyond its bound, but not further" {
  pull = each(1.0, 1e6)
  problem = Problem { start: [1.0], to: 1e4, lower_bounds: :all(0.0), max_step: each(none, 20.0) }
  expect solved(problem, (_, y) => [-pull * (y[0] + 3e-10)]).effort.attempted_steps < 1000

  time = stop_time(problem, Breach { variable: 0, bound: 0.0 }, (_, y) => [-pull * (y[0] + 3e-9)])
  expect 19.0 < pull * time < 30.0
}

test "a brief dip beyond a bound stops the run, though one step could have leapt it" {
  problem = Problem { start: [0.99], to: 30.0, lower_bounds: :all(0.0) }
  time = stop_time(problem, Breach { variable: 0, bound: 0.0 }, (t, _) => [2.0 * (t - 1.0)])
  expect time.is_near(0.9, 1e-4)

  wave = Problem { start: [0.0], to: 10.0, upper_bounds: :all(0.9999) }
  crest = stop_time(wave, Breach { variable: 0, bound: 0.9999 }, (t, _) => [t.cos()])
  expect crest.is_near(0.9999.asin(), 2e-3)
}

// Steps follow a polynomial exactly, so they grow as long as they're allowed to.
test "a dip of any width stops the run, unless it stays inside the bounds" (
  is_upper: Bool,
  is_inside: Bool,
  seed: u32,
) {
  var rng = random.new(seed)
  (depth, when) = (power_of_ten(edit rng, -8.5, -0.5), power_of_ten(edit rng, -2.0, 2.0))
  (power, outward) = (2 + 2 * rng.below(2), if is_upper { 1.0 } else { -1.0 })
  problem = Problem {
    start: [-outward],
    to: 30.0 * when,
    algebraic: [0],
    lower_bounds: if is_upper { none } else { :all(0.0) },
    upper_bounds: if is_upper { :all(0.0) } else { none },
    max_attempts: 999,
  }

  (solution, reason) = watched_run(problem, (t, y) => {
    [y[0] + outward * ((t / when - 1.0).powi(power) + if is_inside { depth } else { -depth })]
  })

  expect (reason is none) == is_inside
  if is_inside { return }
  expect reason == :out_of_bounds(Breach { variable: 0, bound: 0.0 })
  expect solution.last().time < when and solution.last().values[0].abs() < 1e-9
}

test "a breach is named even if the variable's rate has no value beyond the bound" {
  problem = Problem { start: [1.0], to: 2.0, lower_bounds: :all(0.0) }
  time = stop_time(problem, Breach { variable: 0, bound: 0.0 }, (_, y) => [-1.0 - y[0].sqrt()])
  expect time.is_near(2.0 - 2.0 * 2.0.ln(), 1e-5)
}

test "a breach is named if it's a jump, or so late that any step takes the variable too far" {
  late = 10.0.pow(F64(each(4..=12)))
  problem = Problem { start: [late], to: 2.0 * late, lower_bounds: :all(0.0) }
  breach = Breach { variable: 0, bound: 0.0 }
  expect stop_time(problem, breach, (_, _) => [-1.0]).is_near(late, 1e-5 * late)

  fixed = Problem { ..problem, algebraic: [0] }
  jump = stop_time(fixed, breach, (t, y) => [y[0] - late.copysign(late - t)])
  expect jump.is_near(late, 1e-5 * late)
}

test "what's left of a total stops the run as it runs out, however slowly and however short the steps" {
  (rate, steps) = (each(1.0, 1e-6, 1e-12), each(1.0, 300.0))
  to = 2e-8 / rate
  problem = Problem {
    start: [1.0 - 1e-8, 1e-8],
    to,
    algebraic: [1],
    lower_bounds: :all(0.0),
    max_step: to / steps,
  }

  time = stop_time(problem, Breach { variable: 1, bound: 0.0 }, (_, y) => [rate, y[0] + y[1] - 1.0])
  expect 1e-8 <= rate * time < 1.3e-8
}

// From here on, the breach is a slow leak. Short steps converge with slopes that are far from true,
// but those would misjudge how it fades.

const emptied: stiff.StopReason = :out_of_bounds(Breach { variable: 0, bound: 0.0 })

test "a pull that's only in the caller's slopes doesn't hide a slow leak" {
  (partial, reason) = watched_run_with_slopes(
    Problem { start: [0.0], to: 1e3, lower_bounds: :all(0.0), max_step: 0.1 },
    (_, _) => [-1e-11],
    (_, _) => [[-1.0]],
  )

  expect reason == emptied
  expect 80.0 < partial.last().time < 120.0
}

test "a pull that has ended doesn't hide a leak" {
  problem = Problem { start: [0.0], to: 1e4, lower_bounds: :all(0.0), max_step: 0.1 }
  stop = stopped(problem, (t, y) => [-5e-10 - if t < 1.0 { y[0] } else { 0.0 }])
  expect stop.reason == emptied and 1.0 < stop.partial.last().time < 5.0
}

test "a false slope that's far weaker than the rest of its row doesn't hide a leak" {
  (partial, reason) = watched_run_with_slopes(
    Problem { start: [0.0, 300.0, 300.0], to: 1e3, lower_bounds: :all(0.0), max_step: 0.1 },
    (_, y) => [-1e-10 + 1e4 * (y[1] - y[2]), 0.0, 0.0],
    (_, _) => [[-1.0, 1e4, -1e4], [0.0, 0.0, 0.0], [0.0, 0.0, 0.0]],
  )

  expect reason == emptied and 5.0 < partial.last().time < 20.0
}

test "a false link to a variable that's moving fast doesn't hide a leak" {
  (partial, reason) = watched_run_with_slopes(
    Problem { start: [0.0, 273.12], to: 2.5, upper_bounds: :per_variable([none, 273.15]) },
    (_, y) => [2.0 * (y[1] - y[0]), 0.025],
    (_, _) => [[-3.0, 1.0], [-1.0, -1.0]],
  )

  expect reason == :out_of_bounds(Breach { variable: 1, bound: 273.15 })
  expect 1.18 < partial.last().time < 1.3
}

// Why the slopes say that variable 0 is held back, when it isn't.
type Disguise = ended_pull | ended_exchange | inside_pull | given_pull | given_link

test "a leak stops the run within a few tolerances, however the slopes disguise it" (
  disguise: Disguise,
  is_upper: Bool,
  seed: u32,
) {
  var rng = random.new(seed)
  bound = [0.0, 1.0, -300.0][rng.below(3)]
  (outward, tolerance) = (if is_upper { 1.0 } else { -1.0 }, 1e-9 + 1e-6 * bound.abs())
  (pull, pace) = (power_of_ten(edit rng, -1.0, 1.5), power_of_ten(edit rng, -1.0, 1.0))
  bounds: stiff.Bounds = :per_variable([bound, none, none])
  problem = Problem {
    start: [bound, bound, 1.0],
    to: 1.0 + 20.0 / pace,
    lower_bounds: if is_upper { none } else { bounds },
    upper_bounds: if is_upper { bounds } else { none },
    max_step: 0.1,
  }

  // From time 1, variable 0 leaks at `pace` tolerances. Variable 2 moves steadily.
  (partial, reason) = watched_run_with_slopes(
    problem,
    (t, y) => {
      flow = pull * (y[0] - y[1])
      (lost, gained) = match disguise {
        :ended_pull if t < 1.0 => (flow, 0.0)
        :ended_exchange if t < 1.0 => (flow, flow)
        :inside_pull if outward * flow < 0.0 => (flow, 0.0)
        else => (0.0, 0.0)
      }

      [F64(Int(t >= 1.0)) * outward * pace * tolerance - lost, gained, 1.0]
    },
    (_, _) => {
      row: List<F64> = match disguise {
        :given_pull => [-pull, 0.0, 0.0]
        :given_link => [0.0, 0.0, -outward * pull]
        else => List.filled(3, F64.nan())
      }

      [row, [0.0, 0.0, 0.0], [0.0, 0.0, 0.0]]
    },
  )

  expect reason == :out_of_bounds(Breach { variable: 0, bound })
  expect 0.0 < (partial.last().time - 1.0) * pace < 3.0
}

test "frequent events don't hide a slow drift beyond a bound" {
  events = List.filled_by(100, k => Event { when: :time(F64(k)) })
  problem = Problem { start: [0.0], to: 100.0, lower_bounds: :all(0.0), events }
  stop = stopped(problem, (_, _) => [-1e-10])
  expect stop.reason is :out_of_bounds(_) and stop.partial.last().time < 11.0
}

test "old errors don't excuse a steady leak, nor a shortfall that the equations keep exactly" {
  problem = Problem {
    start: [1.0, 1.0 - 1e-7],
    to: 100.0,
    lower_bounds: :all(0.0),
    max_attempts: 500,
  }

  breach: stiff.StopReason = :out_of_bounds(Breach { variable: 1, bound: 0.0 })
  expect stopped(problem, (t, _) => [0.0, -(-t).exp() - 1e-6]).reason == breach
  expect stopped(problem, (_, y) => [-y[0], -y[0]]).reason == breach
}

fn tank_with_event(time: F64, to: F64) -> Problem {
  Problem {
    start: [1000.0],
    to,
    lower_bounds: :all(0.0),
    events: [Event { when: :time(time), action: :change }],
  }
}

test "the errors from before a tank was emptied don't excuse a leak afterward" {
  waved = stopped(
    tank_with_event(10.0, to: 20.0),
    (t, _) => [if t < 10.0 { 100.0 * t.sin() } else { -5e-7 }],
    (_, _, _) => [0.0],
  )
  expect waved.reason == emptied and 10.0 < waved.partial.last().time < 10.01

  decayed =
    stopped(tank_with_event(1.0, to: 10.0), (_, y) => [-0.1 * y[0] - 1e-7], (_, _, _) => [0.0])
  expect decayed.reason == emptied and 1.0 < decayed.partial.last().time < 1.05
}

test "a value that any event sets outright has no error to excuse a leak" (
  is_at_level: Bool,
  seed: u32,
) {
  var rng = random.new(seed)
  value = [0.0, 10.0.powi(-rng.below(9)), power_of_ten(edit rng, 0.0, -9.0)][rng.below(3)]
  beyond = power_of_ten(edit rng, -8.3, -5.3)
  problem = Problem {
    start: [1000.0, 0.0],
    to: 20.0,
    lower_bounds: :all(0.0),
    events: [
      Event { when: if is_at_level { :falls(0, 1050.0) } else { :time(10.0) }, action: :change },
    ],
  }

  // The event also sets variable 1, the time in which a drain would take it that far beyond.
  stop = stopped(
    problem,
    (t, y) => [if y[1] < 0.5 { 100.0 * t.sin() } else { -(value + beyond) / y[1] }, 0.0],
    (_, t, _) => [value, 20.0 - t],
  )

  drain = (value + beyond) / stop.partial.last().values[1]
  expect stop.reason == emptied
  expect (drain * (20.0 - stop.partial.last().time)).is_near(beyond, 3e-9)
}

test "the errors that a decay has forgotten don't excuse a leak once it ends" {
  problem = Problem { start: [1000.0], to: 33.0, lower_bounds: :all(0.0) }
  stop = stopped(problem, (t, y) => [if t < 23.0 { -y[0] } else { -2.2e-8 }])
  expect stop.reason == emptied and 27.0 < stop.partial.last().time < 29.0
}

// How a tank is emptied between times 10 and 40.
type Emptying = decay | outlet | timetable

test "a leak isn't excused by old errors, however the tank was emptied" (
  emptying: Emptying,
  has_short_steps: Bool,
  seed: u32,
) {
  var rng = random.new(seed)
  size = power_of_ten(edit rng, 0.0, if emptying is :timetable { -1.0 } else { 3.0 })
  beyond = power_of_ten(edit rng, -7.0, -5.3)
  problem = Problem {
    start: [size],
    to: 50.0,
    lower_bounds: :all(0.0),
    max_step: if has_short_steps { 0.05 } else { none },
    events: [Event { when: :time(10.0) }, Event { when: :time(40.0) }],
  }

  (solution, reason) = watched_run(problem, (t, y) => {
    if t < 10.0 { return [size * (pi * t).sin()] }
    if t > 40.0 { return [-beyond / 10.0] }
    match emptying {
      :decay => [-y[0]]
      :outlet => [-size * y[0].sqrt()]
      :timetable => [-size * (10.0 - t).exp()]
    }
  })

  // The run's own error may have left something in the tank.
  left = values_at(solution, 40.0)[0]
  expect reason == emptied or (reason is none and beyond < left + 3e-9)
  expect (beyond * (solution.last().time - 40.0) / 10.0).is_near(min(left, beyond), 3e-9)
}
