// A slow leak through a bound stops the run, whatever came earlier and whatever the slopes say.

import math { pi }
import random
import stiff { Breach, Event, Problem }
import ./helpers { power_of_ten, solved, stopped, values_at, watched_run, watched_run_with_slopes }

const emptied: stiff.StopReason = :out_of_bounds(Breach { variable: 0, bound: 0.0 })

test "a pull that has ended doesn't hide a leak" {
  problem = Problem { start: [0.0], to: 1e4, lower_bounds: :all(0.0), max_step: 0.1 }
  stop = stopped(problem, (t, y) => [-5e-10 - if t < 1.0 { y[0] } else { 0.0 }])
  expect stop.reason == emptied and 1.0 < stop.partial.last().time < 5.0
}

test "a false slope that's far weaker than the rest of its row doesn't hide a leak" {
  (partial, reason) = watched_run_with_slopes(
    Problem { start: [0.0, 300.0, 300.0], to: 1e3, lower_bounds: :all(0.0), max_step: 0.1 },
    (_, y) => [-1e-10 + 1e4 * (y[1] - y[2]), 0.0, 0.0],
    (_, _) => [[-1.0, 1e4, -1e4], [0.0, 0.0, 0.0], [0.0, 0.0, 0.0]],
  )

  expect reason == emptied and 5.0 < partial.last().time < 20.0
}

test "a false link to a variable that's moving fast doesn't hide a leak" {
  (partial, reason) = watched_run_with_slopes(
    Problem { start: [0.0, 273.12], to: 2.5, upper_bounds: :per_variable([none, 273.15]) },
    (_, y) => [2.0 * (y[1] - y[0]), 0.025],
    (_, _) => [[-3.0, 1.0], [-1.0, -1.0]],
  )

  expect reason == :out_of_bounds(Breach { variable: 1, bound: 273.15 })
  expect 1.18 < partial.last().time < 1.3
}

// Why the slopes say that variable 0 is held back, when it isn't.
type Disguise = ended_pull | ended_exchange | inside_pull | given_pull | given_link

test "a leak stops the run within a few tolerances, however the slopes disguise it" (
  disguise: Disguise,
  is_upper: Bool,
  seed: u32,
) {
  var rng = random.new(seed)
  bound = [0.0, 1.0, -300.0][rng.below(3)]
  (outward, tolerance) = (if is_upper { 1.0 } else { -1.0 }, 1e-9 + 1e-6 * bound.abs())
  (pull, pace) = (power_of_ten(edit rng, -1.0, 1.5), power_of_ten(edit rng, -1.0, 1.0))
  bounds: stiff.Bounds = :per_variable([bound, none, none])
  problem = Problem {
    start: [bound, bound, 1.0],
    to: 1.0 + 20.0 / pace,
    lower_bounds: if is_upper { none } else { bounds },
    upper_bounds: if is_upper { bounds } else { none },
    max_step: 0.1,
  }

  // From time 1, variable 0 leaks at `pace` tolerances. Variable 2 moves steadily.
  (partial, reason) = watched_run_with_slopes(
    problem,
    (t, y) => {
      flow = pull * (y[0] - y[1])
      (lost, gained) = match disguise {
        :ended_pull if t < 1.0 => (flow, 0.0)
        :ended_exchange if t < 1.0 => (flow, flow)
        :inside_pull if outward * flow < 0.0 => (flow, 0.0)
        else => (0.0, 0.0)
      }

      [F64(Int(t >= 1.0)) * outward * pace * tolerance - lost, gained, 1.0]
    },
    (_, _) => {
      row: List<F64> = match disguise {
        :given_pull => [-pull, 0.0, 0.0]
        :given_link => [0.0, 0.0, -outward * pull]
        else => List.filled(3, F64.nan())
      }

      [row, [0.0, 0.0, 0.0], [0.0, 0.0, 0.0]]
    },
  )

  expect reason == :out_of_bounds(Breach { variable: 0, bound })
  expect 0.0 < (partial.last().time - 1.0) * pace < 3.0
}

test "a pull that has only weakened still lets a variable rest at its bound" {
  problem = Problem { start: [0.0], to: 200.0, lower_bounds: :all(0.0), max_step: 0.1 }
  weaker = each(0.5, 0.1)
  _ = solved(problem, (t, y) => [-(y[0] + 3e-10) * if t < 1.0 { 1.0 } else { weaker }])
}

fn tank_with_event(time: F64, to: F64) -> Problem {
  Problem {
    start: [1000.0],
    to,
    lower_bounds: :all(0.0),
    events: [Event { when: :time(time), action: :change }],
  }
}

test "the errors from before a tank was emptied don't excuse a leak afterward" {
  waved = stopped(
    tank_with_event(10.0, to: 20.0),
    (t, _) => [if t < 10.0 { 100.0 * t.sin() } else { -5e-7 }],
    (_, _, _) => [0.0],
  )
  expect waved.reason == emptied and 10.0 < waved.partial.last().time < 10.01

  decayed =
    stopped(tank_with_event(1.0, to: 10.0), (_, y) => [-0.1 * y[0] - 1e-7], (_, _, _) => [0.0])
  expect decayed.reason == emptied and 1.0 < decayed.partial.last().time < 1.05
}

test "a value that any event sets outright has no error to excuse a leak" (
  is_at_level: Bool,
  seed: u32,
) {
  var rng = random.new(seed)
  value = [0.0, 10.0.powi(-rng.below(9)), power_of_ten(edit rng, 0.0, -9.0)][rng.below(3)]
  beyond = power_of_ten(edit rng, -8.3, -5.3)
  problem = Problem {
    start: [1000.0, 0.0],
    to: 20.0,
    lower_bounds: :all(0.0),
    events: [
      Event { when: if is_at_level { :falls(0, 1050.0) } else { :time(10.0) }, action: :change },
    ],
  }

  // The event also sets variable 1, the time in which a drain would take it that far beyond.
  stop = stopped(
    problem,
    (t, y) => [if y[1] < 0.5 { 100.0 * t.sin() } else { -(value + beyond) / y[1] }, 0.0],
    (_, t, _) => [value, 20.0 - t],
  )

  drain = (value + beyond) / stop.partial.last().values[1]
  expect stop.reason == emptied
  expect (drain * (20.0 - stop.partial.last().time)).is_near(beyond, 3e-9)
}

test "the errors that a decay has forgotten don't excuse a leak once it ends" {
  problem = Problem { start: [1000.0], to: 33.0, lower_bounds: :all(0.0) }
  stop = stopped(problem, (t, y) => [if t < 23.0 { -y[0] } else { -2.2e-8 }])
  expect stop.reason == emptied and 27.0 < stop.partial.last().time < 29.0
}

// How a tank is emptied between times 10 and 40.
type Emptying = decay | outlet | timetable

test "a leak isn't excused by old errors, however the tank was emptied" (
  emptying: Emptying,
  has_short_steps: Bool,
  seed: u32,
) {
  var rng = random.new(seed)
  size = power_of_ten(edit rng, 0.0, if emptying is :timetable { -1.0 } else { 3.0 })
  beyond = power_of_ten(edit rng, -7.0, -5.3)
  problem = Problem {
    start: [size],
    to: 50.0,
    lower_bounds: :all(0.0),
    max_step: if has_short_steps { 0.05 } else { none },
    events: [Event { when: :time(10.0) }, Event { when: :time(40.0) }],
  }

  (solution, reason) = watched_run(problem, (t, y) => {
    if t < 10.0 { return [size * (pi * t).sin()] }
    if t > 40.0 { return [-beyond / 10.0] }
    match emptying {
      :decay => [-y[0]]
      :outlet => [-size * y[0].sqrt()]
      :timetable => [-size * (10.0 - t).exp()]
    }
  })

  // The run's own error may have left something in the tank.
  left = values_at(solution, 40.0)[0]
  expect reason == emptied or (reason is none and beyond < left + 3e-9)
  expect (beyond * (solution.last().time - 40.0) / 10.0).is_near(min(left, beyond), 3e-9)
}
