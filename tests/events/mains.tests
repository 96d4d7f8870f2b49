// Runs that halt where a fast variable crosses zero, so that rounding the time moves it by much of
// its tolerance.

import math { pi }
import random
import stiff { Event, Problem }
import ../helpers { power_of_ten, solved, stopped, worst_error }

fn mains(time: F64, y: [F64]) -> List<F64> { [y[0] - 325.0 * (100.0 * pi * time).sin()] }

// From about half a tolerance of rounding in the rates, a level's event may be this many tolerances
// from its level, as the README's limits say.
const blurred_level = 2.0

// These two are the ends of runs that test/large.stet has in full.

test "a level that changes nothing doesn't stop the mains" {
  events: List<Event> = [Event { when: :rises(0, 0.0), action: :change }]
  solution =
    solved(Problem { start: [325.0], from: 13.005, to: 20.005, algebraic: [0], events }, mains)
  expect solution.events.size == 350 and solution.last().values[0].is_near(325.0, 0.001)
}

test "set times at each crossing of zero don't stop the mains" {
  events = List.filled_by(699, k => Event { when: :time(F64(5301 + k) * 0.01) })
  solution =
    solved(Problem { start: [325.0], from: 53.005, to: 60.0, algebraic: [0], events }, mains)
  expect solution.events.size == 699
}

test "after time 104 a halt at zero stops the mains, unless the absolute tolerance is raised" {
  events: List<Event> = [Event { when: :rises(0, 0.0), action: :change }]
  problem = Problem { start: [325.0], from: 104.005, to: 105.005, algebraic: [0], events }
  stop = stopped(problem, mains, level_tolerances: blurred_level)
  expect stop.reason == :step_too_small(:error_too_large)

  solution = solved(Problem { ..problem, absolute_tolerance: :all(1e-6) }, mains)
  expect solution.events.size == 50 and solution.last().values[0].is_near(325.0, 0.001)
}

type Halt = rising | falling | set_times

test "no halt at zero stops any wave whose rounding is within its tolerance" (
  halt: Halt,
  seed: u32,
) {
  var rng = random.new(seed)
  (height, period) = (power_of_ten(edit rng, 1.0, 4.0), power_of_ten(edit rng, 0.0, -4.0))
  lag = period * power_of_ten(edit rng, 0.0, -6.0)

  // After this many cycles, its values near zero come in steps of up to 0.05 to 1.2 tolerances.
  cycles = ((0.05 + 1.15 * rng.float()) * 1e-9 / (2.0 * pi * height * F64.epsilon())).floor()
  problem = Problem {
    start: [height, height],
    from: (cycles - 9.75) * period,
    to: (cycles + 0.25) * period,
    algebraic: [0],
    max_attempts: 5000,
    events: match halt {
      :rising => [Event { when: :rises(0, 0.0), action: :change }]
      :falling => [Event { when: :falls(0, 0.0), action: :change }]
      :set_times => List.filled_by(20, k => Event { when: :time((cycles - 0.5 * F64(k)) * period) })
    },
  }

  // Variable 1 follows the wave.
  pace = 2.0 * pi / period
  solution = solved(
    problem,
    (t, y) => [y[0] - height * (pace * t).sin(), (y[0] - y[1]) / lag],
    level_tolerances: blurred_level,
  )

  expect solution.events.size == if halt is :set_times { 20 } else { 10 }
  expect worst_error(solution, 0, t => height * (pace * t).sin()) < 1e-5 * height
}

test "a level's event is within a tolerance of it, though each float of time moves a third of one" {
  (height, pace) = (each(210.0, 230.0, 250.0, 270.0), each(301.0, 307.0, 311.0))
  events: List<Event> = [Event { when: :rises(0, 0.0), action: :change }]
  problem = Problem { start: [0.0], from: 22.0, to: 23.0, algebraic: [0], events }
  solution = solved(problem, (t, y) => [y[0] - height * (pace * t).sin()])
  expect solution.events.size > 40
  expect solution.events.all(happened => happened.before[0].abs() <= 1e-9)
}
