// How a run begins and ends.

import random
import stiff { Problem, Refusal, WrongRateCount }
import ./helpers { power_of_ten, solved, stopped, watched_run, worst_error }

const plain = Problem { start: [1.0], to: 1.0, relative_tolerance: 1e-4 }

fn decay(_time: F64, y: [F64]) -> List<F64> { [-y[0]] }

test "a decay is followed to its end" {
  expect worst_error(solved(plain, decay), 0, t => (-t).exp()) < 2e-3
}

test "a process a million times faster doesn't make the run crawl" {
  solution = solved(plain, (t, y) => [-1e6 * (y[0] - t.cos()) - t.sin()])
  expect worst_error(solution, 0, t => t.cos()) < 1e-4
  expect solution.effort.attempted_steps < 250 and solution.effort.slope_matrices == 1
}

test "an empty span gives just the start" {
  solution = solved(Problem { ..plain, from: 1.0 }, decay)
  expect solution.effort.attempted_steps == 0 and solution.at(1.0) == [1.0]
}

test "a span of a few floats is crossed" {
  to = 1.0 + F64(each(1..=12)) * F64.epsilon()
  expect solved(Problem { ..plain, from: 1.0, to }, decay).last().values[0].is_near(1.0, 1e-14)
}

test "max_step keeps a brief pulse from being missed" {
  problem = Problem { ..plain, to: 10.0, max_step: 0.05 }
  solution = solved(problem, (t, _) => [if 7.0 <= t < 7.1 { 10.0 } else { 0.0 }])
  expect solution.last().values[0].is_near(2.0, 2e-3)
}

test "rounding a late time doesn't take a step past max_step" {
  // Times near here are 2.4e-7 apart, so the nearest to a full step is 4% too far.
  from = each(1.8e9, -1.8e9)
  _ = solved(Problem { ..plain, from, to: from + 1e-3, max_step: 2.06e-6 }, decay)
}

test "steps grow to max_step and no further, wherever the span lies" (seed: u32) {
  var rng = random.new(seed)
  span = power_of_ten(edit rng, -10.0, 10.0)
  from = span * power_of_ten(edit rng, 0.0, 12.0) * [0.0, -0.5, 1.0, -1.0][rng.below(4)]
  longest = span / (10.0 + 90.0 * rng.float())
  problem = Problem { ..plain, from, to: from + span, max_step: longest }
  solution = solved(problem, (_, _) => [0.0])

  // Steps climb from about 1e-16 of the span to at most a tenth, with two to each power of ten.
  expect F64(solution.effort.attempted_steps) <= 1.02 * span / longest + 34.0
}

test "max_attempts stops a run, unless it's just enough" {
  needed = solved(plain, decay).effort.attempted_steps
  _ = solved(Problem { ..plain, max_attempts: needed }, decay)

  limit = each(0, 1, needed - 1)
  stop = stopped(Problem { ..plain, max_attempts: limit }, decay)
  expect stop.reason == :out_of_attempts and stop.partial.effort.attempted_steps == limit
}

test "rejected steps count toward max_attempts" {
  limit = each(1..=40)
  problem = Problem { ..plain, max_attempts: limit }
  stop = stopped(problem, (t, y) => [if t > 0.0 { F64.nan() } else { -y[0] }])
  expect stop.reason == :out_of_attempts and stop.partial.effort.rejected_steps == limit
}

test "a solution that blows up is followed until it does" {
  stop = stopped(Problem { ..plain, to: 2.0 }, (_, y) => [y[0] * y[0]])
  expect stop.reason == :step_too_small(:error_too_large)
  expect 0.99 < stop.partial.last().time < 1.0
}

test "no step is accepted where the inner solve fails" {
  edge = each(0.0, 0.5)
  stop = stopped(plain, (t, y) => [if t > edge { F64.nan() } else { -y[0] }])
  expect stop.reason == :step_too_small(:solve_failed)
  expect edge - 1e-12 < stop.partial.last().time <= edge
  expect stop.partial.effort.failed_solves > 0
}

test "even the first step is rejected if its error is too large" {
  // The start is so flat and the span so long that the first try ends at about time 1.
  solution = solved(Problem { start: [0.0], to: 5e15, max_order: each(1, 5) }, (t, _) => {
    [min(t, 1.0) * (-t).exp()]
  })

  first = solution.points[1]
  expect solution.effort.rejected_steps > 0
  expect first.values[0].is_near(first.time * first.time / 2.0, 1.01e-9)
}

test "a stopped run says where and why" {
  stop = stopped(Problem { ..plain, max_attempts: 0 }, decay)
  expect "{stop}" == "stopped at time 0: max_attempts steps have been attempted"
}

test "a start whose rate isn't finite is refused" {
  expect stiff.solve(plain, (_, y) => [1.0 / (y[0] - 1.0)]) fails Refusal.rate_not_finite(0)
}

test "a rate function has to return one number for each variable, on every call" {
  from = each(0.0, 0.5)
  expect stiff.solve(plain, (t, _) => if t >= from {
    [0.0, 0.0]
  } else {
    [0.0]
  }) fails WrongRateCount { expected: 1, found: 2 }
}

data OffTheTable {}

test "the rate function's own failure ends the run" {
  expect stiff.solve(plain, (t, y) => if t > 0.5 {
    fail OffTheTable {}
  } else {
    [-y[0]]
  }) fails OffTheTable {}
}

test "any numbers at all are refused, or give a run that keeps the rules" (
  start: (F64, F64),
  from: F64,
  span: F64,
  tolerance: F64,
  pull: F64,
  push: F64,
  has_constraint: Bool,
  max_order: stiff.Order,
  max_step: F64?,
) {
  problem = Problem {
    start: [start.0, start.1],
    from,
    to: from + span.abs(),
    algebraic: if has_constraint { [1] } else { [] },
    absolute_tolerance: :all(tolerance.abs()),
    max_step: max_step.map(step => step.abs()),
    max_order,
    max_attempts: 60,
  }

  _ = watched_run(problem, (t, y) => [
    pull * y[0] * y[1] + push,
    y[0] - y[1] + t,
  ]) catch Refusal(_) {
    return
  }
}

test "a trial that overflows isn't shown to the rate function" {
  from = -2.158020071332986e285
  problem = Problem {
    start: [0.0, from],
    from,
    to: from + 1.9e270,
    algebraic: [1],
    max_attempts: 60,
  }

  _ = stopped(problem, (t, y) => [-1.5e39, y[0] - y[1] + t])
}

test "a run only stops for a short step once the shortest has been tried" {
  edge = each(0.3, 0.5, 0.7, 0.9)
  stop = stopped(plain, (t, y) => [if t > edge { F64.nan() } else { -y[0] }])
  expect edge - stop.partial.last().time <= 4.5 * F64.epsilon() * edge
}

test "any bounds at all are refused, or give a run that keeps to them" (
  start: (F64, F64),
  room_below: F64?,
  room_above: F64?,
  span: F64,
  tolerance: F64,
  pull: F64,
  push: F64,
  has_constraint: Bool,
) {
  problem = Problem {
    start: [start.0, start.1],
    to: span.abs(),
    algebraic: if has_constraint { [1] } else { [] },
    lower_bounds: room_below.map(room => :all(min(start.0, start.1) - room.abs())),
    upper_bounds: room_above.map(room => :per_variable([start.0 + room.abs(), none])),
    absolute_tolerance: :all(tolerance.abs()),
    max_attempts: 100,
  }

  _ = watched_run(problem, (t, y) => [
    pull * y[0] * y[1] + push,
    y[0] - y[1] + t,
  ]) catch Refusal(_) {
    return
  }
}
