// Fast processes that stop abruptly. Slopes from before then are far too steep, and an inner solve
// that trusted them would freeze a variable and report success.

import math { pi }
import stiff { Problem }
import ../helpers { solved, worst_error }

fn any_stiffness() -> F64 { each(1e7, 1e9, 1e12, 1e15, 1e18) }

test "a variable moves again once its fast process is switched off" {
  stiffness = any_stiffness()
  solution = solved(Problem { start: [0.0, 0.0], to: 10.0 }, (t, y) => {
    [t.cos() - if t < pi { stiffness * y[0] } else { 0.0 }, t.cos()]
  })

  expect worst_error(solution, 0, t => if t < pi { 0.0 } else { t.sin() }) < 3e-5
}

test "two variables part once a fast exchange between them is switched off" {
  stiffness = each(1e7, 1e9, 1e12)
  solution = solved(Problem { start: [1.0, 1.0], to: 10.0 }, (t, y) => {
    exchange = if t < pi { stiffness * (y[0] - y[1]) } else { 0.0 }
    [2.0 * t.cos() - exchange, exchange]
  })

  expect worst_error(solution, 1, t => if t < pi { 1.0 + t.sin() } else { 1.0 }) < 3e-5
}

test "a level falls again once its overflow valve closes" {
  stiffness = any_stiffness()
  solution = solved(Problem { start: [0.0], to: 7.0 }, (t, y) => {
    [t.cos() - stiffness * max(y[0] - 0.5, 0.0)]
  })

  expect worst_error(solution, 0, t => if t < pi / 2.0 { min(t.sin(), 0.5) } else { t.sin() - 0.5 })
    < 3e-5
}

test "a valve that's barely open doesn't make a run crawl, whatever else is fast" {
  stiffness = any_stiffness()
  solution = solved(Problem { start: [0.0, 0.0], to: 1.5 }, (t, y) => {
    exchange = 1e7 * (y[0] - y[1])
    [2.0 * t.cos() - stiffness * max(y[0] - 0.1, 0.0) - exchange, exchange]
  })

  expect worst_error(solution, 1, t => min(t.sin(), 0.1)) < 3e-6
  expect solution.effort.attempted_steps < 300
}

test "a level comes to rest where its outflow is a square root" {
  problem = Problem { start: [2.0], to: 10.0, max_attempts: 300 }
  solution = solved(problem, (_, y) => [-(y[0] - 1.0).abs().sqrt().copysign(y[0] - 1.0)])
  expect worst_error(solution, 0, t => 1.0 + max(1.0 - t / 2.0, 0.0).powi(2)) < 3e-5
}

test "a one-way valve between two tanks doesn't make a run crawl" {
  stiffness = each(1e6, 1e8, 1e10)
  tolerance = each(1e-6, 1e-9)
  problem = Problem {
    start: [1.0, 1.1],
    to: 5.0,
    relative_tolerance: tolerance,
    max_attempts: 1000,
  }

  solution = solved(problem, (t, y) => {
    flow = stiffness * max(y[0] - y[1], 0.0)
    [t.cos() - flow, flow]
  })

  expect worst_error(solution, 1, t => max(1.1, 1.05 + min(t, pi / 2.0).sin() / 2.0)) < 1e-5
  expect solution.effort.slope_matrices < 100
}

test "a variable that really crosses zero gets across, even if its rate jumps there" {
  beyond = each(1e-12, 1.0, 1e3)
  is_zero_beyond = each(false, true)
  solution = solved(Problem { start: [-1.0], to: 2.0, max_attempts: 300 }, (_, y) => {
    [if y[0] > 0.0 or (y[0] == 0.0 and is_zero_beyond) { beyond } else { 1.0 }]
  })

  expect solution.last().values[0].is_near(beyond, 1e-8 + 1e-5 * beyond)
}

test "a variable gets through a bottleneck at zero" {
  push = each(1e-2, 1e-6, 1e-10)
  problem = Problem { start: [-1.0], to: 2.5 / push.sqrt(), max_attempts: 1000 }
  solution = solved(problem, (_, y) => [push + y[0] * y[0]])
  wanted = push.sqrt() * (2.5 - (1.0 / push.sqrt()).atan()).tan()
  expect solution.last().values[0].is_near(wanted, 0.01 * wanted)
}
