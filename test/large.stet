// Runs the package at sizes that are too slow for the other tests.

import math { pi }
import stiff { Event, Problem, Stopped }

data Wrong { what: Text }

// A rod of 1,000 cells cools between two ends that are held at zero by constraints. A sine keeps
// its shape, and decays at a rate that's known exactly.
fn cooling_rod(lower_bounds: stiff.Bounds?) {
  cells = 1000
  width = 1.0 / F64(cells - 1)
  shape = List.filled_by(cells, i => (pi * F64(i) * width).sin())
  problem = Problem { start: [5.0] + shape[1..], to: 0.2, algebraic: [0, cells - 1], lower_bounds }
  solution = stiff.solve(problem, (_, y) => List.filled_by(cells, i => {
    if i == 0 or i == cells - 1 {
      y[i]
    } else {
      (y[i - 1] - 2.0 * y[i] + y[i + 1]) / (width * width)
    }
  }))

  Console.print("rod: {solution.effort}")
  decay = (-problem.to * (2.0 * (pi * width / 2.0).sin() / width).powi(2)).exp()
  for i, value in solution.last().values {
    if not value.is_near(decay * shape[i], 1e-5) { fail Wrong { what: "cell {i} is at {value}" } }
  }

  if solution.corrections.size != 1 { fail Wrong { what: "just one end should be corrected" } }
  if solution.effort.attempted_steps > 200 { fail Wrong { what: "the rod took too many steps" } }
}

// With its slopes, a rod of 2,000 cells takes fewer rate calls than a tenth of one estimate would.
fn rod_with_slopes() {
  cells = 2000
  angle = pi / F64(cells + 1)
  shape = List.filled_by(cells, i => (F64(i + 1) * angle).sin())
  solution = stiff.solve_with_slopes(
    Problem { start: shape, to: 100.0, lower_bounds: :all(0.0) },
    (_, y) => List.filled_by(cells, i => {
      1e4 * ((y.get(i - 1) else 0.0) - 2.0 * y[i] + (y.get(i + 1) else 0.0))
    }),
    (_, _) => List.filled_by(cells, i => List.filled_by(cells, j => match (i - j).abs() {
      0 => -2e4
      1 => 1e4
      else => 0.0
    })),
  )

  Console.print("rod with slopes: {solution.effort}")
  decay = (-1e6 * (2.0 * (angle / 2.0).sin()).powi(2)).exp()
  for i, value in solution.last().values {
    if not value.is_near(decay * shape[i], 1e-5) { fail Wrong { what: "cell {i} is at {value}" } }
  }

  if solution.effort.rate_calls >= 400 { fail Wrong { what: "the rod's slopes weren't used" } }
}

// Van der Pol's oscillator changes sign abruptly every 807.2 units of time.
fn long_oscillation() {
  solution = stiff.solve(Problem { start: [2.0, 0.0], to: 200.5 * 807.2 }, (_, y) => {
    [y[1], 1000.0 * (1.0 - y[0] * y[0]) * y[1] - y[0]]
  })

  Console.print("oscillator: {solution.effort}")
  var flips = 0
  for i in 1..solution.points.size {
    if (solution.points[i - 1].values[0] < 0.0) != (solution.points[i].values[0] < 0.0) {
      flips += 1
    }
  }

  if flips != 200 {
    fail Wrong { what: "the oscillator changed sign {flips} times" }
  }
}

// One fast reagent uses up part of each of 1,000 others, which then decay slowly.
fn spent_reagent(lower_bounds: stiff.Bounds?) {
  size = 1001
  problem = Problem { start: List.filled(size, 1.0), to: 1e6, lower_bounds }
  solution = stiff.solve(problem, (_, y) => {
    List.filled_by(size, i => if i == 0 {
      -1e9 * y[0]
    } else {
      -(1e6 * F64(i) * y[0] + 1e-6) * y[i]
    })
  })

  Console.print("reagent: {solution.effort}")
  for i in 1..size {
    value = solution.last().values[i]
    if not value.is_near((-1e-3 * F64(i) - 1.0).exp(), 1e-4) {
      fail Wrong { what: "amount {i} is {value}" }
    }
  }

  if solution.effort.slope_matrices > 20 { fail Wrong { what: "the slopes weren't reused" } }
}

fn check_out_of_attempts(problem: Problem, rates: fn(F64, [F64]) -> List<F64>) {
  _ = stiff.solve(problem, rates) catch Stopped(stop) {
    effort = stop.partial.effort
    if stop.reason is :out_of_attempts and effort.attempted_steps == 1_000_000 { return }
    fail Wrong { what: "{stop}, with {effort}" }
  }

  fail Wrong { what: "the run should have been out of attempts" }
}

// An on/off thermostat chatters at its set point.
fn thermostat() {
  check_out_of_attempts(Problem { start: [15.0], to: 100.0 }, (_, y) => {
    heat = if y[0] < 20.0 { 2.0 } else { 0.0 }
    [heat - 0.1 * (y[0] - 10.0)]
  })
}

// A sound run that needs more attempts than the default limit.
fn long_decay() {
  problem = Problem { start: [1.0], to: 1.5e6, max_step: 1.0 }
  check_out_of_attempts(problem, (_, y) => [-1e-6 * y[0]])

  solution = stiff.solve(Problem { ..problem, max_attempts: none }, (_, y) => [-1e-6 * y[0]])
  left = solution.last().values[0]
  if not left.is_near(0.223130, 1e-5) { fail Wrong { what: "the long decay ended at {left}" } }
}

// With events, the same thermostat gets through nearly all of the default attempts.
fn thermostat_with_events() {
  half_cycle = 10.0 * (11.0 / 9.0).ln()
  events: List<Event> = [
    Event { when: :rises(0, 21.0), action: :change },
    Event { when: :falls(0, 19.0), action: :change },
  ]
  problem = Problem { start: [19.0, 1.0], to: 20_000.5 * half_cycle, events }
  solution = stiff.solve(
    problem,
    (_, y) => [2.0 * y[1] - 0.1 * (y[0] - 10.0), 0.0],
    (event, _, y) => [y[0], F64(event)],
  )

  Console.print("thermostat: {solution.effort}")
  if solution.events.size != 20_000 {
    fail Wrong { what: "it switched {solution.events.size} times" }
  }
}

// Doses that are listed out of order, in pairs.
fn long_course() {
  count = 50_000
  events =
    List.filled_by(2 * count, k => Event { when: :time(F64(k * 7919 % count)), action: :change })
  problem = Problem { start: [0.0], to: F64(count), max_attempts: none, events }
  solution = stiff.solve(problem, (_, y) => [-0.1 * y[0]], (_, _, y) => [y[0] + 0.5])

  Console.print("course: {solution.effort}")
  left = solution.last().values[0]
  if solution.events.size != 2 * count or not left.is_near(1.0 / 0.1.expm1(), 1e-3) {
    fail Wrong { what: "{solution.events.size} doses left {left}" }
  }
}

// Each of 1,000 amounts has an alarm for half of it, and they're all topped up when the first is
// low.
fn many_alarms() {
  size = 1000
  alarms = List.filled_by(size, i => Event { when: :falls(i, 0.5) })
  events = alarms + [Event { when: :falls(0, 0.25), action: :change }]
  problem = Problem { start: List.filled(size, 1.0), to: 4.0, lower_bounds: :all(0.0), events }
  solution = stiff.solve(
    problem,
    (_, y) => List.filled_by(size, i => -F64(i + 1) * y[i]),
    (_, _, _) => problem.start,
  )

  Console.print("alarms: {solution.effort}")
  if solution.events.size != 3 * size + 2 {
    fail Wrong { what: "there were {solution.events.size} events" }
  }
}

// The mains, with events that change nothing, one in each `period`.
fn mains(to: F64, events: [Event], period: F64, count: Int) {
  solution = stiff.solve(
    Problem { start: [0.0], to, algebraic: [0], events },
    (t, y) => [y[0] - 325.0 * (100.0 * pi * t).sin()],
    (_, _, y) => y,
  )

  Console.print("mains: {solution.effort}")
  for k, happened in solution.events {
    if not happened.time.is_near(F64(k + 1) * period, 1e-6) {
      fail Wrong { what: "crossing {k} was at time {happened.time}" }
    }
  }

  end = solution.last().values[0]
  if solution.events.size != count or not end.is_near(325.0 * (100.0 * pi * to).sin(), 0.001) {
    fail Wrong { what: "the mains ended at {end}, after {solution.events.size} events" }
  }
}

fn main() {
  cooling_rod(none)
  cooling_rod(:all(0.0))
  rod_with_slopes()
  long_oscillation()
  spent_reagent(none)
  spent_reagent(:all(0.0))
  thermostat()
  long_decay()
  thermostat_with_events()
  long_course()
  many_alarms()
  mains(20.005, [Event { when: :rises(0, 0.0), action: :change }], period: 0.02, count: 1000)
  crossings = List.filled_by(5999, k => Event { when: :time(F64(k + 1) * 0.01) })
  mains(60.0, crossings, period: 0.01, count: 5999)
}
