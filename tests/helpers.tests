// What the tests of the whole package share. Nearly every run goes through `watched_run`, which
// checks the rules that always hold with none of the package's code.

import random
import stiff { Event, Problem, Solution, Stopped }

pub fn unchanged(_event: Int, _time: F64, values: [F64]) -> List<F64> { values }

// Solves a problem, and checks the rules that every run has to keep. A level's event has to be
// within `level_tolerances` of its level.
pub fn solved(
  problem: Problem,
  rates: fn(F64, [F64]) -> List<F64>,
  change: fn(Int, F64, [F64]) -> List<F64> = unchanged,
  level_tolerances: F64 = 1.0,
) -> Solution {
  (solution, reason) = watched_run(problem, rates, change, level_tolerances)
  expect reason is none
  expect solution.last().time == problem.to or solution.finished_by is not none
  solution
}

// The same, for a problem that can't be finished.
pub fn stopped(
  problem: Problem,
  rates: fn(F64, [F64]) -> List<F64>,
  change: fn(Int, F64, [F64]) -> List<F64> = unchanged,
  level_tolerances: F64 = 1.0,
) -> Stopped {
  (partial, reason) = watched_run(problem, rates, change, level_tolerances)
  expect partial.last().time < problem.to or reason is some(:event_failed(_))
  Stopped { reason: reason else panic("the run finished"), partial }
}

// The same, for a problem that may or may not be finished.
pub fn watched_run(
  problem: Problem,
  rates: fn(F64, [F64]) -> List<F64>,
  change: fn(Int, F64, [F64]) -> List<F64> = unchanged,
  level_tolerances: F64 = 1.0,
) -> (Solution, stiff.StopReason?) {
  var of_rates = Questions {}
  (solution, reason) = outcome_of(() => {
    stiff.solve(problem, (t, y) => of_rates.ask(problem, t, y, rates), change)
  })

  expect_true_calls(problem, solution, of_rates, of_slopes: Questions {})
  expect_sound_run(problem, solution, reason, level_tolerances)
  (solution, reason)
}

pub fn solved_with_slopes(
  problem: Problem,
  rates: fn(F64, [F64]) -> List<F64>,
  slopes: fn(F64, [F64]) -> List<List<F64>>,
  change: fn(Int, F64, [F64]) -> List<F64> = unchanged,
) -> Solution {
  (solution, reason) = watched_run_with_slopes(problem, rates, slopes, change)
  expect reason is none
  solution
}

pub fn watched_run_with_slopes(
  problem: Problem,
  rates: fn(F64, [F64]) -> List<F64>,
  slopes: fn(F64, [F64]) -> List<List<F64>>,
  change: fn(Int, F64, [F64]) -> List<F64> = unchanged,
) -> (Solution, stiff.StopReason?) {
  var of_rates = Questions {}, of_slopes = Questions {}
  (solution, reason) = outcome_of(
    () => stiff.solve_with_slopes(
      problem,
      (t, y) => of_rates.ask(problem, t, y, rates),
      (t, y) => of_slopes.ask(problem, t, y, slopes),
      change,
    )
  )

  expect_true_calls(problem, solution, of_rates, of_slopes)
  expect_sound_run(problem, solution, reason, level_tolerances: 1.0)
  (solution, reason)
}

// A run's solution, or as much as there is of it and why it stopped.
fn outcome_of<E>(run: fn() -> Solution fails Stopped | E) -> (Solution, stiff.StopReason?) fails E {
  solution = run() catch Stopped(stop) { return (stop.partial, stop.reason) }
  (solution, none)
}

// The calls of one of the caller's functions, and the bits of their times.
data Questions { count: Int = 0, times: Set<u64> = Set() }

fn Questions.ask<T>(
  edit self,
  problem: Problem,
  time: F64,
  values: [F64],
  answer: fn(F64, [F64]) -> List<T>,
) -> List<T> {
  if not (problem.from <= time <= problem.to) { panic("asked about time {time}") }
  if not values.all(value => value.is_finite()) { panic("asked about {values}") }
  @count += 1
  @times.add(time.bits())
  answer(time, values)
}

fn expect_true_calls(
  problem: Problem,
  solution: Solution,
  of_rates: Questions,
  of_slopes: Questions,
) {
  expect solution.effort.rate_calls == of_rates.count
  expect solution.effort.slope_calls == of_slopes.count
  expect of_rates.times.has_all(of_slopes.times)
  for bits in of_slopes.times {
    expect not problem.events.any(event => event.when == :time(F64.from_bits(bits)))
  }
}

fn expect_sound_run(
  problem: Problem,
  solution: Solution,
  reason: stiff.StopReason?,
  level_tolerances: F64,
) {
  effort = solution.effort
  expect effort.attempted_steps == effort.accepted_steps + effort.rejected_steps
  if problem.max_attempts is some(limit) { expect effort.attempted_steps <= limit }
  if reason is some(:out_of_attempts) { expect problem.max_attempts == effort.attempted_steps }
  is_over = solution.last().time == problem.to or solution.finished_by is not none
  expect (reason is none) == is_over or reason is some(:event_failed(_))
  expect solution.points.size == effort.accepted_steps + 1
  expect solution.points[0].time == problem.from
  expect_within_bounds(problem, solution)
  expect_true_events(problem, solution, reason, level_tolerances)
  for i in 1..solution.points.size {
    (before, after) = (solution.points[i - 1], solution.points[i])
    expect before.time < after.time and (after.order - before.order).abs() <= 1
    if problem.max_step is some(longest) { expect after.time - before.time <= longest }
    expect 1 <= after.order <= problem.max_order
    expect after.values.all(value => value.is_finite())
  }
}

fn expect_true_events(
  problem: Problem,
  solution: Solution,
  reason: stiff.StopReason?,
  level_tolerances: F64,
) {
  for k, happened in solution.events {
    Event { when, action } = problem.events[happened.event]
    match when {
      :time(time) => expect happened.time == time
      :rises(variable, level) | :falls(variable, level) => {
        // It's at its level, or as near as any time can take it, unless an earlier event at that
        // time has moved it.
        if k == 0 or solution.events[k - 1].time < happened.time {
          value = happened.before[variable]
          earlier = solution.at(happened.time.nextafter(-F64.infinity())) else happened.before
          least_move = (value - earlier[variable]).abs()
          allowed = level_tolerances * tolerance_of(problem, variable, level)
          expect value.is_near(level, max(allowed, 1.1 * least_move))
        }
      }
    }

    expect (action is :finish) == (solution.finished_by == happened.event)
    if action is :finish {
      expect k == solution.events.size - 1 and happened.time == solution.last().time
    }

    if action is not :change {
      var told = copy happened.before
      for correction in happened.corrections { told[correction.variable] = correction.corrected }
      expect happened.after == told
    }

    // Each sees what the last one left, and the last at a time leaves the values for that time.
    if solution.events.get(k + 1) is some(next) and next.time <= happened.time {
      expect (next.time, next.before) == (happened.time, happened.after)
    } else {
      expect solution.at(happened.time) == happened.after
    }
  }

  if solution.finished_by is some(event) { expect solution.events.last()?.event == event }
  for event, listed in problem.events {
    :time(time) = listed.when else continue
    count = solution.events.count(happened => happened.event == event)
    is_cut_short = solution.finished_by is not none or reason is some(:event_failed(_))
    if is_cut_short and time == solution.last().time {
      expect count <= 1
    } else {
      expect count == Int(problem.from <= time <= solution.last().time and time < problem.to)
    }
  }
}

pub fn tolerance_of(problem: Problem, variable: Int, value: F64) -> F64 {
  absolute = match problem.absolute_tolerance {
    :all(tolerance) => tolerance
    :per_variable(tolerances) => tolerances[variable]
  }

  absolute + problem.relative_tolerance * value.abs()
}

// Each event that happened, by its position.
pub fn happenings(solution: Solution) -> List<Int> {
  solution.events.map(happened => happened.event)
}

// At the points, and halfway between them.
fn expect_within_bounds(problem: Problem, solution: Solution) {
  if problem.lower_bounds is none and problem.upper_bounds is none { return }
  var before = problem.from
  for point in solution.points {
    halfway = values_at(solution, before + (point.time - before) / 2.0)
    for i, value in point.values {
      if bound_of(problem.lower_bounds, i) is some(lower) { expect min(value, halfway[i]) >= lower }
      if bound_of(problem.upper_bounds, i) is some(upper) { expect max(value, halfway[i]) <= upper }
    }

    before = point.time
  }
}

fn bound_of(bounds: stiff.Bounds?, i: Int) -> F64? {
  match try bounds {
    :all(bound) => bound
    :per_variable(listed) => listed[i]
  }
}

pub fn values_at(solution: Solution, time: F64) -> List<F64> {
  solution.at(time) else panic("{time} is in the run")
}

// The largest error in a variable, at the points and halfway between them.
pub fn worst_error(solution: Solution, variable: Int, exact: fn(F64) -> F64) -> F64 {
  worst_error_from(solution.points[0].time, solution, variable, exact)
}

// The same, leaving out what comes before a time.
pub fn worst_error_from(
  from: F64,
  solution: Solution,
  variable: Int,
  exact: fn(F64) -> F64,
) -> F64 {
  var worst = 0.0, before = from
  for point in solution.points {
    if point.time < from { continue }
    for time in [before + (point.time - before) / 2.0, point.time] {
      worst = max(worst, (values_at(solution, time)[variable] - exact(time)).abs())
    }

    before = point.time
  }

  worst
}

// Robertson's three reactions.
pub fn robertson(_time: F64, y: [F64]) -> List<F64> {
  (slow, back, fast) = (0.04 * y[0], 1e4 * y[1] * y[2], 3e7 * y[1] * y[1])
  [back - slow, slow - back - fast, fast]
}

// Its exponent is drawn evenly between these two, either of which may be the larger.
pub fn power_of_ten(edit rng: random.Rng, from: F64, to: F64) -> F64 {
  10.0.pow(from + (to - from) * rng.float())
}
