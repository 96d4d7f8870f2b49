// Integrates equations that mix very fast and very slow changes, by implicit backward differences.

pub module

import ./solver/bdf
import ./solver/caller
import ./solver/ending
import ./solver/events
import ./solver/problem as problems
import ./solver/region
import ./solver/slopes as slope_matrices
import ./solver/solution
import ./solver/start
import ./solver/stepper

pub type Order = problems.Order

pub type Problem = problems.Problem
pub type AbsoluteTolerance = problems.AbsoluteTolerance
pub type Bounds = problems.Bounds
pub type BadStart = problems.BadStart
pub type Event = problems.Event
pub type Trigger = problems.Trigger
pub type Action = problems.Action

pub type Solution = solution.Solution
pub type Point = bdf.Point
pub type Effort = solution.Effort
pub type Correction = problems.Correction
pub type Occurrence = solution.Occurrence

pub type Refusal = problems.Refusal
pub type WrongRateCount = caller.WrongRateCount
pub type WrongSlopeCount = slope_matrices.WrongSlopeCount
pub type Stopped = ending.Stopped
pub type StopReason = ending.StopReason
pub type Rejection = solution.Rejection
pub type Breach = region.Breach
pub type EventFailure = events.EventFailure
pub type EventFault = events.EventFault

// Follows the problem's variables from its start to its end. `rates(time, values)` returns each
// variable's rate of change. It's only called at times within the span and with finite values,
// though many are just trials, and may be outside the bounds. If it returns a number that isn't
// finite, a shorter step is tried. If it fails, so does the run.
//
// `change(event, time, values)` returns the new values for each event whose action is `:change`,
// which it's told by its position in the problem's list. It may fail too.
pub fn solve<E>(
  problem: Problem,
  rates: fn(F64, [F64]) -> List<F64> fails E,
  change: fn(Int, F64, [F64]) -> List<F64> fails E = no_rule,
) -> Solution fails Refusal | WrongRateCount | Stopped | E {
  claim if succeeds {
    is_faithful(result, problem) and ending.is_complete(result, problem)
  }

  claim if fails Stopped(stop) {
    is_faithful(stop.partial, problem) and ending.is_cut_short(stop.partial, stop.reason, problem)
  }

  // A run is only out of attempts once it has had every one that it was allowed.
  claim if fails Stopped(stop) and stop.reason is :out_of_attempts {
    problem.max_attempts is some(limit) and stop.partial.effort.attempted_steps == limit
  }

  caller.run(problem, rates, slope_matrices.none_given, change)
}

// As `solve`, but the steps ask `slopes(time, values)` before they estimate a slope matrix. It
// returns a row for each rate or constraint, with that one's slope in each variable, and they
// needn't be exact. It's only called where `rates` could be. If it returns a number that isn't
// finite, that matrix is estimated. If it fails, so does the run.
pub fn solve_with_slopes<E>(
  problem: Problem,
  rates: fn(F64, [F64]) -> List<F64> fails E,
  slopes: fn(F64, [F64]) -> List<List<F64>> fails E,
  change: fn(Int, F64, [F64]) -> List<F64> fails E = no_rule,
) -> Solution fails Refusal | WrongRateCount | WrongSlopeCount | Stopped | E {
  claim if succeeds {
    is_faithful(result, problem) and ending.is_complete(result, problem)
  }

  claim if fails Stopped(stop) {
    is_faithful(stop.partial, problem) and ending.is_cut_short(stop.partial, stop.reason, problem)
  }

  // A run is only out of attempts once it has had every one that it was allowed.
  claim if fails Stopped(stop) and stop.reason is :out_of_attempts {
    problem.max_attempts is some(limit) and stop.partial.effort.attempted_steps == limit
  }

  caller.run(problem, rates, (time, values) => {
    rows = slopes(time, values)
    slope_matrices.check_shape(rows, values.size)
    rows
  }, change)
}

// Stands in when no rule is passed. It gives no values, so an event that needs some stops the run.
pub fn no_rule(_event: Int, _time: F64, _values: [F64]) -> List<F64> { [] }

// The solution begins where the problem does, apart from what it reports, and keeps to its options.
spec fn is_faithful(found: Solution, problem: Problem) -> Bool {
  identical(found.points[0].time, problem.from)
    and start.is_reported(problem, solution.first_values(found), found.corrections)
    and (problem.bad_start is :correct or found.corrections.is_empty())
    and every point in found.points { point.order <= problem.max_order }
    and region.describes(solution.bounds(found), problem)
    and every point in found.points {
      every i, value in point.values { region.allows(problem, i, value) }
    }
    and every happened in found.events {
      every i, value in happened.before { region.allows(problem, i, value) }
        and every i, value in happened.after { region.allows(problem, i, value) }
    }
    and stepper.keeps_to_max_attempts(found.effort, problem)
    and stepper.keeps_to_max_step(found.points, problem)
    and every i in 1..found.points.size { stepper.has_every_value(found.points[i], problem) }
}
