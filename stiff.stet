// Integrates equations that mix very fast and very slow changes, by implicit backward differences.

pub module

import ./solver/bdf
import ./solver/problem as problems
import ./solver/solution
import ./solver/start
import ./solver/stepper

pub type Order = problems.Order

pub type Problem = problems.Problem
pub type AbsoluteTolerance = problems.AbsoluteTolerance
pub type BadStart = problems.BadStart

pub type Solution = solution.Solution
pub type Point = bdf.Point
pub type Effort = solution.Effort
pub type Correction = problems.Correction

pub type Refusal = problems.Refusal
pub type WrongRateCount = stepper.WrongRateCount
pub type Stopped = stepper.Stopped
pub type StopReason = stepper.StopReason
pub type Rejection = solution.Rejection

// Follows the problem's variables from its start to its end. `rates(time, values)` returns each
// variable's rate of change. It's only called at times within the span and with finite values,
// though many are just trials. If it returns a number that isn't finite, a shorter step is tried.
// If it fails, so does the run.
pub fn solve<E>(problem: Problem, rates: fn(F64, [F64]) -> List<F64> fails E) -> Solution
    fails Refusal | WrongRateCount | Stopped | E {
  claim if succeeds {
    identical(result.points[0].time, problem.from) and result.last().time == problem.to
  }

  claim if succeeds {
    every point in result.points { point.order <= problem.max_order }
  }

  claim if succeeds {
    start.is_reported(problem, result.points[0].values, result.corrections)
  }

  claim if succeeds and problem.bad_start is :refuse { result.corrections.is_empty() }

  stepper.run(problem, rates)
}
