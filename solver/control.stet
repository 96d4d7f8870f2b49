// Chooses the size of each step. Errors here are in tolerances, so 1 is just acceptable.

import ./problem { Order, Problem, shortest_step }

// Aiming well under the tolerance costs fewer steps than being rejected does.
const target_error = 0.2

const max_growth = 10.0
const max_shrink = 0.1
const shrink_after_failed_solve = 0.25

// A smaller gain isn't worth factoring the matrix again.
const worthwhile_growth = 1.3

// An accepted step with more error than this is followed by a shorter one.
const worrying_error = 0.5

// Before anything is known about the solution, a step covers no more than this much of the span.
const first_step_share = 1e-3

pub type Control {
  pub readonly order: Order = 1,
  step: F64,
  // The steps that were accepted since the last growth or rejection.
  steady_steps: Int = 0,
}

pub fn Control.new(first_step: F64) -> Control { Control { step: first_step } }

// A step in which the fastest variable, at this many tolerances per unit of time, barely moves.
pub fn first_step(problem: Problem, speed: F64) -> F64 {
  min(first_step_share * (problem.to - problem.from), 0.5 / speed)
}

// Where the next step ends. The last one lands exactly on `to`.
pub fn Control.next_time(self, now: F64, problem: Problem) -> F64 {
  step = max(min(@step, problem.max_step else F64.infinity()), shortest_step(now))
  left = problem.to - now
  if left <= step { return problem.to }

  // Two even steps are better than a full one and a sliver.
  now + min(step, left / 2.0)
}

// Whether rejections have left no step that's both shorter and able to move the time forward.
pub fn Control.is_exhausted(self, now: F64) -> Bool { @step < shortest_step(now) }

pub fn Control.after_accepted(edit self, step: F64, error: F64) {
  @steady_steps += 1
  factor = step_factor(error, @order)

  // The formulas are only stable if each growth is followed by a run of steps without one.
  if @steady_steps > @order and factor >= worthwhile_growth {
    @step = step * factor
    @steady_steps = 0
  } else {
    @step = if error > worrying_error { step * factor } else { step }
  }
}

pub fn Control.after_large_error(edit self, step: F64, error: F64) {
  @step = step * step_factor(error, @order)
  @steady_steps = 0
}

pub fn Control.after_failed_solve(edit self, step: F64) {
  @step = step * shrink_after_failed_solve
  @steady_steps = 0
}

// What to multiply a step by, to bring its error to the target.
fn step_factor(error: F64, order: Int) -> F64 {
  (target_error / error).pow(1.0 / F64(order + 1)).clamp(max_shrink, max_growth)
}
