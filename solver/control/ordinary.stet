// The ordinary way of choosing a step: believe the errors, and take the order that allows the
// longest one.

import ../problem { Order, highest_order }
import ./choice { Choice, Errors, is_offered, retry, stability_ratio, step_factor }

// A smaller gain isn't worth factoring the matrix again.
const worthwhile_growth = 1.3

// Another order's error is counted this many times over, so that a near tie changes nothing.
const change_penalty = 1.5

// The formulas are only stable with this many steady steps between changes.
pub fn is_change_due(order: Order, steady_steps: Int) -> Bool { steady_steps >= order }

pub fn after_accepted(order: Order, steady_steps: Int, errors: Errors) -> Choice {
  claim result.is_offered(order, errors)

  if is_change_due(order, steady_steps) {
    (best, factor) = best_order(order, errors)
    if best != order or factor >= worthwhile_growth { return :change(best, factor) }
  }

  if errors.are_worrying() { :trim(step_factor(errors.own, order)) } else { :keep }
}

pub fn after_large_error(order: Order, errors: Errors) -> Choice {
  claim result.is_offered(order, errors)

  (best, factor) = best_order(order, errors)
  retry(best, factor)
}

// The order that allows the longest step, and what to multiply the step by for it.
fn best_order(order: Order, errors: Errors) -> (Order, F64) {
  claim is_offered(result.0, order, errors)

  // Above order 2, a fast oscillation that should have died away can be kept alive by the formula
  // itself, and would then limit every step. A lower order damps it, even if it looks no better
  // now.
  if order > 2 and errors.lower is some(error) and errors.own > stability_ratio * error {
    return (order - 1, step_factor(error, order - 1))
  }

  var best = order, best_merit = merit(errors.own, order)
  if order > 1 and errors.lower is some(error) {
    lower = merit(error * change_penalty, order - 1)
    if lower > best_merit { (best, best_merit) = (order - 1, lower) }
  }

  if order < highest_order and errors.higher is some(error) {
    higher = merit(error * change_penalty, order + 1)
    if higher > best_merit { (best, best_merit) = (order + 1, higher) }
  }

  (best, best_merit.0)
}

// An order is better for a longer step, and then for a smaller error. Steps that `max_step` holds
// back could grow all that they're allowed at any order, and their errors still add up.
fn merit(error: F64, order: Int) -> (F64, F64) { (step_factor(error, order), -error) }
