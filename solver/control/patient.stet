// The patient way of choosing a step, for when each change jolts the errors that follow it.
// crawl.stet says why that happens, and decides when the steps are patient.

import ../problem { Order, highest_order }
import ./choice { Choice, Errors, is_offered, retry, stability_ratio, step_factor }

// The steps wait this long for the jolt of a change to pass, and only grow by this much or more.
const steps_between_changes = 12
const worthwhile_growth = 2.0

// An error that's over this share of the one at the order below comes from ringing or rounding, and
// not from the curve. So the next step may be this many times longer, whatever that error is.
const rough_ratio = 0.5
const leap = 4.0

pub fn is_change_due(steady_steps: Int) -> Bool { steady_steps >= steps_between_changes }

pub fn after_accepted(order: Order, steady_steps: Int, errors: Errors) -> Choice {
  claim result.is_offered(order, errors)

  if not is_change_due(steady_steps) { return :keep }
  (best, factor) = best_order(order, errors)
  if best != order or factor >= worthwhile_growth { :change(best, factor) } else { :keep }
}

// A jolt makes the order below look better than it is, so the order stays.
pub fn after_large_error(order: Order, errors: Errors) -> Choice {
  claim result.is_offered(order, errors)

  retry(order, step_factor(errors.own, order))
}

// The next order, and what to multiply the step by for it. The higher the order, the smaller its
// jolts, so this leans that way.
fn best_order(order: Order, errors: Errors) -> (Order, F64) {
  claim is_offered(result.0, order, errors)

  factor = step_factor(errors.own, order)
  if order == 1 and errors.higher is not none { return (2, min(factor, 1.0)) }

  // A lower order damps ringing, and once it's down to 2, so does a longer step.
  is_rough = errors.lower is some(error) and errors.own > rough_ratio * error
  if is_rough and order > 2 and factor < worthwhile_growth { return (order - 1, factor) }
  if is_rough { return (order, max(factor, leap)) }

  if order < highest_order and errors.higher is some(error) {
    higher = step_factor(error, order + 1)
    if higher > factor or error < stability_ratio * errors.own { return (order + 1, higher) }
  }

  (order, factor)
}
