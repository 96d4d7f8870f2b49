// What each way of choosing a step is told, and what it decides.

import ../problem { Order }

// Aiming well under the tolerance costs fewer steps than being rejected does.
const target_error = 0.2

// An accepted step with more error than this was nearly rejected.
const worrying_error = 0.5

const max_growth = 10.0
const max_shrink = 0.1
const shrink_after_large_error = 0.8

// An order that doesn't cut the error of the one below to this share is near its limit of
// stability.
pub const stability_ratio = 0.25

// A step's estimated error, and what it would have been at the orders on either side, if those can
// be used next. They're in tolerances, so 1 is just acceptable.
pub data Errors { own: F64, lower: F64? = none, higher: F64? = none }

pub fn Errors.are_worrying(self) -> Bool { @own > worrying_error }

// Each number is what to multiply the latest step by. A `change` begins a new run of steady steps,
// and the other two go on with the present one.
pub type Choice = keep | trim(F64) | change(Order, F64)

// The order only moves by one, and only to a side that has an estimate.
pub spec fn is_offered(next: Int, order: Int, errors: Errors) -> Bool {
  next == order
    or (next == order - 1 and errors.lower is not none)
    or (next == order + 1 and errors.higher is not none)
}

pub spec fn Choice.is_offered(self, order: Int, errors: Errors) -> Bool {
  if self is :change(next, _) { is_offered(next, order, errors) }
}

// A step that's tried again is always shorter.
pub fn retry(order: Order, factor: F64) -> Choice {
  :change(order, min(factor, shrink_after_large_error))
}

// What to multiply a step by, to bring its error to the target.
pub fn step_factor(error: F64, order: Int) -> F64 {
  (target_error / error).pow(1.0 / F64(order + 1)).clamp(max_shrink, max_growth)
}
