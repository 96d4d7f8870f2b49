// Chooses the size and the order of each step. Errors here are in tolerances, so 1 is just
// acceptable.

import ./blur { Blur }
import ./crawl { Crawl }
import ./problem { Order, Problem, highest_order, shortest_step }

// Aiming well under the tolerance costs fewer steps than being rejected does.
const target_error = 0.2

const max_growth = 10.0
const max_shrink = 0.1
const shrink_after_large_error = 0.8
const shrink_after_failed_solve = 0.25

// A smaller gain isn't worth factoring the matrix again.
const worthwhile_growth = 1.3

// Another order's error is counted this many times over, so that a near tie changes nothing.
const change_penalty = 1.5

// An order that doesn't cut the error of the one below to this share is near its limit of
// stability.
const stability_ratio = 0.25

// An accepted step with more error than this is followed by a shorter one.
const worrying_error = 0.5

// Patient steps wait this long for the jolt of a change to pass, and only grow by this much or
// more.
const patient_steps = 12
const patient_growth = 2.0

// An error that's over this share of the one at the order below comes from ringing or rounding, and
// not from the curve. So a patient step may be this many times longer, whatever that error is.
const rough_ratio = 0.5
const leap = 4.0

// Through a blur, steps of order 1 grow by the first, and rejected ones shrink by the second,
// whatever their errors are.
const blurred_growth = 2.0
const blurred_shrink = 0.7

// A blur that the steps haven't left after this many attempts is too wide to cross at order 1.
const max_blurred_attempts = 100

// The first step covers no more than this much of the span. The rates at the start say nothing of
// an input that builds up from there, so the steps have to climb through every time scale.
const first_step_share = F64.epsilon()

pub type Control {
  pub readonly order: Order = 1,
  step: F64,
  // The steps that were accepted since the last growth, change of order or rejection.
  steady_steps: Int = 0,
  // A time that the steps are to land on, unless it's past.
  goal: F64 = -F64.infinity(),
  crawl: Crawl = Crawl(),
  // How many attempts in a row have been in a blur.
  blurred_attempts: Int = 0,
}

// A step's estimated error, and what it would have been at the orders on either side, if those can
// be used next.
pub data Errors {
  own: F64,
  lower: F64? = none,
  higher: F64? = none,
  // Whether it went too far beyond a bound, which `own` then takes in.
  is_overshoot: Bool = false,
  blur: Blur = :clear,
}

// The order only moves by one, and only to a side that has an estimate.
pub spec fn is_offered(next: Int, order: Int, errors: Errors) -> Bool {
  next == order
    or (next == order - 1 and errors.lower is not none)
    or (next == order + 1 and errors.higher is not none)
}

pub spec fn is_short_enough(from: F64, to: F64, problem: Problem) -> Bool {
  if problem.max_step is some(longest) { not (to - from > longest) }
}

// Begins with a step in which the fastest variable, at `speed` tolerances per unit of time, barely
// moves.
pub fn Control.new(problem: Problem, speed: F64) -> Control {
  Control { step: min(first_step_share * (problem.to - problem.from), 0.5 / speed) }
}

// Where the next step ends. The last one lands exactly on `until`.
pub fn Control.next_time(self, now: F64, until: F64, problem: Problem) -> F64 {
  claim now < result <= until
  claim is_short_enough(now, result, problem)

  longest = problem.max_step else F64.infinity()
  step = max(min(@step, longest), @shortest(now))
  end = if now < @goal < until { @goal } else { until }
  left = end - now

  // Near the end, two even steps are better than a full one and a sliver.
  var time = if left <= step { end } else { now + min(step, left / 2.0) }

  // That sum may have been rounded up, which at a late time can be much of a step.
  while time - now > longest { time = time.nextafter(now) }
  if not (now < time <= until) { panic("even the shortest step moves the time forward") }
  time
}

// A run starts again from order 1 after an event, so the step that reaches one can't be above order
// 2. This is the latest that a step may end, to leave a moment for each order on the way down.
pub fn latest_end(event_time: F64, order: Int) -> F64 {
  claim not (result > event_time) and result.is_nan() == event_time.is_nan()

  var time = event_time
  for _ in 2..order {
    time = min(time.nextafter(-F64.infinity()), time - F64.smallest_normal())
  }

  time
}

// The end of one of those moments.
pub fn moment_after(now: F64) -> F64 {
  max(now.nextafter(F64.infinity()), now + F64.smallest_normal())
}

// Whether the next step is already as short as it can be while moving the time forward.
pub fn Control.is_at_shortest(self, now: F64) -> Bool { @step <= @shortest(now) }

// In a blur, a step that's several times as long as the last magnifies that one's rounding. So
// there, a moment may have to be followed by another.
fn Control.shortest(self, now: F64) -> F64 {
  if @blurred_attempts > 0 { moment_after(now) - now } else { shortest_step(now) }
}

// Whether the step that's being taken completes a steady run, after which steps may grow or change
// their order. The formulas are only stable with such a run between changes.
pub fn Control.is_change_due(self) -> Bool {
  @steady_steps >= if @crawl.needs_patience() { patient_steps } else { @order }
}

pub fn Control.after_accepted(edit self, step: F64, errors: Errors) {
  claim is_offered(@order, old @order, errors)

  if @press_through_blur(if @order == 1 { step * blurred_growth } else { step }, errors) { return }

  (is_due, is_patient) = (@is_change_due(), @crawl.needs_patience())
  @crawl.count(step, @order, is_setback: errors.own > worrying_error)
  if is_due {
    (order, factor) = if is_patient {
      patient_order(@order, errors)
    } else {
      best_order(@order, errors)
    }

    least_growth = if is_patient { patient_growth } else { worthwhile_growth }
    if order != @order or factor >= least_growth {
      (@order, @step, @steady_steps) = (order, step * factor, 0)
      return
    }
  }

  @steady_steps += 1
  if errors.own > worrying_error and not is_patient {
    @step = step * step_factor(errors.own, @order)
  }
}

pub fn Control.after_large_error(edit self, step: F64, errors: Errors) {
  claim is_offered(@order, old @order, errors)

  if @press_through_blur(step * blurred_shrink, errors) { return }

  // A jolt makes the order below look better than it is.
  trusted = if @crawl.needs_patience() { Errors { own: errors.own } } else { errors }
  (order, factor) = best_order(@order, trusted)
  @crawl.count(0.0, @order, is_setback: not errors.is_overshoot)
  (@order, @step, @steady_steps) = (order, step * min(factor, shrink_after_large_error), 0)
}

// If a step's error is only blur, it's no guide, and a high order just magnifies it. So this has
// the next step be of this size, and of a lower order. It returns whether it did.
fn Control.press_through_blur(edit self, step: F64, errors: Errors) -> Bool {
  claim is_offered(@order, old @order, errors) and (result or @order == old @order)

  @blurred_attempts = if errors.blur is :clear { 0 } else { @blurred_attempts + 1 }
  is_only_blur = errors.blur is :straight and errors.own.is_finite() and not errors.is_overshoot
  if not is_only_blur or @blurred_attempts > max_blurred_attempts { return false }
  if errors.lower is not none { @wind_down() }
  (@step, @steady_steps) = (step, 0)
  true
}

pub fn Control.after_failed_solve(edit self, step: F64) {
  @step = step * shrink_after_failed_solve
  @steady_steps = 0
}

pub fn Control.aim_at(edit self, now: F64, goal: F64) {
  (@goal, @step, @steady_steps) = (goal, min(@step, goal - now), 0)
}

// Brings the order down by one, on the way to an event.
pub fn Control.wind_down(edit self) { @order = max(@order - 1, 1) }

pub fn Control.shorten_to(edit self, longest: F64) { @step = min(@step, longest) }

// The order that allows the longest step, and what to multiply the step by for it.
fn best_order(order: Order, errors: Errors) -> (Order, F64) {
  claim is_offered(result.0, order, errors)

  // Above order 2, a fast oscillation that should have died away can be kept alive by the formula
  // itself, and would then limit every step. A lower order damps it, even if it looks no better
  // now.
  if order > 2 and errors.lower is some(error) and errors.own > stability_ratio * error {
    return (order - 1, step_factor(error, order - 1))
  }

  var best = order, best_merit = merit(errors.own, order)
  if order > 1 and errors.lower is some(error) {
    lower = merit(error * change_penalty, order - 1)
    if lower > best_merit { (best, best_merit) = (order - 1, lower) }
  }

  if order < highest_order and errors.higher is some(error) {
    higher = merit(error * change_penalty, order + 1)
    if higher > best_merit { (best, best_merit) = (order + 1, higher) }
  }

  (best, best_merit.0)
}

// The same, for patient steps. The higher the order, the smaller its jolts, so they lean that way.
fn patient_order(order: Order, errors: Errors) -> (Order, F64) {
  claim is_offered(result.0, order, errors)

  factor = step_factor(errors.own, order)
  if order == 1 and errors.higher is not none { return (2, min(factor, 1.0)) }

  // A lower order damps ringing, and once it's down to 2, so does a longer step.
  is_rough = errors.lower is some(error) and errors.own > rough_ratio * error
  if is_rough and order > 2 and factor < patient_growth { return (order - 1, factor) }
  if is_rough { return (order, max(factor, leap)) }

  if order < highest_order and errors.higher is some(error) {
    higher = step_factor(error, order + 1)
    if higher > factor or error < stability_ratio * errors.own { return (order + 1, higher) }
  }

  (order, factor)
}

// An order is better for a longer step, and then for a smaller error. Steps that `max_step` holds
// back could grow all that they're allowed at any order, and their errors still add up.
fn merit(error: F64, order: Int) -> (F64, F64) { (step_factor(error, order), -error) }

// What to multiply a step by, to bring its error to the target.
fn step_factor(error: F64, order: Int) -> F64 {
  (target_error / error).pow(1.0 / F64(order + 1)).clamp(max_shrink, max_growth)
}
