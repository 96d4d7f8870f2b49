// Chooses the size and the order of each step. After an attempt, one of three ways is asked for the
// next, and each has its own file in control/:
// - blurred, while the errors only come from the rounding of time
// - patient, while the steps would otherwise crawl
// - ordinary, the rest of the time

import ./bdf { Point }
import ./blur { Blur }
import ./control/blurred { Streak }
import ./control/choice { Choice, Errors, is_offered }
import ./control/crawl { Crawl }
import ./control/ordinary
import ./control/patient
import ./problem { Order, Problem, shortest_step }

const shrink_after_failed_solve = 0.25

// The first step covers no more than this much of the span. The rates at the start say nothing of
// an input that builds up from there, so the steps have to climb through every time scale.
const first_step_share = F64.epsilon()

pub type Control {
  pub readonly order: Order = 1,
  step: F64,
  // The steps that were accepted since the last growth, change of order or rejection.
  steady_steps: Int = 0,
  // A time that the steps are to land on, unless it's past.
  goal: F64 = -F64.infinity(),
  crawl: Crawl = Crawl(),
  streak: Streak = Streak(),
}

pub spec fn is_short_enough(from: F64, to: F64, problem: Problem) -> Bool {
  if problem.max_step is some(longest) { not (to - from > longest) }
}

// Begins with a step in which the fastest variable, at `speed` tolerances per unit of time, barely
// moves.
pub fn Control.new(problem: Problem, speed: F64) -> Control {
  Control { step: min(first_step_share * (problem.to - problem.from), 0.5 / speed) }
}

// Where the next step ends. The last one lands exactly on `until`.
pub fn Control.next_time(self, now: F64, until: F64, problem: Problem) -> F64 {
  claim now < result <= until
  claim is_short_enough(now, result, problem)

  longest = problem.max_step else F64.infinity()
  step = max(min(@step, longest), @shortest(now))
  end = if now < @goal < until { @goal } else { until }
  left = end - now

  // Near the end, two even steps are better than a full one and a sliver.
  var time = if left <= step { end } else { now + min(step, left / 2.0) }

  // That sum may have been rounded up, which at a late time can be much of a step.
  while time - now > longest { time = time.nextafter(now) }
  if not (now < time <= until) { panic("even the shortest step moves the time forward") }
  time
}

// A run starts again from order 1 after an event, so the step that reaches one can't be above order
// 2. This is the latest that a step may end, to leave a moment for each order on the way down.
pub fn latest_end(event_time: F64, order: Int) -> F64 {
  claim not (result > event_time) and result.is_nan() == event_time.is_nan()

  var time = event_time
  for _ in 2..order {
    time = min(time.nextafter(-F64.infinity()), time - F64.smallest_normal())
  }

  time
}

// The end of one of those moments.
pub fn moment_after(now: F64) -> F64 {
  max(now.nextafter(F64.infinity()), now + F64.smallest_normal())
}

// Whether the next step is already as short as it can be while moving the time forward.
pub fn Control.is_at_shortest(self, now: F64) -> Bool { @step <= @shortest(now) }

// In a blur, a step that's several times as long as the last magnifies that one's rounding. So
// there, a moment may have to be followed by another.
fn Control.shortest(self, now: F64) -> F64 {
  if @streak.is_under_way() { moment_after(now) - now } else { shortest_step(now) }
}

// Whether the choice after the step that's being taken could use the errors at other orders.
pub fn Control.may_change_order(self, blur: Blur) -> Bool {
  if blur is :straight { return true }
  if @crawl.needs_patience() { return patient.is_change_due(@steady_steps) }
  ordinary.is_change_due(@order, @steady_steps)
}

pub fn Control.after_accepted(edit self, step: F64, errors: Errors, blur: Blur) {
  claim is_offered(@order, old @order, errors)

  @streak.count(blur)
  if @streak.explains(errors) { return @follow(blurred.after_accepted(@order, errors), step) }

  chosen = if @crawl.needs_patience() {
    patient.after_accepted(@order, @steady_steps, errors)
  } else {
    ordinary.after_accepted(@order, @steady_steps, errors)
  }

  @crawl.count(step, @order, is_setback: errors.are_worrying())
  @follow(chosen, step)
}

pub fn Control.after_large_error(edit self, step: F64, errors: Errors, blur: Blur) {
  claim is_offered(@order, old @order, errors)

  @streak.count(blur)
  if @streak.explains(errors) {
    return @follow(blurred.after_large_error(@order, errors), step)
  }

  @retry(step, errors, is_setback: true)
}

// The step went too far beyond a bound, which its errors take in. Neither a blur nor a jolt
// explains that.
pub fn Control.after_overshoot(edit self, step: F64, errors: Errors, blur: Blur) {
  claim is_offered(@order, old @order, errors)

  @streak.count(blur)
  @retry(step, errors, is_setback: false)
}

fn Control.retry(edit self, step: F64, errors: Errors, is_setback: Bool) {
  claim is_offered(@order, old @order, errors)

  chosen = if @crawl.needs_patience() {
    patient.after_large_error(@order, errors)
  } else {
    ordinary.after_large_error(@order, errors)
  }

  @crawl.count(0.0, @order, is_setback)
  @follow(chosen, step)
}

fn Control.follow(edit self, chosen: Choice, step: F64) {
  match chosen {
    :keep => @steady_steps += 1
    :trim(factor) => (@step, @steady_steps) = (step * factor, @steady_steps + 1)
    :change(order, factor) => (@order, @step, @steady_steps) = (order, step * factor, 0)
  }
}

pub fn Control.after_failed_solve(edit self, step: F64) {
  @step = step * shrink_after_failed_solve
  @steady_steps = 0
}

// Has the steps from the latest point land just short of a level, with time for the order to come
// down. It returns false if there's no time for a step before then.
pub fn Control.aim_for(edit self, level_time: F64, latest: Point, blur: Blur) -> Bool {
  claim @order == old @order

  now = latest.time
  var goal = latest_end(level_time, max(@order, latest.order))
  if blurred.stop_before_level(now, level_time, @order, blur) is some(sooner)
      and now < sooner < goal {
    goal = sooner
  }

  if not (goal > now) { return false }
  (@goal, @step, @steady_steps) = (goal, min(@step, goal - now), 0)
  true
}

// Brings the order down by one, on the way to an event.
pub fn Control.wind_down(edit self) { @order = max(@order - 1, 1) }

pub fn Control.shorten_to(edit self, longest: F64) { @step = min(@step, longest) }
