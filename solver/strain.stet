// Keeps count of how much the bounds have held back. A step may be brought back from just beyond a
// bound, but many short ones could hide any drift that way. So the drift is added up, and it's
// carried from step to step as the equations would carry any small change. It then only grows if
// they go on leading outward.
//
// Three files share that job, and the stepper only deals with this one:
// - A Strain has what's been held back, and judges whether a step may add to it.
// - Its Doubt (doubt.stet) has the run's own errors, which may excuse what a step would add.
// - A Response (response.stet) carries both of those through a step, so that they fade truly.
//
// `Strain.judge` first carries them to the end of the step. Then for each variable that overshot a
// bound, it finds the thrust, which is the part that the rates caused. That's excused or held, and
// the step goes too far if too much is then held.

import ./bdf { Point }
import ./bernstein
import ./doubt { Doubt, Thrust }
import ./problem { Variables }
import ./region { Breach, Region }
import ./response { Response, lasting, negligible }
import ./settling { Settling }

// Both are in tolerances. A step may be this far beyond a bound, and the rest of the tolerance is
// for what its inner solve left undone. Once a variable is nearly that far, no shorter step will
// help.
const allowed_overshoot = 0.9
const spent_overshoot = 0.85

// Steps that are excused aim for this, since their errors don't hold them back.
const excused_overshoot = 0.7

// A step whose inner solve has converged.
pub data Step {
  solved: [F64],
  // The points of its polynomial. The last has the values of its fit within the bounds.
  points: [Point],
  offsets: [F64],
  gamma: F64,
  settling: Settling,
  // The estimate for each variable.
  errors: [F64],
  // From its end to the next set time or the run's end, and to the run's end in any case.
  time_left: F64,
  run_left: F64,
}

fn Step.end(self) -> read Point { @points[@points.size - 1] }

fn Step.length(self) -> F64 { @end().time - @points[@points.size - 2].time }

// How far beyond its bound a step would take a variable.
pub data Overshoot { breach: Breach, tolerances: F64 }

pub type Verdict = bearable(Strain) | too_far(Overshoot)

pub type Strain {
  // What would be added to the latest values if there were no bounds, apart from what was excused.
  held: List<F64>,
  doubt: Doubt,
  // A longer step than this would probably go too far.
  pub readonly longest_step: F64 = F64.infinity(),
}

pub fn Strain.new(size: Size) -> Strain {
  Strain { held: List.filled(size, 0.0), doubt: Doubt(size) }
}

// Nothing that was solved to be outside has been moved by more than 0.9 of its tolerance.
pub spec fn is_near_enough(
  values: [F64],
  solved: [F64],
  region: Region,
  variables: Variables,
) -> Bool {
  every i, value in values { is_near(value, i, solved, region, variables) }
}

spec fn is_near(value: F64, i: Int, solved: [F64], region: Region, variables: Variables) -> Bool {
  solved.get(i) is some(wanted)
    and (wanted == value
      or not region.excludes(i, wanted)
      or (wanted - value).abs() / variables.tolerance(i, value) <= 0.9)
}

// Whether a step may be accepted as far as the bounds go, and the strain afterward if so.
pub fn Strain.judge<E>(
  self,
  step: Step,
  region: Region,
  variables: Variables,
  rates: fn([F64]) -> List<F64> fails E,
) -> Verdict fails E {
  claim if succeeds and result is :bearable(_) {
    is_near_enough(step.points[step.points.size - 1].values, step.solved, region, variables)
  }

  values = step.end().values
  var in_step = Response { values, settling: step.settling, variables }
  var next = Strain {
    held: @still_held(edit in_step, region, rates),
    doubt: @doubt.after(step.length(), step.errors, edit in_step, region, rates),
  }

  next.note_lingering(step, region, variables)
  if step.solved != values {
    results = in_step.results(rates)
    drifts = drifts_at_bounds(step.solved, results, edit in_step, rates)
    for i, bound in values {
      invariant every j in 0..i { is_near(values[j], j, step.solved, region, variables) }

      if not region.excludes(i, step.solved[i]) { continue }
      next.hold_back(i, step, results[i], drifts[i], variables)

      // A variable can't rest where the rates have no value, and what's held may have overflowed.
      tolerance = variables.tolerance(i, bound)
      (cut, held) = ((step.solved[i] - bound).abs() / tolerance, next.held[i].abs() / tolerance)
      if not (cut <= allowed_overshoot and held <= allowed_overshoot and drifts[i].is_finite()) {
        tolerances = if drifts[i].is_finite() { cut.max_ignoring_nan(held) } else { F64.infinity() }
        return :too_far(Overshoot { breach: Breach { variable: i, bound }, tolerances })
      }
    }
  }

  for i, offset in step.offsets { next.held[i] += offset }
  if dip(step.points, region, variables) is some(found) { return :too_far(found) }
  :bearable(next)
}

// Cuts down the doubt of each variable that has come to rest by a bound.
fn Strain.note_lingering(edit self, step: Step, region: Region, variables: Variables) {
  before = step.points[step.points.size - 2].values
  for i, value in step.end().values {
    room = max(region.room(i, before[i]), region.room(i, value))

    // The step may be too short for its move to show.
    pace = ((step.solved[i] - before[i]).abs() + F64.epsilon() * value.abs()) / step.length()
    @doubt.linger(i, room, pace, step.length() + step.run_left, variables.tolerance(i, value))
  }
}

// Counts what the step took variable i beyond its bound by. `rate` is its rate at the bound, and
// `drift` is what that comes to once fast and algebraic variables have settled.
fn Strain.hold_back(edit self, i: Int, step: Step, rate: F64, drift: F64, variables: Variables) {
  (bound, length) = (step.end().values[i], step.length())
  (outward, cut) = ((step.solved[i] - bound).sign(), (step.solved[i] - bound).abs())
  tolerance = variables.tolerance(i, bound)
  var amount = cut, is_excused = false
  if not variables.is_algebraic[i] {
    // What the drift wouldn't have taken beyond the bound is only the step's error. The rest is
    // scaled up, since a formula's later steps spread a change that's made to one point.
    amount = (outward * drift * length).clamp(0.0, cut * length / step.gamma)
    pace = outward * rate
    if pace > 0.0 {
      @doubt.note_pace(i, pace)
      thrust = Thrust { amount, pace, tolerance, step: length, time_left: step.time_left }
      is_excused = @doubt.excuse(i, thrust)
    }
  }

  if is_excused {
    @longest_step = min(@longest_step, length * excused_overshoot * tolerance / cut)
  }

  @held[i] = outward * (max(outward * @held[i], 0.0) + if is_excused { 0.0 } else { amount })
}

// What the rates come to once fast and algebraic variables have settled, in a step that was solved
// to be outside the bounds.
fn drifts_at_bounds<E>(
  solved: [F64],
  results: [F64],
  edit in_step: Response,
  rates: fn([F64]) -> List<F64> fails E,
) -> List<F64> fails E {
  Response { values, settling, variables, .. } = in_step
  var watched = List<Int>()
  for i, value in values {
    if (solved[i] - value).abs() > negligible * variables.tolerance(i, value) { watched.push(i) }
  }

  moves = in_step.carry(results.map(rate => settling.gamma * rate), watched, rates)
  moves.map(moved => moved / settling.gamma)
}

// What was held back comes to this after a step. It's forgotten once every variable has moved
// clear.
fn Strain.still_held<E>(
  self,
  edit in_step: Response,
  region: Region,
  rates: fn([F64]) -> List<F64> fails E,
) -> List<F64> fails E {
  Response { values, variables, .. } = in_step
  var is_near_a_bound = false, watched = List<Int>()
  for i, amount in @held {
    tolerance = variables.tolerance(i, values[i])
    if not region.excludes(i, values[i] + amount.sign() * tolerance) { continue }
    is_near_a_bound = true
    if amount.abs() > negligible * tolerance { watched.push(i) }
  }

  if not is_near_a_bound { return List.filled(values.size, 0.0) }
  in_step.carry(lasting(@held, variables), watched, rates)
}

// An event's rule has changed the values from `before` to `after`.
pub fn Strain.follow_change(edit self, before: [F64], after: [F64]) {
  @doubt.follow_change(before, after)
}

// Whether a variable is at this bound, and has been held back all that it may be.
pub fn Strain.is_spent(self, breach: Breach, values: [F64], variables: Variables) -> Bool {
  Breach { variable: i, bound } = breach
  values[i] == bound and @held[i].abs() >= spent_overshoot * variables.tolerance(i, bound)
}

// A step may also pass beyond a bound and come back, with both of its ends inside.
fn dip(points: [Point], region: Region, variables: Variables) -> Overshoot? {
  hull = bdf.hull(points)
  for i in 0..region.lower.size {
    for (bound, outward) in [(region.lower[i], -1.0), (region.upper[i], 1.0)] {
      if not hull.any(values => outward * (values[i] - bound) > 0.0) { continue }
      beyond = hull.map(values => outward * (values[i] - bound) / variables.tolerance(i, bound))
      if peak(beyond) is some(tolerances) {
        return Overshoot { breach: Breach { variable: i, bound }, tolerances }
      }
    }
  }

  none
}

// Searches the polynomial with these Bernstein coefficients, half by half, for a value that's over
// what's allowed. It finds one if there's any over 1.
fn peak(coefficients: [F64]) -> F64? {
  if not coefficients.any(coefficient => coefficient > 1.0) { return none }
  if not coefficients.all(coefficient => coefficient.is_finite()) { return F64.infinity() }

  (earlier, later) = bernstein.halves(coefficients)
  if later[0] > allowed_overshoot { return later[0] }

  // allow(may-not-terminate): the coefficients close in on the values, so a half is soon ruled out.
  peak(earlier) else peak(later)
}
