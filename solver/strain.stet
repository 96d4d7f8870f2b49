// Keeps count of how much the bounds have held back. A step may be brought back from just beyond a
// bound, but many short ones could hide any drift that way. So the drift is added up, and it's
// carried from step to step as the equations would carry any small change. It then only grows if
// they go on leading outward.

import ./bdf { Point }
import ./problem { Variables }
import ./region { Breach, Region }

// Both are in tolerances. A step may be this far beyond a bound, and the rest of the tolerance is
// for what its inner solve left undone. Once a variable is nearly that far, no shorter step will
// help.
const allowed_overshoot = 0.9
const spent_overshoot = 0.85

// A step whose solve has converged. `values` are the nearest to `solved` that are within the
// bounds.
pub data Step { solved: [F64], values: [F64], length: F64, gamma: F64 }

// How far beyond its bound a step would leave a variable.
pub data Overshoot { breach: Breach, tolerances: F64 }

// `held` is what would be added to the latest values if there were no bounds.
pub type Strain { held: List<F64> }

pub fn Strain.new(size: Size) -> Strain { Strain { held: List.filled(size, 0.0) } }

// The strain if this step is accepted. `settled` is as for `Newton.settled_rates`.
pub fn Strain.after<E>(
  self,
  step: Step,
  region: Region,
  variables: Variables,
  rates: fn([F64]) -> List<F64> fails E,
  settled: fn([F64]) -> List<F64>,
) -> Strain fails E {
  Step { solved, values, .. } = step
  var held = List.filled(values.size, 0.0)
  if @is_near_a_bound(values, region, variables) {
    held = settled(List.filled_by(values.size, i => if variables.is_algebraic[i] {
      0.0
    } else {
      @held[i]
    }))
  }

  if solved == values { return Strain { held } }

  // What the rates at the bound wouldn't have taken beyond it is only the step's error.
  drift = settled(rates(values))
  for i, value in values {
    cut = solved[i] - value
    if cut == 0.0 { continue }
    outward = cut.sign()
    push = if variables.is_algebraic[i] and drift[i].is_finite() {
      cut.abs()
    } else {
      // A formula's later steps spread a change to one point, until it's this many times as large.
      (outward * drift[i] * step.length).clamp(0.0, cut.abs() * step.length / step.gamma)
    }

    held[i] = outward * (max(outward * held[i], 0.0) + push)
  }

  Strain { held }
}

// What was held back is forgotten once every variable has moved clear.
fn Strain.is_near_a_bound(self, values: [F64], region: Region, variables: Variables) -> Bool {
  for i, amount in @held {
    further = values[i] + amount.sign() * variables.tolerance(i, values[i])
    if further < region.lower[i] or further > region.upper[i] { return true }
  }

  false
}

// A variable that the step which led to this strain takes too far beyond a bound, if there is one.
pub fn Strain.overshoot(self, step: Step, variables: Variables) -> Overshoot? {
  for i, bound in step.values {
    if step.solved[i] == bound { continue }
    beyond = max((step.solved[i] - bound).abs(), @held[i].abs())
    tolerances = if beyond.is_nan() {
      F64.infinity()
    } else {
      beyond / variables.tolerance(i, bound)
    }

    if tolerances > allowed_overshoot {
      return Overshoot { breach: Breach { variable: i, bound }, tolerances }
    }
  }

  none
}

// Whether a variable is at this bound, and has been held back all that it may be.
pub fn Strain.is_spent(self, breach: Breach, values: [F64], variables: Variables) -> Bool {
  Breach { variable: i, bound } = breach
  values[i] == bound and @held[i].abs() >= spent_overshoot * variables.tolerance(i, bound)
}

// A step may also pass beyond a bound and come back, with both of its ends inside. `points` are
// those of its polynomial, and end with its own.
pub fn dip(points: [Point], region: Region, variables: Variables) -> Overshoot? {
  hull = bdf.hull(points)
  for i in 0..region.lower.size {
    for (bound, outward) in [(region.lower[i], -1.0), (region.upper[i], 1.0)] {
      if not hull.any(values => outward * (values[i] - bound) > 0.0) { continue }
      beyond = hull.map(values => outward * (values[i] - bound) / variables.tolerance(i, bound))
      if peak(beyond) is some(tolerances) {
        return Overshoot { breach: Breach { variable: i, bound }, tolerances }
      }
    }
  }

  none
}

// Searches the polynomial with these Bernstein coefficients, half by half, for a value that's over
// what's allowed. It finds one if there's any over 1.
fn peak(coefficients: [F64]) -> F64? {
  if not coefficients.any(coefficient => coefficient > 1.0) { return none }
  if not coefficients.all(coefficient => coefficient.is_finite()) { return F64.infinity() }

  // This is de Casteljau's scheme, which leaves `later` as the second half.
  var earlier: List<F64> = [coefficients[0]], later = copy coefficients
  for left in reverse 1..later.size {
    for k in 0..left { later[k] = later[k] / 2.0 + later[k + 1] / 2.0 }
    earlier.push(later[0])
  }

  if later[0] > allowed_overshoot { return later[0] }
  peak(earlier) else peak(later)
}
