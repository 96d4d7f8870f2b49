// The inner solve: Newton's method for one step's equation. It keeps its slope matrix from step to
// step, and only estimates a new one when the old one no longer leads to an answer.

import ./bdf { Equation }
import ./lu { Matrix }
import ./problem { Variables }
import ./slopes

// A solve that needs more than this is better served by new slopes or a shorter step.
const max_iterations = 4

// Both are in tolerances. A solve has converged when the corrections still to come add up to less
// than the first. Corrections below the second are mostly rounding, and needn't keep shrinking.
const allowed_remainder = 0.05
const negligible_correction = 0.005

// Factors are reused while the step's gamma is within this ratio of the one that they were made
// for.
const max_gamma_drift = 1.3

pub type Outcome = converged(List<F64>) | failed

// The factors of the equation's own slopes, `1 - gamma * slopes`.
type Factored { gamma: F64, factors: lu.Factors }

pub type Newton {
  slopes: Matrix? = none,
  factored: Factored? = none,
  pub readonly slope_matrices: Int = 0,
  pub readonly factorizations: Int = 0,
}

pub fn Newton.new() -> Newton { Newton {} }

pub fn Newton.solve<E>(
  edit self,
  equation: Equation,
  guess: [F64],
  variables: Variables,
  rates: fn(F64, [F64]) -> List<F64> fails E,
) -> Outcome fails E {
  if not guess.all(value => value.is_finite()) { return :failed }
  at_guess = rates(equation.time, guess)
  if not at_guess.all(rate => rate.is_finite()) { return :failed }

  with_old_slopes = @iterate(equation, guess, at_guess, variables, rates)
  if with_old_slopes is :converged(_) { return with_old_slopes }

  nudges = slopes.nudges(guess, variables.absolute)
  @slopes = slopes.estimate(guess, at_guess, nudges, values => rates(equation.time, values))
  @factored = none
  @slope_matrices += 1
  @iterate(equation, guess, at_guess, variables, rates)
}

fn Newton.iterate<E>(
  edit self,
  equation: Equation,
  guess: [F64],
  at_guess: [F64],
  variables: Variables,
  rates: fn(F64, [F64]) -> List<F64> fails E,
) -> Outcome fails E {
  @factor_for(equation.gamma)
  factored = @factored else return :failed

  // One correction is never enough: only a second shows whether the slopes can be trusted.
  var values = factored.corrected(guess, residuals(equation, guess, at_guess), equation.gamma)
  var size_before = variables.distance(guess, values)
  for _ in 1..max_iterations {
    if not size_before.is_finite() { return :failed }
    left = residuals(equation, values, rates(equation.time, values))
    next = factored.corrected(values, left, equation.gamma)
    size = variables.distance(values, next)
    if has_converged(size, size_before) { return :converged(next) }
    if size >= size_before { return :failed }
    (values, size_before) = (next, size)
  }

  :failed
}

// Judges the last two corrections, whose sizes are in tolerances.
fn has_converged(size: F64, size_before: F64) -> Bool {
  ratio = size / size_before
  size <= negligible_correction
    or (size <= 1.0 and size * ratio <= allowed_remainder * (1.0 - ratio))
}

// How far each variable's equation is from being met.
fn residuals(equation: Equation, values: [F64], rates: [F64]) -> List<F64> {
  List.filled_by(values.size, i => equation.base[i] - values[i] + equation.gamma * rates[i])
}

fn Newton.factor_for(edit self, gamma: F64) {
  if @factored is some(kept) and max(gamma / kept.gamma, kept.gamma / gamma) <= max_gamma_drift {
    return
  }

  var matrix = copy (@slopes else return)
  for i, edit row in matrix {
    for edit entry in row { entry *= -gamma }
    row[i] += 1.0
  }

  @factorizations += 1
  @factored = match lu.factor(matrix) {
    some(factors) => Factored { gamma, factors }
    none => none
  }
}

fn Factored.corrected(self, values: [F64], residuals: [F64], gamma: F64) -> List<F64> {
  // With factors for another gamma, a fast variable's correction is off by the ratio of the two,
  // and a slow one's isn't. This splits the difference.
  damping = 2.0 / (1.0 + gamma / @gamma)
  var next = @factors.solve(residuals.map(residual => damping * residual))
  for i, value in values { next[i] += value }
  next
}
