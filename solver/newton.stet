// The inner solve: Newton's method for one step's equation. It keeps its slope matrix from step to
// step, and only estimates a new one when the old one no longer leads to an answer.

import ./bdf { Equation }
import ./lu { Matrix }
import ./problem { Variables }
import ./residuals { Residuals, Round }
import ./slopes

// A solve that needs more than this is better served by new slopes or a shorter step.
const max_iterations = 4

// Both are in tolerances. A solve has converged when the corrections still to come add up to less
// than the first. Corrections below the second are mostly rounding, and needn't keep shrinking.
const allowed_remainder = 0.05
const negligible_correction = 0.005

// Factors are reused while the step's gamma is within this ratio of the one that they were made
// for.
const max_gamma_drift = 1.3

pub type Outcome = converged(List<F64>) | failed

// The factors of the residuals' slopes, for one gamma.
type Factored { gamma: F64, factors: lu.Factors }

pub type Newton {
  slopes: Matrix? = none,
  factored: Factored? = none,
  // Set when new slopes fail. They may have been taken across a kink, such as a valve that opens.
  nudges_other_side: Bool = false,
  pub readonly slope_matrices: Int = 0,
  pub readonly factorizations: Int = 0,
}

pub fn Newton.new() -> Newton { Newton {} }

pub fn Newton.solve<E>(
  edit self,
  equation: Equation,
  guess: [F64],
  variables: Variables,
  rates: fn(F64, [F64]) -> List<F64> fails E,
) -> Outcome fails E {
  if not guess.all(value => value.is_finite()) { return :failed }
  at_guess = rates(equation.time, guess)
  if not at_guess.all(rate => rate.is_finite()) { return :failed }

  residuals = Residuals { equation, variables }
  left = residuals.at(guess, at_guess)
  with_old_slopes = @iterate(residuals, guess, left, rates)
  if with_old_slopes is :converged(_) { return with_old_slopes }

  side = if @nudges_other_side { -1.0 } else { 1.0 }
  nudges = slopes.nudges(guess, variables.absolute).map(nudge => side * nudge)
  @slopes = slopes.estimate(guess, at_guess, nudges, values => rates(equation.time, values))
  @factored = none
  @slope_matrices += 1

  outcome = @iterate(residuals, guess, left, rates)
  if outcome is :failed { (@slopes, @factored) = (none, none) }
  @nudges_other_side = outcome is :failed and not @nudges_other_side
  outcome
}

fn Newton.iterate<E>(
  edit self,
  residuals: Residuals,
  guess: [F64],
  left_at_guess: [F64],
  rates: fn(F64, [F64]) -> List<F64> fails E,
) -> Outcome fails E {
  @factor_for(residuals)
  matrix = @slopes else return :failed
  factored = @factored else return :failed

  // One correction is never enough: only a second shows how fast they're shrinking.
  var values = factored.round(residuals, guess, left_at_guess).moved(1.0)
  var size_before = residuals.variables.distance(guess, values)
  if not size_before.is_finite() { return :failed }
  for _ in 1..max_iterations {
    left = residuals.at(values, rates(residuals.equation.time, values))
    round = factored.round(residuals, values, left)
    next = round.moved(1.0)
    size = residuals.variables.distance(values, next)
    if has_converged(size, size_before) {
      return if residuals.confirm(round, matrix, rates) { :converged(next) } else { :failed }
    }

    if size >= size_before { return :failed }
    (values, size_before) = (next, size)
  }

  :failed
}

// Judges the last two corrections, whose sizes are in tolerances.
fn has_converged(size: F64, size_before: F64) -> Bool {
  ratio = size / size_before
  size <= negligible_correction
    or (size <= 1.0 and size * ratio <= allowed_remainder * (1.0 - ratio))
}

fn Newton.factor_for(edit self, residuals: Residuals) {
  gamma = residuals.equation.gamma
  if @factored is some(kept) and max(gamma / kept.gamma, kept.gamma / gamma) <= max_gamma_drift {
    return
  }

  rows = @slopes else return
  matrix =
    List.filled_by(rows.size, i => List.filled_by(rows.size, j => residuals.slope(rows, i, j)))
  @factorizations += 1
  @factored = match lu.factor(matrix) {
    some(factors) => Factored { gamma, factors }
    none => none
  }
}

fn Factored.round(
  self,
  residuals: Residuals,
  take values: List<F64>,
  take left: List<F64>,
) -> Round {
  // With factors for another gamma, a fast variable's correction is off by the ratio of the two,
  // and a slow one's isn't. This splits the difference.
  damping = 2.0 / (1.0 + residuals.equation.gamma / @gamma)
  change = @factors.solve(left.map(residual => damping * residual))
  Round { values, left, change }
}
