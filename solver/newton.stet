// The inner solve: Newton's method for one step's equation. It keeps its slope matrix from step to
// step, and only gets a new one when the old one no longer leads to an answer.

import ./absence
import ./bdf { Equation }
import ./lu { Matrix }
import ./probe
import ./problem { Variables }
import ./residuals { Residuals, Round }
import ./settling { Settling }
import ./slopes

// A solve that needs more than this is better served by new slopes or a shorter step.
const max_iterations = 4

// Both are in tolerances. A solve has converged when the corrections still to come add up to less
// than the first. Corrections below the second are mostly rounding, and needn't keep shrinking.
const allowed_remainder = 0.05
const negligible_correction = 0.005

// Factors are reused while the step's gamma is within this ratio of the one that they were made
// for.
const max_gamma_drift = 1.3

// Slopes that are far too steep freeze a slow process. In short steps that leaves too little undone
// for any one solve to fail, but it adds up. So the slopes are also probed once in this many
// solves.
const solves_per_review = 32

type Nudging = outward | inward | fine

// Each new slope matrix in one solve is estimated where the last one led, with these nudges. A
// shorter step doesn't help at a kink, such as a valve that opens, but slopes from its far side do,
// or ones whose nudges don't cross it.
const nudgings: List<Nudging> = [:outward, :inward, :fine, :outward]

pub type Outcome = converged(List<F64>) | failed

// The factors of the residuals' slopes, for one gamma.
type Factored { gamma: F64, factors: lu.Factors }

// Some values, and the rate function's results there, which are finite.
data Trial { values: List<F64>, results: List<F64> }

pub type Newton {
  pub readonly slopes: Matrix? = none,
  factored: Factored? = none,
  allows_rough_slopes: Bool,
  solves_since_review: Int = 0,
  pub readonly slope_matrices: Int = 0,
  pub readonly factorizations: Int = 0,
}

pub fn Newton.new(allows_rough_slopes: Bool = true) -> Newton { Newton { allows_rough_slopes } }

// `given_slopes` returns the caller's own slopes, if there are any.
pub fn Newton.solve<E>(
  edit self,
  equation: Equation,
  guess: [F64],
  variables: Variables,
  rates: fn(F64, [F64]) -> List<F64> fails E,
  given_slopes: fn(F64, [F64]) -> Matrix? fails E = slopes.none_given,
) -> Outcome fails E {
  // The answer is one small correction from values at which this very equation passed a check.
  spec own = Residuals { equation, variables }

  claim if succeeds and result is :converged(values) {
    passed_as_slight(values, own) or passed_by_probe(values, own)
  }

  claim if succeeds { @has_counted_work_since(old self) }

  var trial = try_at(equation.time, guess, rates) else return :failed
  residuals = Residuals { equation, variables }
  @review_slopes(residuals, trial, rates)

  // Old slopes may lead anywhere, so new ones start again from the guess.
  var disposable = copy trial
  with_old_slopes = @iterate(residuals, edit disposable, rates)
  if with_old_slopes is :converged(_) { return with_old_slopes }

  // The caller's slopes needn't be exact, so a solve doesn't fail until estimated ones have too.
  if slopes.usable(given_slopes(equation.time, trial.values)) is some(given) {
    @try_out_slopes(given, residuals, trial, rates)
    disposable = copy trial
    with_given_slopes = @iterate(residuals, edit disposable, rates)
    if with_given_slopes is :converged(_) { return with_given_slopes }
  }

  for nudging in nudgings {
    invariant @has_counted_work_since(old self)

    nudges = match nudging {
      :outward => slopes.nudges(trial.values, variables.absolute)
      :inward => slopes.nudges(trial.values, variables.absolute).map(nudge => -nudge)
      :fine => slopes.fine_nudges(trial.values, variables.absolute)
    }

    estimated =
      slopes.estimate(trial.values, trial.results, nudges, values => rates(equation.time, values))
    @renew_slopes(estimated)
    outcome = @iterate(residuals, edit trial, rates)
    if outcome is :converged(_) { return outcome }
  }

  (@slopes, @factored) = (none, none)
  :failed
}

fn Newton.renew_slopes(edit self, take matrix: Matrix?) {
  (@slopes, @factored) = (matrix, none)
  @slope_matrices += 1
}

// Takes the caller's slopes, and drops them again unless they're good enough at the trial.
fn Newton.try_out_slopes<E>(
  edit self,
  take given: Matrix,
  residuals: Residuals,
  trial: Trial,
  rates: fn(F64, [F64]) -> List<F64> fails E,
) fails E {
  claim if succeeds {
    @slope_matrices == old @slope_matrices + 1
      and @factorizations == old @factorizations + lu.factor.calls.size
  }

  are_allowed = @allows_rough_slopes
    or slopes.are_close(
      given,
      trial.values,
      trial.results,
      residuals.variables.absolute,
      values => { rates(residuals.equation.time, values) },
    )

  @renew_slopes(if are_allowed { given } else { none })

  // They may be the very ones that a review has just dropped.
  @probe_slopes(residuals, trial, rates)
}

// The counts have gone up by the calls that were really made.
pub spec fn Newton.has_counted_work_since(self, before: Newton) -> Bool {
  @slope_matrices == before.slope_matrices + matrices_so_far()
    and @factorizations == before.factorizations + lu.factor.calls.size
}

pub spec fn matrices_so_far() -> Int {
  Newton.try_out_slopes.calls.size + slopes.estimate.calls.size
}

spec fn passed_as_slight(values: [F64], own: Residuals) -> Bool {
  last Residuals.are_slight(checked, round) returned true
    and identical(checked, own)
    and leads_to(values, round, own)
}

spec fn passed_by_probe(values: [F64], own: Residuals) -> Bool {
  last Factored.confirm(factored, checked, trial, _) returned true
    and identical(checked, own)
    and was_tried(trial, own.equation.time)
    and leads_to(values, factored.round(own, trial), own)
    // The probe's pushes only mean something if they reach well past the correction.
    and own.variables.distance(trial.values, values) <= 0.02
}

// The round has the equation's true residuals, and its change is within the tolerances and ends at
// `values`. Only a variable at zero may skip it, and one with a rate only if its own equation was
// exactly met. That's what `absence.after_round` claims of the call that's named here.
spec fn leads_to(values: [F64], round: Round, own: Residuals) -> Bool {
  last absence.after_round(followed, judged_by, _, _) returned moved
    and identical(followed, round)
    and identical(judged_by, own)
    and identical(moved, values)
    and own.variables.distance(round.values, values) <= 1.0
    and any try_at(time, tried, _) returned some(trial) {
      identical(time, own.equation.time)
        and identical(tried, round.values)
        and identical(round.left, own.at(tried, trial.results))
    }
}

spec fn was_tried(trial: Trial, time: F64) -> Bool {
  any try_at(asked, _, _) returned some(found) {
    identical(asked, time) and identical(found, trial)
  }
}

// How the variables settle in a step like the one that was just solved.
pub fn Newton.settling(self, variables: Variables) -> Settling {
  factored = @factored else panic("a solve that converges keeps its factors")
  Settling {
    factors: factored.factors,
    gamma: factored.gamma,
    is_algebraic: variables.is_algebraic,
  }
}

// Drops the slopes if it's time to probe them, and they're no longer true.
fn Newton.review_slopes<E>(
  edit self,
  residuals: Residuals,
  trial: Trial,
  rates: fn(F64, [F64]) -> List<F64> fails E,
) fails E {
  claim if succeeds { @has_counted_work_since(old self) }

  @solves_since_review = (@solves_since_review + 1) % solves_per_review
  if @solves_since_review == 0 { @probe_slopes(residuals, trial, rates) }
}

// Drops the slopes unless they're true at the trial.
fn Newton.probe_slopes<E>(
  edit self,
  residuals: Residuals,
  trial: Trial,
  rates: fn(F64, [F64]) -> List<F64> fails E,
) fails E {
  claim if succeeds { @has_counted_work_since(old self) }

  @factor_for(residuals)
  factored = @factored else return
  are_true = factored.check_stretched(residuals, trial, (stretched, round) => {
    probe.undoes_pushes(stretched, round, factored.factors, rates)
  })

  if not are_true { (@slopes, @factored) = (none, none) }
}

// Corrects the trial with the slopes that are at hand, and leaves it at the last values it tried.
fn Newton.iterate<E>(
  edit self,
  residuals: Residuals,
  edit trial: Trial,
  rates: fn(F64, [F64]) -> List<F64> fails E,
) -> Outcome fails E {
  claim if succeeds { @has_counted_work_since(old self) }

  @factor_for(residuals)
  factored = @factored else return :failed
  rows = @slopes else panic("factors are dropped with their slopes")
  time = residuals.equation.time

  // One correction is never enough: only a second shows how fast they're shrinking.
  first = factored.round(residuals, trial)
  var next = absence.after_round(first, residuals, rows, values => rates(time, values))
  var size_before = residuals.variables.distance(trial.values, next)
  for _ in 1..max_iterations {
    trial = try_at(time, next, rates) else return :failed
    round = factored.round(residuals, trial)
    next = absence.after_round(round, residuals, rows, values => rates(time, values))
    size = residuals.variables.distance(trial.values, next)
    if has_converged(size, size_before) {
      if residuals.are_slight(round) { return :converged(next) }
      if size <= probe.largest_correction {
        return if factored.confirm(residuals, trial, rates) { :converged(next) } else { :failed }
      }
    }

    if size >= size_before { return :failed }
    size_before = size
  }

  :failed
}

fn try_at<E>(time: F64, values: [F64], rates: fn(F64, [F64]) -> List<F64> fails E) -> Trial?
    fails E {
  results = rates(time, values)
  if results.all(result => result.is_finite()) { Trial { values, results } } else { none }
}

// Judges the last two corrections, whose sizes are in tolerances.
fn has_converged(size: F64, size_before: F64) -> Bool {
  ratio = size / size_before
  size <= negligible_correction
    or (size <= 1.0 and size * ratio <= allowed_remainder * (1.0 - ratio))
}

fn Newton.factor_for(edit self, residuals: Residuals) {
  gamma = residuals.equation.gamma
  if @factored is some(kept) and max(gamma / kept.gamma, kept.gamma / gamma) <= max_gamma_drift {
    return
  }

  rows = @slopes else return
  @factorizations += 1
  @factored = match lu.factor(residuals.matrix(rows)) {
    some(factors) => Factored { gamma, factors }
    none => none
  }
}

fn Factored.round(self, residuals: Residuals, trial: Trial) -> Round {
  left = residuals.at(trial.values, trial.results)

  // With factors for another gamma, a fast variable's correction is off by the ratio of the two,
  // and a slow one's isn't. This splits the difference. Gamma has no part in a constraint.
  damping = 2.0 / (1.0 + residuals.equation.gamma / @gamma)
  damped = List.filled_by(left.size, i => {
    if residuals.variables.is_algebraic[i] { left[i] } else { damping * left[i] }
  })

  Round { values: trial.values, left, change: @factors.solve(damped) }
}

// Whether the trial really is next to the answer.
fn Factored.confirm<E>(
  self,
  residuals: Residuals,
  trial: Trial,
  rates: fn(F64, [F64]) -> List<F64> fails E,
) -> Bool fails E {
  // The verdict is the probe's, on this step and this trial.
  claim if succeeds and result { last probe.confirm returned true }
  claim before probe.confirm(probed, round, factors, _) {
    is_stretched(probed.equation, residuals.equation, trial.values, @gamma)
      and identical(probed.variables, residuals.variables)
      and identical(round.values, trial.values)
      and identical(round.left, probed.at(trial.values, trial.results))
      and identical(factors, @factors)
  }

  @check_stretched(residuals, trial, (stretched, round) => {
    probe.confirm(stretched, round, @factors, rates)
  })
}

// So that a drift in gamma isn't held against these factors, they're checked on the same step,
// stretched about the trial's values to their own gamma. `check` gets that and the trial's round.
inline fn Factored.check_stretched<E>(
  self,
  residuals: Residuals,
  trial: Trial,
  check: fn(Residuals, Round) -> Bool fails E,
) -> Bool fails E {
  equation = @stretch(residuals.equation, trial.values)
  stretched = Residuals { equation, variables: residuals.variables }
  check(stretched, @round(stretched, trial))
}

fn Factored.stretch(self, equation: Equation, about: [F64]) -> Equation {
  claim is_stretched(result, equation, about, @gamma)

  Equation { time, base, gamma } = equation
  ratio = @gamma / gamma
  far_base = List.filled_by(base.size, i => about[i] + ratio * (base[i] - about[i]))
  Equation { time, base: far_base, gamma: @gamma }
}

// Both gamma and the way from `about` to the base are longer by one ratio, so the residuals at
// `about` are only scaled.
spec fn is_stretched(stretched: Equation, own: Equation, about: [F64], gamma: F64) -> Bool {
  identical(stretched.time, own.time)
    and identical(stretched.gamma, gamma)
    and stretched.base.size == own.base.size
    and every i, base in own.base {
      about.get(i) is some(value)
        and identical(stretched.base[i], value + gamma / own.gamma * (base - value))
    }
}
