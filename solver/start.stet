// Makes sure that a run begins at values which meet its constraints, and finds which way it sets
// off.

import ./constraints
import ./control { Control }
import ./problem { Correction, Problem, Refusal, Variables }
import ./region { Region }

pub data Start { values: List<F64>, corrections: List<Correction> }

// The values are the problem's own apart from the corrections, and each correction tells the truth.
pub spec fn is_reported(problem: Problem, values: [F64], corrections: [Correction]) -> Bool {
  values.size == problem.start.size
    and every i in 0..values.size {
      identical(values[i], problem.start[i])
        or any correction in corrections { correction.variable == i }
    }
    and every correction in corrections {
      0 <= correction.variable < values.size
        and problem.algebraic.has(correction.variable)
        and identical(correction.given, problem.start[correction.variable])
        and identical(correction.corrected, values[correction.variable])
    }
}

spec fn is_close_enough(value: F64, met: F64, tolerance: F64) -> Bool {
  identical(value, met) or not ((met - value).abs() > tolerance)
}

// Corrects the algebraic variables that are more than a tolerance from meeting the constraints.
// A correction that would be just outside the region is to its bound.
pub fn consistent<E>(
  problem: Problem,
  variables: Variables,
  region: Region,
  rates: fn(F64, [F64]) -> List<F64> fails E,
) -> Start fails Refusal | E {
  proved require region.has(problem.start)
  claim if succeeds { is_reported(problem, result.values, result.corrections) }
  claim if succeeds { region.has(result.values) }

  claim if fails Refusal.inconsistent_start(needed) {
    every correction in needed {
      0 <= correction.variable < region.lower.size
        and not region.excludes(correction.variable, correction.corrected)
    }
  }

  claim if succeeds and problem.bad_start is :refuse { result.corrections.is_empty() }

  // The constraints were solved at the start, that answer was checked to be the only one nearby,
  // and no variable is left out of tolerance of it.
  claim if succeeds and not problem.algebraic.is_empty() {
    last constraints.is_isolated(_, _, checked_at, met, _) returned true
      and identical(checked_at, problem.from)
      and any constraints.satisfy_within(_, _, _, time, given, _) returned :found(answer) {
        identical(time, problem.from) and identical(given, problem.start) and identical(answer, met)
      }
      and every i, value in result.values {
        if problem.algebraic.has(i) {
          is_close_enough(value, met[i], variables.tolerance(i, met[i]))
        }
      }
  }

  var start = Start { values: problem.start, corrections: [] }
  if problem.algebraic.is_empty() { return start }

  results = rates(problem.from, problem.start)
  if problem.algebraic.first_where(i => not results[i].is_finite()) is some(i) {
    fail Refusal.rate_not_finite(i)
  }

  search =
    constraints.satisfy_within(problem, variables, region, problem.from, problem.start, rates)
  found = match search {
    :found(values) => values
    :singular => fail Refusal.constraints_singular
    :not_found(_) => fail Refusal.constraints_not_met
  }

  if not constraints.is_isolated(problem, variables, problem.from, found, rates) {
    fail Refusal.constraints_singular
  }

  for i, given in problem.start {
    // Each variable is corrected at most once, so no correction goes out of date.
    invariant is_reported(problem, start.values, start.corrections)
    invariant every correction in start.corrections { correction.variable < i }

    tolerance = variables.tolerance(i, found[i])
    if problem.algebraic.has(i) and (found[i] - given).abs() > tolerance {
      corrected = found[i].clamp(region.lower[i], region.upper[i])
      if (found[i] - corrected).abs() > tolerance { fail Refusal.correction_out_of_bounds(i) }
      start.values[i] = corrected
      start.corrections.push(Correction { variable: i, given, corrected })
    }
  }

  if problem.bad_start is :refuse and not start.corrections.is_empty() {
    fail Refusal.inconsistent_start(start.corrections)
  }

  start
}

// Each variable's rate of change at the start.
pub fn direction<E>(
  problem: Problem,
  variables: Variables,
  values: [F64],
  rates: fn(F64, [F64]) -> List<F64> fails E,
) -> List<F64> fails Refusal | E {
  var found = rates(problem.from, values)
  if found.find_where(rate => not rate.is_finite()) is some(i) { fail Refusal.rate_not_finite(i) }
  if problem.algebraic.is_empty() { return found }

  // An algebraic variable has no rate of its own, so see where its constraint puts it a moment
  // later. If that's nowhere, it's predicted to stay still, and the first step will find out.
  for i in problem.algebraic { found[i] = 0.0 }
  if problem.from == problem.to { return found }
  soon =
    Control(problem, variables.size_of(values, found)).next_time(problem.from, problem.to, problem)
  step = soon - problem.from
  ahead = along(values, found, step)
  if constraints.satisfy(problem, variables, soon, ahead, rates) is :found(later) {
    for i in problem.algebraic { found[i] = (later[i] - values[i]) / step }
  }

  found
}

// Where the values would be after a step at constant rates.
pub fn along(values: [F64], rates: [F64], step: F64) -> List<F64> {
  List.filled_by(values.size, i => values[i] + step * rates[i])
}
