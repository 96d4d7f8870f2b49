// What a small change to the values comes to in one step. strain.stet says what that's for.
//
// The slope matrix gives an answer. But short steps converge with slopes that are far from true,
// such as those of a pull that has ended. So where the answer matters, it's corrected by the rates
// themselves, as a step's own is.

import ./problem { Variables }
import ./settling { Settling }

// In tolerances. Even a million steps that each misjudge this much do no harm.
pub const negligible = 1e-7

// Short of that, the last correction is at most this share of what the step does to the change.
const converged_share = 0.05

// Enough for the steepest false slope that a step converges with, which leaves three quarters of
// the mistake after each round.
const max_rounds = 60

// How a step that ends at these values responds to small changes.
pub data Response {
  values: [F64],
  settling: Settling,
  variables: read Variables,
  known_results: List<F64>? = none,
}

// The rate function's results at the values. It's only asked for them once.
pub fn Response.results<E>(edit self, rates: fn([F64]) -> List<F64> fails E) -> List<F64> fails E {
  if @known_results is some(known) { return known }
  found = rates(@values)
  @known_results = found
  found
}

// What's left at the end of the step, of a change at its beginning. The answer is only corrected as
// far as the `watched` variables need, so with none it takes no call of the rates.
pub fn Response.carry<E>(
  edit self,
  change: [F64],
  watched: [Int],
  rates: fn([F64]) -> List<F64> fails E,
) -> List<F64> fails E {
  var answer = @settling.rates(change)
  if watched.is_empty() { return answer }

  unchanged = @results(rates)
  var size_before = @variables.size_of(@values, answer) + @variables.size_of(@values, change)
  for _ in 0..max_rounds {
    changed = rates(List.filled_by(answer.size, i => @values[i] + answer[i]))
    correction = @settling.rates(List.filled_by(answer.size, i => {
      left = change[i] + @settling.gamma * (changed[i] - unchanged[i])
      if @variables.is_algebraic[i] { left } else { left - answer[i] }
    }))

    // They won't converge across a jump in the rates.
    size = @variables.size_of(@values, correction)
    if not (size < size_before) { break }
    size_before = size
    for i, amount in correction { answer[i] += amount }
    has_converged = watched.all(i => {
      least = negligible * @variables.tolerance(i, @values[i])
      correction[i].abs() <= max(least, converged_share * (change[i] - answer[i]).abs())
    })

    if has_converged { break }
  }

  answer
}

// The part of a change that lasts into the next step. An algebraic variable has no memory.
pub fn lasting(change: [F64], variables: Variables) -> List<F64> {
  List.filled_by(change.size, i => if variables.is_algebraic[i] { 0.0 } else { change[i] })
}
