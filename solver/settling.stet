// Fast and algebraic variables settle within a step, so the rates at one moment can be far from
// what the step makes of them. The factors that it was solved with tell one from the other.

import ./lu

// `gamma` is the one that the factors were made for, which is near the step's own.
pub data Settling { factors: read lu.Factors, gamma: F64, is_algebraic: [Bool] }

// The settled rates, which are the average over such a step, from values where the rate function
// has these results.
pub fn Settling.rates(self, results: [F64]) -> List<F64> {
  @factors.solve(List.filled_by(results.size, i => {
    if @is_algebraic[i] { results[i] / @gamma } else { results[i] }
  }))
}
