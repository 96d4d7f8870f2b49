// How far some values are from meeting a step's equations, of which each variable has one.

import ./bdf { Equation }
import ./lu { Matrix }
import ./problem { Variables }

// In tolerances.
const largest_slight_residual = 0.1

// A residual that's this share of its variable's relative tolerance is next to nothing.
const slight_share = 1e-3

pub data Residuals { equation: read Equation, variables: read Variables }

// What's left over in each equation, given the rate function's results at these values.
pub fn Residuals.at(self, values: [F64], results: [F64]) -> List<F64> {
  claim result.size == values.size
  claim every i, left in result {
    if @variables.is_algebraic[i] {
      identical(left, results[i])
    } else {
      identical(left, @equation.base[i] - values[i] + @equation.gamma * results[i])
    }
  }

  List.filled_by(values.size, i => {
    if @variables.is_algebraic[i] { return results[i] }
    @equation.base[i] - values[i] + @equation.gamma * results[i]
  })
}

// How fast equation i's residual falls as variable j rises.
fn Residuals.slope(self, slopes: Matrix, i: Int, j: Int) -> F64 {
  if @variables.is_algebraic[i] { return -slopes[i][j] }
  F64(Int(i == j)) - @equation.gamma * slopes[i][j]
}

// The matrix that turns a change in the values into the fall in their residuals.
pub fn Residuals.matrix(self, slopes: Matrix) -> Matrix {
  List.filled_by(slopes.size, i => List.filled_by(slopes.size, j => @slope(slopes, i, j)))
}

// One round of Newton's method: the residuals at some values, and the change that should clear
// them.
pub data Round { values: List<F64>, left: List<F64>, change: List<F64> }

// The values after `times` this round's change.
pub fn Round.moved(self, times: F64) -> List<F64> {
  claim result.size == @values.size
  claim every i, value in result { identical(value, @values[i] + times * @change[i]) }

  List.filled_by(@values.size, i => @values[i] + times * @change[i])
}

// Whether the residuals show by themselves that the equations are met, whatever the slopes are.
pub fn Residuals.are_slight(self, round: Round) -> Bool {
  // No equation passes with more than a tenth of a tolerance left, and no constraint with anything.
  claim if result {
    every i, left in round.left {
      if @variables.is_algebraic[i] {
        left == 0.0
      } else {
        left.abs() <= 0.1 * @variables.tolerance(i, round.values[i])
      }
    }
  }

  for i, left in round.left {
    if not (left.abs() <= @slight_size(round, i)) { return false }
  }

  true
}

// The largest residual that equation i can be left with.
pub fn Residuals.slight_size(self, round: Round, i: Int) -> F64 {
  // A constraint's residual could be in any units, so no size is safe.
  if @variables.is_algebraic[i] { return 0.0 }

  // Being within its own tolerance isn't enough, since a trace of a catalyst can move another
  // variable by many of that one's. It also has to be cleared by the change, or be next to nothing.
  next_to_nothing = slight_share * @variables.relative * round.values[i].abs()
    + F64.epsilon() * @variables.absolute[i]
  harmless = max(2.0 * round.change[i].abs(), next_to_nothing)
  min(harmless, largest_slight_residual * @variables.tolerance(i, round.values[i]))
}
