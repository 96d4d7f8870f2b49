// How far some values are from meeting a step's equations, of which each variable has one.

import ./bdf { Equation }
import ./lu { Matrix }
import ./problem { Variables }

// An answer is confirmed by looking this many tolerances away from it.
const probe_reach = 0.1

pub data Residuals { equation: read Equation, variables: read Variables }

// What's left over in each equation, given the rate function's results at these values.
pub fn Residuals.at(self, values: [F64], results: [F64]) -> List<F64> {
  List.filled_by(values.size, i => {
    if @variables.is_algebraic[i] { return results[i] }
    @equation.base[i] - values[i] + @equation.gamma * results[i]
  })
}

// How fast equation i's residual falls as variable j rises.
fn Residuals.slope(self, slopes: Matrix, i: Int, j: Int) -> F64 {
  if @variables.is_algebraic[i] { return -slopes[i][j] }
  F64(Int(i == j)) - @equation.gamma * slopes[i][j]
}

// The matrix that turns a change in the values into the fall in their residuals.
pub fn Residuals.matrix(self, slopes: Matrix) -> Matrix {
  List.filled_by(slopes.size, i => List.filled_by(slopes.size, j => @slope(slopes, i, j)))
}

// One round of Newton's method: the residuals at some values, and the change that should clear
// them.
pub data Round { values: List<F64>, left: List<F64>, change: List<F64> }

// The values after `times` this round's change.
pub fn Round.moved(self, times: F64) -> List<F64> {
  List.filled_by(@values.size, i => @values[i] + times * @change[i])
}

// Whether each equation is really met near the end of this round.
//
// Slopes that are far too steep, as after a fast process is switched off, give tiny changes that
// look like convergence. A large residual doesn't prove that, since a stiff equation has one even
// very near its answer. But only an equation that's met nearby has a residual that changes sign
// there.
pub fn Residuals.confirm<E>(
  self,
  round: Round,
  slopes: Matrix,
  rates: fn(F64, [F64]) -> List<F64> fails E,
) -> Bool fails E {
  var doubtful = List<Int>()
  for i in 0..round.left.size {
    if not @is_slight(round, i) { doubtful.push(i) }
  }

  if doubtful.is_empty() { return true }

  // Overshooting the change usually settles all of them, with one call.
  size = @variables.size_of(round.values, round.change)
  overshoot = round.moved(max(2.0, probe_reach / max(size, F64.epsilon())))
  beyond = @at(overshoot, rates(@equation.time, overshoot))
  for i in doubtful {
    if changes_sign(round.left[i], beyond[i]) { continue }
    probe = @probe_for(round, slopes, i)
    if not changes_sign(round.left[i], @at(probe, rates(@equation.time, probe))[i]) { return false }
  }

  true
}

// Whether a residual is too small to matter, whatever the slopes are. A constraint's could be in
// any units, so no size is safe.
fn Residuals.is_slight(self, round: Round, i: Int) -> Bool {
  if @variables.is_algebraic[i] { return round.left[i] == 0.0 }
  round.left[i].abs() <= probe_reach * @variables.tolerance(i, round.values[i])
}

// The round's end, with each variable moved in the direction that helps equation i.
fn Residuals.probe_for(self, round: Round, slopes: Matrix, i: Int) -> List<F64> {
  var probe = round.moved(1.0)
  for j, edit value in probe {
    direction = round.left[i].sign() * @slope(slopes, i, j).sign()
    value += direction * probe_reach * @variables.tolerance(j, value)
  }

  probe
}

fn changes_sign(before: F64, after: F64) -> Bool { before.sign() * after <= 0.0 }
