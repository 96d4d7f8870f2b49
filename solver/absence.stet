// A species that's exactly zero, and that nothing makes, has to stay so, since the least trace of
// it may grow. But slopes that are rough or old say that it moves with the others, and so can the
// rounding in their factors. So only the rates themselves can bring it in.

import ./lu { Matrix }
import ./problem { Variables }
import ./residuals { Residuals, Round }
import ./slopes

// In absolute tolerances. A smaller change isn't worth a call, and waits for the next round.
const negligible_change = 1e-30

// Each call follows a chain by one link. With more absent than this, it's worth checking the
// slopes.
const long_chain = 4

// A slope is real if its whole row is true to within this share of its own term.
const real_share = 1e-6

// Each value is where the round's change takes it, or was absent and still is.
pub spec fn follows(values: [F64], round: Round, variables: Variables) -> Bool {
  values.size == round.values.size and every i, value in values {
    identical(value, round.moved(1.0)[i]) or (value == 0.0 and may_be_absent(i, round, variables))
  }
}

// It's at zero, and if it has a rate, its own equation is exactly met. An algebraic variable's
// constraint may be in any place.
spec fn may_be_absent(i: Int, round: Round, variables: Variables) -> Bool {
  round.values.get(i) == 0.0 and (variables.is_algebraic.get(i) == true or round.left.get(i) == 0.0)
}

// The values after a round's change, which was found with the slopes in `rows`.
pub fn after_round<E>(
  round: Round,
  residuals: Residuals,
  rows: Matrix,
  rates: fn([F64]) -> List<F64> fails E,
) -> List<F64> fails E {
  claim if succeeds { follows(result, round, residuals.variables) }

  var values = round.moved(1.0)
  for i in unmade(round, residuals, rows, rates) {
    invariant follows(values, round, residuals.variables)

    values[i] = 0.0
  }

  values
}

// A variable at zero, and the position of the rate or the constraint that decides it.
data Absent { variable: Int, row: Int }

// One with a rate is decided by its own row.
spec fn is_at_zero(one: Absent, round: Round, variables: Variables) -> Bool {
  round.values.get(one.variable) == 0.0
    and (variables.is_algebraic.get(one.variable) == true or one.row == one.variable)
}

// The variables that the round would take off zero, though their equations are met without that.
fn unmade<E>(
  round: Round,
  residuals: Residuals,
  rows: Matrix,
  rates: fn([F64]) -> List<F64> fails E,
) -> List<Int> fails E {
  claim if succeeds {
    every i in result { may_be_absent(i, round, residuals.variables) }
  }

  var absent = newcomers(round, rows, residuals.variables), has_checked_slopes = false
  absolute = residuals.variables.absolute
  while absent.any(
    one => round.change[one.variable].abs() > negligible_change * absolute[one.variable]
  ) {
    invariant every one in absent { may_be_absent(one.variable, round, residuals.variables) }

    var without = round.moved(1.0)
    for one in absent { without[one.variable] = 0.0 }
    results = rates(without)
    left = residuals.at(without, results)

    // Those that are made may make others in turn.
    count = absent.size
    absent.retain(one => not (left[one.row].abs() > 0.0))
    if absent.size == count { break }
    if absent.size <= long_chain or has_checked_slopes { continue }

    has_checked_slopes = true
    way = slopes.uneven_nudges(without, absolute, signs: round.change)
    if slopes.misses(rows, without, results, way, rates) is some(misses) {
      absent = unlinked(absent, rows, way, misses)
    }
  }

  absent.map(one => one.variable)
}

// The variables that the round would take off zero, where their equations are exactly met so far.
fn newcomers(round: Round, rows: Matrix, variables: Variables) -> List<Absent> {
  claim every one in result { may_be_absent(one.variable, round, variables) }

  var found = List<Absent>()
  for i, value in round.values {
    if value == 0.0 and round.change[i] != 0.0 { found.push(Absent { variable: i, row: i }) }
  }

  if found.any(one => variables.is_algebraic[one.variable]) {
    deciding = deciding_rows(rows, variables)
    for edit one in found {
      invariant every other in found { is_at_zero(other, round, variables) }

      if variables.is_algebraic[one.variable] { one.row = deciding[one.variable] else one.row }
    }
  }

  found.retain(one => round.left[one.row] == 0.0)
  found
}

// Those that no chain of real slopes leads to, from a variable that isn't absent.
fn unlinked(
  take absent: List<Absent>,
  rows: Matrix,
  way: [F64],
  misses: [slopes.Miss],
) -> List<Absent> {
  claim every one in result { (old absent).has(one) }

  var rest = take absent, makers = List.filled_by(rows.size, j => j)
  makers.retain(j => not rest.any(one => one.variable == j))
  while makers.pop() is some(j) {
    rest.retain(one => {
      miss = misses[one.row]
      is_made = miss.size + miss.rounding < real_share * (rows[one.row][j] * way[j]).abs()
      if is_made { makers.push(one.variable) }
      not is_made
    })
  }

  rest
}

// A constraint needn't mention the variable in whose place it's returned. So this pairs each
// algebraic variable with one that does, and that no other has, if the slopes allow it.
fn deciding_rows(rows: Matrix, variables: Variables) -> List<Int?> {
  algebraic = List.filled_by(rows.size, i => i).filter(i => variables.is_algebraic[i])
  var deciding = List<Int?>.filled(rows.size, none)
  for i in algebraic {
    if rows[i][i] != 0.0 { deciding[i] = i }
  }

  for row in algebraic {
    if rows[row][row] != 0.0 { continue }
    var untried = copy algebraic
    _ = pair_off(row, rows, edit untried, edit deciding)
  }

  deciding
}

// Finds this row a variable, by moving other rows on to other variables if need be.
fn pair_off(row: Int, rows: Matrix, edit untried: List<Int>, edit deciding: List<Int?>) -> Bool {
  while untried.find_where(j => rows[row][j] != 0.0) is some(at) {
    j = untried.swap_remove(at)

    // allow(may-not-terminate): each call has fewer untried variables than its caller had.
    if deciding[j] is some(other) and not pair_off(other, rows, edit untried, edit deciding) {
      continue
    }

    deciding[j] = row
    return true
  }

  false
}
