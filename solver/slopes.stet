// A function's slope matrix (its Jacobian), as the caller gives it, or as it's estimated by nudging
// one variable at a time.

import random
import ./lu { Matrix }
import ./uneven

// About the square root of a float's precision.
const relative_nudge = 1.5e-8

// A fine nudge is this share of an ordinary one, at most.
const fine_share = 1e-4

// Slopes count as close if the change that they predict is off by no more than this share of its
// terms.
const close_share = 1e-3

// A change in a function may be off by this many roundings of its terms.
const roundings = 16.0

// The caller's slopes didn't have a row for each variable, or if `row` is given, that one didn't
// have an entry for each.
pub data WrongSlopeCount { expected: Int, found: Int, row: Int? = none }

pub WrongSlopeCount is Shown {
  fn text(self) -> Text {
    what = match @row {
      some(i) => "{@found.with_noun("entry", "entries")} in row {i}"
      none => @found.with_noun("row", "rows")
    }

    "the slope function returned {what}, and not {@expected}"
  }
}

// Stands in when the caller has no slope function.
pub fn none_given(_time: F64, _values: [F64]) -> Matrix? { none }

// Fails unless the caller's slopes are for this many variables.
pub fn check_shape(rows: Matrix, size: Int) fails WrongSlopeCount {
  claim succeeds == (rows.size == size and every row in rows { row.size == size })
  claim if fails WrongSlopeCount(wrong) {
    wrong.expected == size and wrong.found != size and match wrong.row {
      some(i) => rows.get(i) is some(row) and wrong.found == row.size
      none => wrong.found == rows.size
    }
  }

  if rows.size != size { fail WrongSlopeCount { expected: size, found: rows.size } }
  if rows.find_where(row => row.size != size) is some(i) {
    fail WrongSlopeCount { expected: size, found: rows[i].size, row: i }
  }
}

// The caller's slopes, unless one of them isn't finite.
pub fn usable(take given: Matrix?) -> Matrix? {
  rows = try take given
  if rows.all(row => row.all(slope => slope.is_finite())) { rows } else { none }
}

// How far to nudge each variable. It's never less than the absolute tolerance, or a variable at
// zero would be lost in the rounding of a sum such as `a + b - 1`.
pub fn nudges(values: [F64], absolute_tolerances: [F64]) -> List<F64> {
  List.filled_by(values.size, i => absolute_tolerances[i] + relative_nudge * values[i].abs())
}

// Nudges that are small enough to stay clear of a kink close by, or to follow a curve at a value
// far below its tolerance. They give rougher slopes, since more of them is lost in rounding.
pub fn fine_nudges(values: [F64], absolute_tolerances: [F64]) -> List<F64> {
  floors = List.filled_by(values.size, i => {
    if values[i] == 0.0 {
      absolute_tolerances[i]
    } else {
      min(absolute_tolerances[i], values[i].abs())
    }
  })

  nudges(values, floors).map(nudge => fine_share * nudge)
}

// Returns the slope of each of f's results (a row) in each variable (a column), given that f
// returns `results` at `values`. It's none if f isn't finite on either side of some variable.
pub fn estimate<E>(
  values: [F64],
  results: [F64],
  nudges: [F64],
  f: fn([F64]) -> List<F64> fails E,
) -> Matrix? fails E {
  var matrix = List.filled(results.size, List.filled(values.size, 0.0))
  for j, value in values {
    // Going away from zero first keeps a concentration positive.
    nudge = if value < 0.0 { -nudges[j] } else { nudges[j] }
    slopes = try (column(values, results, j, nudge, f) else column(values, results, j, -nudge, f))
    for i, slope in slopes { matrix[i][j] = slope }
  }

  matrix
}

// Whether these slopes predict what f does when the variables are all nudged at once, unevenly.
pub fn are_close<E>(
  rows: Matrix,
  values: [F64],
  results: [F64],
  absolute_tolerances: [F64],
  f: fn([F64]) -> List<F64> fails E,
) -> Bool fails E {
  way = uneven_nudges(values, absolute_tolerances, signs: values)
  var doubted = List.filled_by(rows.size, i => i)

  // A row may be true on just one side of a kink.
  for side in [1.0, -1.0] {
    found = misses(rows, values, results, way.map(nudge => side * nudge), f) else continue
    doubted.retain(i => {
      Miss { size, terms, rounding, bend } = found[i]
      not (size <= close_share * terms + rounding + bend)
    })

    if doubted.is_empty() { return true }
  }

  false
}

// Nudges for all of the variables at once, such that their effects won't cancel.
pub fn uneven_nudges(values: [F64], absolute_tolerances: [F64], signs: [F64]) -> List<F64> {
  var way = nudges(values, absolute_tolerances), rng = random.new(0)
  for j, edit nudge in way { nudge = (uneven.share(edit rng) * nudge).copysign(signs[j]) }

  way
}

// How far a row's prediction of a change is from the truth, the sum of the sizes of its terms, and
// how much of the miss could come from rounding, or from a sharp curve.
pub data Miss { size: F64, terms: F64, rounding: F64, bend: F64 }

// How well each row predicts what f does when the values move by `way`. That takes two calls,
// however many there are. It's none if f isn't finite there.
pub fn misses<E>(
  rows: Matrix,
  values: [F64],
  results: [F64],
  way: [F64],
  f: fn([F64]) -> List<F64> fails E,
) -> List<Miss>? fails E {
  near = f(List.filled_by(values.size, j => values[j] + way[j]))
  far = f(List.filled_by(values.size, j => values[j] + 2.0 * way[j]))
  var found = List<Miss>()
  for i, row in rows {
    terms = List.filled_by(row.size, j => row[j] * way[j])
    bend = (far[i] - near[i]) - (near[i] - results[i])
    size = (near[i] - results[i] - bend / 2.0 - terms.sum()).abs()
    if not size.is_finite() { return none }

    var scale = results[i].abs()
    for j, slope in row { scale += (slope * values[j]).abs() + terms[j].abs() }
    rounding = roundings * F64.epsilon() * scale
    found.push(Miss { size, terms: terms.sum(term => term.abs()), rounding, bend: bend.abs() })
  }

  found
}

// Fits a parabola through two nudges. That's exact for the products in a reaction's rate, even when
// a concentration is far smaller than its nudge, where a straight line would be far too steep.
fn column<E>(
  values: [F64],
  results: [F64],
  j: Int,
  nudge: F64,
  f: fn([F64]) -> List<F64> fails E,
) -> List<F64>? fails E {
  var nudged = copy values
  nudged[j] = values[j] + nudge
  near_by = nudged[j] - values[j]  // Rounding makes this differ from the nudge.
  near = f(nudged)

  nudged[j] = values[j] + 2.0 * nudge
  far_by = nudged[j] - values[j]
  far = f(nudged)

  reach = near_by / (far_by - near_by)
  slopes = List.filled_by(results.size, i => {
    near_slope = (near[i] - results[i]) / near_by
    near_slope + reach * (near_slope - (far[i] - results[i]) / far_by)
  })

  if slopes.all(slope => slope.is_finite()) { slopes } else { none }
}
