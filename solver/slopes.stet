// Estimates a function's slope matrix (its Jacobian) by nudging one variable at a time.

import ./lu { Matrix }

// About the square root of a float's precision.
const relative_nudge = 1.5e-8

// A fine nudge is this share of an ordinary one, at most.
const fine_share = 1e-4

// How far to nudge each variable. It's never less than the absolute tolerance, or a variable at
// zero would be lost in the rounding of a sum such as `a + b - 1`.
pub fn nudges(values: [F64], absolute_tolerances: [F64]) -> List<F64> {
  List.filled_by(values.size, i => absolute_tolerances[i] + relative_nudge * values[i].abs())
}

// Nudges that are small enough to stay clear of a kink close by, or to follow a curve at a value
// far below its tolerance. They give rougher slopes, since more of them is lost in rounding.
pub fn fine_nudges(values: [F64], absolute_tolerances: [F64]) -> List<F64> {
  floors = List.filled_by(values.size, i => {
    if values[i] == 0.0 {
      absolute_tolerances[i]
    } else {
      min(absolute_tolerances[i], values[i].abs())
    }
  })

  nudges(values, floors).map(nudge => fine_share * nudge)
}

// Returns the slope of each of f's results (a row) in each variable (a column), given that f
// returns `results` at `values`. It's none if f isn't finite on either side of some variable.
pub fn estimate<E>(
  values: [F64],
  results: [F64],
  nudges: [F64],
  f: fn([F64]) -> List<F64> fails E,
) -> Matrix? fails E {
  var matrix = List.filled(results.size, List.filled(values.size, 0.0))
  for j, value in values {
    // Going away from zero first keeps a concentration positive.
    nudge = if value < 0.0 { -nudges[j] } else { nudges[j] }
    slopes = try (column(values, results, j, nudge, f) else column(values, results, j, -nudge, f))
    for i, slope in slopes { matrix[i][j] = slope }
  }

  matrix
}

// Fits a parabola through two nudges. That's exact for the products in a reaction's rate, even when
// a concentration is far smaller than its nudge, where a straight line would be far too steep.
fn column<E>(
  values: [F64],
  results: [F64],
  j: Int,
  nudge: F64,
  f: fn([F64]) -> List<F64> fails E,
) -> List<F64>? fails E {
  var nudged = copy values
  nudged[j] = values[j] + nudge
  near_by = nudged[j] - values[j]  // Rounding makes this differ from the nudge.
  near = f(nudged)

  nudged[j] = values[j] + 2.0 * nudge
  far_by = nudged[j] - values[j]
  far = f(nudged)

  reach = near_by / (far_by - near_by)
  slopes = List.filled_by(results.size, i => {
    near_slope = (near[i] - results[i]) / near_by
    near_slope + reach * (near_slope - (far[i] - results[i]) / far_by)
  })

  if slopes.all(slope => slope.is_finite()) { slopes } else { none }
}
