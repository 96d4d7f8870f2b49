// Solves square linear systems by Gaussian elimination, keeping the factors so that each further
// right-hand side is cheap.

import math

// A square matrix, as a list of its rows.
pub type Matrix = List<List<F64>>

// `rows` has the multipliers below its diagonal, and the upper triangle on and above it. Row i came
// from row `origins[i]` of the matrix.
pub type Factors { rows: Matrix, origins: List<Size> }

// Returns none if the matrix is singular, or has an entry that isn't finite.
pub fn factor(take matrix: Matrix) -> Factors? {
  require matrix.all(row => row.size == matrix.size)

  // A constraint can be written in any units, so a pivot is judged against the rest of its row.
  var scales = List<F64>()
  for row in matrix { scales.push(try row_scale(row)) }

  size = matrix.size
  var rows = take matrix, origins = List<Size>.filled_by(size, i => i)
  for column in 0..size {
    best = try find_pivot(rows, scales, column)
    rows.swap(column, best)
    scales.swap(column, best)
    origins.swap(column, best)
    for below in column + 1..size {
      rows.edit_two(column, below, (edit pivot_row, edit row) => {
        eliminate(edit row[column..], pivot_row[column..])
      })
    }
  }

  Factors { rows, origins }
}

// Returns the x for which the matrix times x is `right`.
pub fn Factors.solve(self, right: [F64]) -> List<F64> {
  require right.size == @rows.size

  var x = @origins.map(origin => right[origin])
  for i, row in @rows { x[i] -= math.dot(row[..i], x[..i]) }
  for i, row in reverse @rows { x[i] = (x[i] - math.dot(row[i + 1..], x[i + 1..])) / row[i] }
  x
}

fn row_scale(row: [F64]) -> F64? {
  var largest = 0.0
  for entry in row {
    if not entry.is_finite() { return none }
    largest = max(largest, entry.abs())
  }

  if largest > 0.0 { largest } else { none }
}

fn find_pivot(rows: Matrix, scales: [F64], column: Size) -> Size? {
  var best: Size? = none, best_share = 0.0
  for i in column..rows.size {
    share = rows[i][column].abs() / scales[i]
    if share > best_share { (best, best_share) = (i, share) }
  }

  if best_share.is_finite() { best } else { none }
}

// Cancels the first entry of `row`, and leaves the multiplier in its place.
simd fn eliminate(edit row: [F64], pivot_row: [F64]) {
  require row.size == pivot_row.size, row.size > 0

  if row[0] == 0.0 { return }
  multiplier = row[0] / pivot_row[0]
  row[0] = multiplier
  for i in 1..row.size { row[i] -= multiplier * pivot_row[i] }
}
