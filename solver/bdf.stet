// The backward differentiation formulas. Their coefficients come from the times of the points
// themselves, so steps can have any sizes, and the trajectory is all the history that's needed.

pub data Point {
  time: F64,
  values: List<F64>,
  // The order of the step that reached this point, or 0 for the start.
  order: Int,
}

// The equation of one step: the new values are `base + gamma * rates(time, new values)`.
pub data Equation { time: F64, base: List<F64>, gamma: F64 }

// Evaluates the polynomial that passes through the points.
pub fn polynomial(points: [Point], time: F64) -> List<F64> {
  blend(points, j => basis(points, j, time))
}

// The Bernstein coefficients of that polynomial between the last two points, each for every
// variable. The first and the last are its values there, and it never leaves the range of them all.
pub fn hull(points: [Point]) -> List<List<F64>> {
  (from, to) = (points[points.size - 2].time, points[points.size - 1].time)
  bases = List.filled_by(points.size - 1, j => basis_hull(points, j, from, to))
  List.filled_by(points.size, k => blend(points, j => bases[j][k]))
}

// The equation which says that the polynomial through these points, and a new one at `time`, has
// the right slope there. Its order is the number of points.
pub fn equation(points: [Point], time: F64) -> Equation {
  step = time - points[points.size - 1].time
  leading = points.sum(point => step / (time - point.time))
  base = blend(points, j => basis(points, j, time) * (step / (time - points[j].time)) / leading)
  Equation { time, base, gamma: step / leading }
}

// A step's error, as a share of how far its answer is from the polynomial through these points, of
// which there's one more than its order.
pub fn error_share(points: [Point], time: F64) -> F64 {
  // A share of zero or less would excuse any step.
  claim not (result <= 0.0)

  step = time - points[points.size - 1].time

  // For smooth rates the first of these is enough. But it goes to zero as a step shrinks, and would
  // then excuse a step across a sudden change, so it's never less than the share for even steps.
  max(step / (time - points[0].time), 1.0 / F64(points.size))
}

// The polynomial that's 1 at point j's time and 0 at the others'. It only multiplies ratios, so the
// unit of time can't make it overflow.
fn basis(points: [Point], j: Int, time: F64) -> F64 {
  var product = 1.0
  for m, other in points {
    if m != j {
      product *= (time - other.time) / (points[j].time - other.time)
    }
  }

  product
}

// Its Bernstein coefficients between two times, built up one straight factor at a time.
fn basis_hull(points: [Point], j: Int, from: F64, to: F64) -> List<F64> {
  var product = List.filled(points.size, 0.0), degree = 0
  product[0] = 1.0
  for m, other in points {
    if m == j { continue }
    gap = points[j].time - other.time
    (first, last) = ((from - other.time) / gap, (to - other.time) / gap)
    degree += 1
    for k in reverse 1..degree + 1 {
      share = F64(k) / F64(degree)
      product[k] = (1.0 - share) * first * product[k] + share * last * product[k - 1]
    }

    product[0] *= first
  }

  product
}

// Adds up the points' values by weights whose total is 1. It works with their differences from the
// last point, so that a constant stays exactly constant.
fn blend(points: [Point], weight_of: fn(Int) -> F64) -> List<F64> {
  last = points[points.size - 1].values
  var sum = List.filled(last.size, 0.0)
  for j in 0..points.size - 1 {
    weight = weight_of(j)
    for i, value in points[j].values { sum[i] += weight * (value - last[i]) }
  }

  for i, value in last { sum[i] += value }
  sum
}
