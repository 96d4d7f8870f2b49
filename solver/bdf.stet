// The backward differentiation formulas. Their coefficients come from the times of the points
// themselves, so steps can have any sizes, and the trajectory is all the history that's needed.

pub data Point {
  time: F64,
  values: List<F64>,
  // The order of the step that reached this point, or 0 for the start.
  order: Int,
}

// The equation of one step: the new values are `base + gamma * rates(time, new values)`.
pub data Equation { time: F64, base: List<F64>, gamma: F64 }

// Evaluates the polynomial that passes through the points.
pub fn polynomial(points: [Point], time: F64) -> List<F64> {
  blend(points, j => basis(points, j, time))
}

// The equation which says that the polynomial through these points, and a new one at `time`, has
// the right slope there. Its order is the number of points.
pub fn equation(points: [Point], time: F64) -> Equation {
  step = time - points[points.size - 1].time
  leading = points.sum(point => step / (time - point.time))
  base = blend(points, j => basis(points, j, time) * (step / (time - points[j].time)) / leading)
  Equation { time, base, gamma: step / leading }
}

// A step's error, as a share of how far its answer is from the polynomial through these points, of
// which there's one more than its order.
pub fn error_share(points: [Point], time: F64) -> F64 {
  // A share of zero or less would excuse any step.
  claim not (result <= 0.0)

  step = time - points[points.size - 1].time

  // For smooth rates the first of these is enough. But it goes to zero as a step shrinks, and would
  // then excuse a step across a sudden change, so it's never less than the share for even steps.
  max(step / (time - points[0].time), 1.0 / F64(points.size))
}

// The polynomial that's 1 at point j's time and 0 at the others'. It only multiplies ratios, so the
// unit of time can't make it overflow.
fn basis(points: [Point], j: Int, time: F64) -> F64 {
  var product = 1.0
  for m, other in points {
    if m != j {
      product *= (time - other.time) / (points[j].time - other.time)
    }
  }

  product
}

// Adds up the points' values by weights whose total is 1. It works with their differences from the
// last point, so that a constant stays exactly constant.
fn blend(points: [Point], weight_of: fn(Int) -> F64) -> List<F64> {
  last = points[points.size - 1].values
  var sum = List.filled(last.size, 0.0)
  for j in 0..points.size - 1 {
    weight = weight_of(j)
    for i, value in points[j].values { sum[i] += weight * (value - last[i]) }
  }

  for i, value in last { sum[i] += value }
  sum
}
