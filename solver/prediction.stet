// Predicts each step from the points before it, which is how its error is estimated.

import ./bdf { Point }
import ./problem { Order, Variables }
import ./start

// The point that the steps last set out from, at the start or after an event, and its rates.
// Earlier points are no guide, so the first step from it is predicted from those.
pub data Origin { position: Size, rates: List<F64> }

// Where the trajectory seems to be going. A step's error is a known share of its distance from
// that.
pub data Prediction { values: List<F64>, error_share: F64 }

pub fn Prediction.error_of(self, values: [F64], variables: Variables) -> F64 {
  // A value that isn't finite never passes for one within the tolerances.
  claim if result <= 1.0 and not (@error_share <= 0.0) {
    every value in values { value.is_finite() }
  }

  @error_share * variables.distance(@values, values)
}

// Predicts a step of this order, from the last of the trajectory's points.
pub fn Origin.predict(self, points: [Point], order: Order, time: F64) -> Prediction {
  claim not (result.error_share <= 0.0)

  if points[@position..] is [first] {
    values = start.along(first.values, @rates, time - first.time)

    // The tangent and a step of order 1 miss the curve by the same amount, on opposite sides.
    return Prediction { values, error_share: 0.5 }
  }

  history = points.last_items(order + 1)
  Prediction { values: bdf.polynomial(history, time), error_share: bdf.error_share(history, time) }
}
