// Rates that depend on the time can't be more exact than its rounding. That blurs a fast variable
// by much of its tolerance where that's small, as when the mains cross zero. Most steps leap over
// such a place, but an event makes the run halt there, and take its shortest ones.

import ./bdf { Point }
import ./problem { Variables }

// Both are in tolerances. Less blur does no harm, and no step could get through more.
const least_blur = 0.02
const most_blur = 10.0

// One short step would only show the blur, and not how fast the values are moving.
const points_for_speed = 6

// Blur can put a step's end this many times its own size from a straight line.
const widest_scatter = 8.0

// Whether a step is in a blur, and if so, whether the trajectory's curve shows through it.
pub type Blur = clear | curved | straight

// Judges a step from the last of these points to `values` at `time`.
pub fn judge(points: [Point], time: F64, values: [F64], variables: Variables) -> Blur {
  [first, .., last] = points.last_items(points_for_speed) else return :clear
  share = F64.epsilon() * time.abs() / (last.time - first.time)
  var size = 0.0
  for i, value in values {
    size =
      max(size, share * (last.values[i] - first.values[i]).abs() / variables.tolerance(i, value))
  }

  if not (least_blur <= size <= most_blur) { return :clear }
  scatter = variables.distance(bdf.polynomial(points.last_items(2), time), values)
  if scatter <= widest_scatter * size { :straight } else { :curved }
}
