// Searches a polynomial by its Bernstein coefficients. The first and the last are its values at the
// two ends, and it never leaves the range of them all.

// The coefficients of each half. This is de Casteljau's scheme.
pub fn halves(coefficients: [F64]) -> (List<F64>, List<F64>) {
  var earlier: List<F64> = [coefficients[0]], later = copy coefficients
  for left in reverse 1..later.size {
    for k in 0..left { later[k] = later[k] / 2.0 + later[k + 1] / 2.0 }
    earlier.push(later[0])
  }

  (earlier, later)
}

// The first share of the way, past `after`, at which the polynomial is at least this high.
pub fn first_reach(coefficients: [F64], height: F64, after: F64) -> F64? {
  first_between(0.0, 1.0, coefficients, height, after)
}

fn first_between(from: F64, to: F64, coefficients: [F64], height: F64, after: F64) -> F64? {
  if to <= after or not coefficients.any(coefficient => coefficient >= height) { return none }
  if to - from <= F64.epsilon() {
    return if coefficients[coefficients.size - 1] >= height { to } else { none }
  }

  (earlier, later) = halves(coefficients)
  middle = (from + to) / 2.0

  // allow(may-not-terminate): the way is only halved 52 times.
  first_between(from, middle, earlier, height, after)
    else first_between(middle, to, later, height, after)
}
