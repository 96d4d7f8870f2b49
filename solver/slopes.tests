fn slopes_at(values: [F64], tolerance: F64, f: fn([F64]) -> List<F64>) -> Matrix? {
  estimate(values, f(values), nudges(values, List.filled(values.size, tolerance)), f)
}

fn slope_at(value: F64, tolerance: F64, f: fn(F64) -> F64) -> F64 {
  matrix = slopes_at([value], tolerance, y => [f(y[0])]) else panic("there's no slope")
  matrix[0][0]
}

test "a row has the slopes of one result" {
  matrix = slopes_at([2.0, -3.0], 1e-9, y => [y[0] * y[1], y[1].exp()]) else panic("it's smooth")
  expect matrix[0][0].is_near(-3.0, 1e-6) and matrix[0][1].is_near(2.0, 1e-6)
  expect matrix[1][0] == 0.0 and matrix[1][1].is_near((-3.0).exp(), 1e-6)
}

test "a concentration far below its tolerance still gets its true slope" {
  expect slope_at(1e-13, 1e-6, y => 3e7 * y * y).is_near(6e-6, 1e-9)
}

test "a variable at zero isn't lost in a sum" {
  expect slope_at(0.0, 1e-12, y => 1.0 + y - 1.0).is_near(1.0, 1e-3)
}

test "a nudge doesn't cross zero" {
  expect slope_at(1e-15, 1e-9, y => max(y, 0.0)).is_near(1.0, 1e-6)
  expect slope_at(-1e-15, 1e-9, y => max(y, 0.0)) == 0.0
}

test "at the edge of a function's domain, the nudge goes the other way" {
  expect slope_at(1.0, 1e-9, y => if y > 1.0 { F64.nan() } else { 2.0 * y }).is_near(2.0, 1e-6)
}

test "there's no slope where neither side is finite" {
  expect slopes_at([0.0], 1e-9, y => [(-y[0] * y[0]).sqrt()]) is none
}

test "true slopes are close, and ones that are a hundredth off aren't" {
  values = [each(0.0, 1e-12, 1.0, -300.0), 0.01]
  times = each(1.0, 1.01)
  rows: Matrix = [[times * (-1e6 - 1.0), 1e6], [values[1], values[0]]]
  expect are_close(rows, values, leaky(values), [1e-9, 1e-9], leaky) == (times == 1.0)
}

fn leaky(y: [F64]) -> List<F64> { [1e6 * (y[1] - y[0]) - y[0], y[0] * y[1] + 5.0] }

test "true slopes are close at a sharp curve, on either side of a kink and where a constant cancels" {
  expect are_close([[0.0]], [0.0], [0.0], [1e-9], y => [y[0].pow(1.5)])
  expect are_close([[each(0.0, 1.0)]], [0.0], [0.0], [1e-9], y => [max(y[0], 0.0)])
  expect are_close([[1.0]], [0.0], [0.0], [1e-9], y => [y[0].exp() - 1.0])
}

test "no slopes are close where the function isn't finite" {
  expect not are_close([[0.0]], [0.0], [0.0], [1e-9], y => [(-y[0]).sqrt()])
}
