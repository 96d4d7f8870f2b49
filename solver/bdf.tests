fn sampled(times: [F64], f: fn(F64) -> F64) -> List<Point> {
  times.map(time => Point { time, values: [f(time)], order: 1 })
}

const uneven = [0.0, 0.3, 0.35, 1.0, 1.2, 1.7]

test "even steps give the textbook's coefficients" {
  (weights, gamma, divisor) = each(
    ([1.0].list(), 1.0, 1.0),
    ([-1.0, 4.0].list(), 2.0, 3.0),
    ([2.0, -9.0, 18.0].list(), 6.0, 11.0),
    ([-3.0, 16.0, -36.0, 48.0].list(), 12.0, 25.0),
    ([12.0, -75.0, 200.0, -300.0, 300.0].list(), 60.0, 137.0),
  )

  // Variable i is 1 at point i alone, so its base is that point's weight.
  order = weights.size
  points = List.filled_by(order, j => {
    Point { time: F64(j), values: List.filled_by(order, i => F64(Int(i == j))), order }
  })

  found = equation(points, F64(order))
  expect found.gamma.is_near(gamma / divisor, 1e-14)
  for i, weight in weights { expect found.base[i].is_near(weight / divisor, 1e-14) }
}

test "on uneven steps, each order is exact for a polynomial of that degree" {
  order = each(1..=5)
  found = equation(sampled(uneven.last_items(order), t => (t + 1.0).powi(order)), 2.0)
  slope = F64(order) * 3.0.powi(order - 1)
  expect (found.base[0] + found.gamma * slope).is_near(3.0.powi(order), 1e-11)
}

test "a polynomial is recovered from its points, in any unit of time" {
  degree = each(0..=5)
  unit = each(1.0, 1e-200, 1e200)
  time = each(0.1, 1.5, 2.0)
  times = uneven.last_items(degree + 1).map(t => t * unit)
  found = polynomial(sampled(times, t => (t / unit + 1.0).powi(degree)), time * unit)
  expect found[0].is_near((time + 1.0).powi(degree), 1e-10)
}

test "a constant stays exactly constant" {
  points = sampled(uneven, _ => 0.1)
  expect polynomial(points, 9.0) == [0.1] and equation(points, 9.0).base == [0.1]
}

test "the error's share grows with a long step, and doesn't vanish with a short one" {
  points = sampled([0.0, 1.0, 2.0], t => t)
  expect error_share(points, 8.0) == 0.75
  expect error_share(points, 2.000001) == 1.0 / 3.0
}

test "a hull's coefficients give the polynomial between the last two points" {
  times = [-3.0, -1.5, 0.0, 0.25, 1.0, 3.0].last_items(each(2..=6))
  points = sampled(times, t => t.sin())
  way = each(0.0, 0.3, 0.5, 1.0)

  var mixed = hull(points).map(values => values[0])
  while mixed.size > 1 {
    mixed = List.filled_by(mixed.size - 1, k => (1.0 - way) * mixed[k] + way * mixed[k + 1])
  }

  expect mixed[0].is_near(polynomial(points, 1.0 + 2.0 * way)[0], 1e-13)
}
