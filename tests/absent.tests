// A species that's exactly zero, and that nothing makes, stays absent.

import stiff { Problem }
import ./helpers { solved_with_slopes }

test "a sterile reactor stays so, though its slopes hold the culture constant" {
  (c, has_bounds) = (each(1.0, 0.1), each(false, true))
  solution = solved_with_slopes(
    Problem {
      start: [10.0, 0.0],
      to: 200.0,
      lower_bounds: if has_bounds { :all(0.0) } else { none },
    },
    (_, y) => [0.1 * (5.0 - y[0]) - 0.2 * y[0] * y[1], 0.1 * y[0] * y[1] - 0.1 * y[1]],
    (_, y) => [[-0.1 - 0.2 * c, -0.2 * y[0]], [0.1 * c, 0.1 * y[0] - 0.1]],
  )

  expect solution.last().values[0].is_near(5.0, 1e-4)
  expect solution.points.all(point => point.values[1] == 0.0)
}
