// Stiff springs that follow a slow input. The spring's speed is then the input's.

import stiff { Problem }
import ./helpers { solved }

test "a critically damped spring follows a sine briskly" {
  (stiffness, damping, x, v) =
    each((1e12, 2e6, -0.506367, 0.862318), (1e10, 2e5, -0.506383, 0.862309))
  problem = Problem { start: [0.0, 0.0], to: 100.0, max_attempts: 19_999 }
  end = solved(problem, (t, y) => [y[1], stiffness * (t.sin() - y[0]) - damping * y[1]]).last()
  expect end.values[0].is_near(x, 1e-5) and end.values[1].is_near(v, 1e-4)
}
