// Stiff springs that follow a slow input. The spring's speed is then the input's.

import random
import stiff { Problem }
import ../flows { Flow, amount, solved_at_every_step }
import ../helpers { power_of_ten, solved, worst_error_from }

test "a critically damped spring follows a sine briskly" {
  (stiffness, damping, x, v) =
    each((1e12, 2e6, -0.506367, 0.862318), (1e10, 2e5, -0.506383, 0.862309))
  problem = Problem { start: [0.0, 0.0], to: 100.0, max_attempts: 19_999 }
  end = solved(problem, (t, y) => [y[1], stiffness * (t.sin() - y[0]) - damping * y[1]]).last()
  expect end.values[0].is_near(x, 1e-5) and end.values[1].is_near(v, 1e-4)
}

test "every step is solved, and few are needed, when any well-damped spring follows a slow wave" (
  seed: u32,
) {
  check_spring(seed)
}

test "every step is solved for springs whose order goes up and down with few rejections" {
  check_spring(each(u32(6492), u32(7683)))
}

fn check_spring(seed: u32) {
  var rng = random.new(seed)
  pace = power_of_ten(edit rng, -2.0, 0.0)
  (fast, ratio) = (pace * power_of_ten(edit rng, 4.0, 6.0), power_of_ten(edit rng, -0.5, 0.7))

  // Variable 0 is its position, and variable 1 its speed.
  flows: List<Flow> = [
    Flow { rate: fast * fast, effects: [(1, 1.0)], pace },
    Flow { rate: -fast * fast, factors: [amount(0)], effects: [(1, 1.0)] },
    Flow { rate: 1.0, factors: [amount(1)], effects: [(0, 1.0), (1, -2.0 * ratio * fast)] },
  ]

  solution = solved_at_every_step(Problem { start: [0.0, 0.0], to: 10.0 / pace }, flows)
  lag = 2.0 * ratio / fast
  expect worst_error_from(1.0 / pace, solution, 0, t => (pace * (t - lag)).cos()) < 1e-5
  expect worst_error_from(1.0 / pace, solution, 1, t => -pace * (pace * (t - lag)).sin())
    < 1e-4 * pace
}
