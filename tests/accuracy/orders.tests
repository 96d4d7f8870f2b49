// How the order and the accuracy follow the problem, on equations whose answers are known exactly.

import random
import stiff { Problem, Solution }
import ../helpers { power_of_ten, solved, worst_error }

fn orders(solution: Solution) -> List<Int> { solution.points.map(point => point.order) }

fn spring(_time: F64, y: [F64]) -> List<F64> { [y[1], -y[0]] }

test "the order climbs as high as it's allowed on a smooth problem" {
  max_order = each(1..=5)
  solution = solved(Problem { start: [0.0, 1.0], to: 1.0, max_order }, spring)
  expect orders(solution).max() == max_order
}

test "the order comes down at a sudden change, and goes back up" {
  solution = solved(Problem { start: [1.0], to: 20.0 }, (t, y) => {
    [t.sin() - y[0] + if t < 10.0 { 0.0 } else { 5.0 }]
  })

  expect solution.points.any(point => point.time < 10.0 and point.order == 5)
  expect solution.points.any(point => 10.0 < point.time < 11.0 and point.order <= 2)
  expect solution.last().order >= 4
  expect solution.effort.rejected_steps > 0

  error = worst_error(solution, 0, t => {
    (t.sin() - t.cos()) / 2.0 + 1.5 * (-t).exp() + 5.0 * (1.0 - min(10.0 - t, 0.0).exp())
  })

  expect error < 2e-5
}

test "the error follows the tolerance, however stiff the problem is" {
  tolerance = each(1e-3, 1e-6, 1e-9, 1e-12)
  stiffness = each(1.0, 1e3, 1e6, 1e12)
  problem = Problem {
    start: [2.0],
    to: 10.0,
    relative_tolerance: tolerance,
    absolute_tolerance: :all(tolerance),
  }

  solution = solved(problem, (t, y) => [-stiffness * (y[0] - t.cos()) - t.sin()])

  // The tolerance is for each step, and a step's error lasts for about 1 / stiffness. So the errors
  // of the steps in that time add up, and at the tightest tolerance there are far more than 20.
  lasting_steps = if tolerance < 1e-9 {
    solution.points.count(point => point.time <= 1.0 / stiffness)
  } else {
    20
  }

  error = worst_error(solution, 0, t => t.cos() + (-stiffness * t).exp())
  expect error < F64(lasting_steps) * tolerance
  expect solution.effort.attempted_steps < 200 + Int(tolerance < 1e-3) * 3000
}

test "the units of time and of the values don't matter" {
  (second, meter) = (each(1e-100, 1.0, 1e100), each(1e-100, 1e100))
  problem = Problem {
    start: [0.0, 1.0],
    to: 6.0 * second,
    absolute_tolerance: :per_variable([1e-9 * meter, 1e-9]),
  }

  solution = solved(problem, (_, y) => [y[1] * meter / second, -y[0] / meter / second])
  expect worst_error(solution, 0, t => meter * (t / second).sin()) < 2e-5 * meter
  expect solution.effort.attempted_steps < 200
}

// An oscillation at 1000 radians per unit of time, beside a slow decay.
fn ringing(y: [F64], damping: F64) -> List<F64> {
  [1000.0 * y[1] - damping * y[0], -1000.0 * y[0] - damping * y[1], -0.1 * y[2]]
}

test "a fast oscillation that has died away doesn't hold the steps back" {
  damping = each(300.0, 100.0, 10.0)
  problem = Problem { start: [1.0, 1.0, 1.0], to: 100.0, absolute_tolerance: :all(1e-6) }
  solution = solved(problem, (_, y) => ringing(y, damping))
  expect solution.points.count(point => point.time > 50.0) < 100
}

test "max_order 2 gets past an oscillation that's barely damped" {
  problem = Problem {
    start: [1.0, 1.0, 1.0],
    to: 100.0,
    absolute_tolerance: :all(1e-2),
    max_order: 2,
  }

  solution = solved(problem, (_, y) => ringing(y, 1.0))
  expect solution.points.count(point => point.time > 50.0) < 500
}

test "a short max_step doesn't make the answer worse" {
  free = Problem { start: [1.0], to: 1.0 }
  error = worst_error(solved(free, (_, y) => [y[0]]), 0, t => t.exp())
  held = solved(Problem { ..free, max_step: 6e-5 }, (_, y) => [y[0]])
  expect worst_error(held, 0, t => t.exp()) < error
}

test "steps that are far shorter than they need be give an answer within a tolerance" (seed: u32) {
  var rng = random.new(seed)
  tolerance = power_of_ten(edit rng, -5.0, -10.0)
  rate = power_of_ten(edit rng, -3.0, 3.0) * [1.0, -1.0][rng.below(2)]

  // At order 1, each of these 3,000 steps would be off by 0.0005 to 0.05 tolerances.
  longest = (tolerance * power_of_ten(edit rng, -3.0, -1.0)).sqrt() / rate.abs()
  problem = Problem {
    start: [1.0],
    to: 3000.0 * longest,
    max_step: longest,
    relative_tolerance: tolerance,
    absolute_tolerance: :all(1e-3 * tolerance),
  }

  end = solved(problem, (_, y) => [rate * y[0]]).last()
  wanted = (rate * end.time).exp()
  expect end.values[0].is_near(wanted, tolerance * max(wanted, 1.0))
}
