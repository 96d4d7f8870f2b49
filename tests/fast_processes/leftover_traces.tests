// Some fast species die away, while a slow process goes on beside them. All that's left of them is
// what each inner solve leaves undone, which is on either side of zero by chance.

import random
import stiff { Problem }
import ../helpers { power_of_ten, solved, values_at }

test "a spent catalyst and its intermediate don't hold back a slow reaction" {
  problem = Problem { start: [1.0, 0.2, 0.9, 0.0], to: 1e5, lower_bounds: each(none, :all(0.0)) }
  solution = solved(problem, (_, y) => {
    (a, b, c, d) = (y[0], y[1], y[2], y[3])
    [0.01 * c - 0.1 * a * b, 4e6 * d - 5e5 * b, 5e5 * b - 0.01 * c, 0.1 * a * b - 4e6 * d]
  })

  expect solution.effort.attempted_steps < 1000
  expect values_at(solution, 100.0)[2].is_near(0.404667, 1e-5)
  expect solution.last().values[0].is_near(2.1, 1e-5)
}

// How spent species make one another.
type Cycle = catalyzed | branching | in_equilibrium

test "no cycle of spent species slows a run, or costs it accuracy" (
  cycle: Cycle,
  does_pair_off: Bool,
  has_bounds: Bool,
  seed: u32,
) {
  var rng = random.new(seed)
  (slow, making) = (power_of_ten(edit rng, -2.5, -1.5), power_of_ten(edit rng, -2.0, 0.0))
  links = List.filled_by(2 + rng.below(3), _ => power_of_ten(edit rng, 3.0, 7.0))
  pairing = if does_pair_off { power_of_ten(edit rng, 0.0, 7.0) } else { 0.0 }
  start = [1.0, 0.5, 0.1 + rng.float()] + List.filled(links.size - 1, 0.0)

  // Variable 1 slowly becomes variable 0. The rest are a chain that drains into variable 1, and the
  // last of them is made from the first at a rate that depends on variable 0.
  lower_bounds: stiff.Bounds? = if has_bounds { :all(0.0) } else { none }
  solution = solved(Problem { start, to: 1e5, lower_bounds, max_attempts: 1000 }, (_, y) => {
    var rates = List.filled(y.size, 0.0)
    for k, link in links {
      back = if k > 0 and cycle is :in_equilibrium { 0.5 * link * y[k + 1] } else { 0.0 }
      net = link * y[k + 2] - back
      (rates[k + 2], rates[k + 1]) = (-net, rates[k + 1] + net)
    }

    (made, paired) = (making * y[0] * y[2], pairing * y[2] * y[2])
    rates[y.size - 1] += made
    rates[2] -= paired + if cycle is :branching { 0.5 * made } else { 0.0 }
    rates[1] += paired - slow * y[1]
    rates[0] += slow * y[1] - if cycle is :branching { 0.5 * made } else { made }
    rates
  })

  left = values_at(solution, 1.0)[1] * (-99.0 * slow).exp()
  expect values_at(solution, 100.0)[1].is_near(left, 1e-5)
  expect solution.last().values[0].is_near(start.sum(), 1e-5)
}
