// A fast reagent runs out early in a long run. From then on, what's left has to stay still, or
// change at its own slow rate.

import random
import stiff { Problem, Solution }
import ../helpers { power_of_ten, solved, worst_error_from }

// The reagent is long gone by this time.
const used_up = 0.001

// Solves a problem, and checks that it neither crawled nor kept asking for new slopes.
fn briskly_solved(problem: Problem, rates: fn(F64, [F64]) -> List<F64>) -> Solution {
  solution = solved(problem, rates)
  effort = solution.effort
  expect effort.attempted_steps < 1000 and 10 * effort.slope_matrices <= effort.attempted_steps
  solution
}

test "a reaction stops when its catalyst has decayed" {
  problem = Problem { start: [1.0, 1.0], to: each(1e6, 1e15) }
  solution = briskly_solved(problem, (_, y) => [-1e6 * y[0], -1e6 * y[0] * y[1]])
  expect worst_error_from(used_up, solution, 1, _ => 0.367879) < 1e-4
}

// A becomes B, and A and B become C.
fn two_reactions(k: F64, y: [F64]) -> List<F64> {
  (first, second) = (k * y[0], k * y[0] * y[1])
  [-first - second, first - second, second]
}

const mixture = Problem { start: [1.0, 2.0, 0.0], to: 1e6 }

// The first solves B + 2 ln(B - 1) = 1, and the second follows from the mass balance.
const final_b = 1.703467
const final_c = 0.648266

test "the products of two fast reactions stay as they were left" {
  problem = Problem { ..mixture, to: each(1e6, 1e15) }
  solution = briskly_solved(problem, (_, y) => two_reactions(1e6, y))
  expect worst_error_from(used_up, solution, 1, _ => final_b) < 1e-4
  expect worst_error_from(used_up, solution, 2, _ => final_c) < 1e-4
}

test "the products of two fast reactions stay as they were when their balance is a constraint" {
  problem = Problem { ..mixture, start: [1.0, 2.0, 5.0], algebraic: [2] }
  solution = briskly_solved(problem, (_, y) => {
    two_reactions(1e6, y)[..2] + [y[0] + y[1] + 2.0 * y[2] - 3.0]
  })

  expect solution.corrections is [only]
    and (only.variable, only.given) == (2, 5.0)
    and only.corrected.is_near(0.0, 1e-9)
  expect worst_error_from(used_up, solution, 1, _ => final_b) < 1e-4
  expect worst_error_from(used_up, solution, 2, _ => final_c) < 1e-4
}

test "the products of two fast reactions stay as they were with other options" {
  (problem, bound) = each(
    (Problem { ..mixture, relative_tolerance: 1e-3, absolute_tolerance: :all(1e-6) }, 0.02),
    (Problem { ..mixture, max_order: 2 }, 1e-3),
    (Problem { ..mixture, max_step: 100.0 }, 1e-4),
  )

  solution = solved(problem, (_, y) => two_reactions(1e6, y))
  expect worst_error_from(used_up, solution, 1, _ => final_b) < bound
}

test "a slow loss of one product goes on at its own rate" {
  solution = briskly_solved(Problem { ..mixture, to: 1000.0 }, (_, y) => {
    var rates = two_reactions(1e9, y)
    rates[1] -= 1e-4 * y[1]
    rates
  })

  expect worst_error_from(used_up, solution, 1, t => final_b * (-1e-4 * t).exp()) < 1e-4
  expect worst_error_from(used_up, solution, 2, _ => final_c) < 1e-4
}

test "a part goes on cooling slowly after a quench" {
  k = each(1e6, 1e9)
  solution = briskly_solved(Problem { start: [1.0, 900.0], to: 1e4 }, (_, y) => {
    [-k * y[0], -(k * y[0] + 1e-4) * (y[1] - 300.0)]
  })

  expect worst_error_from(used_up, solution, 1, t => 300.0 + 600.0 * (-1.0 - 1e-4 * t).exp()) < 0.02
}

test "a reagent that reacts with itself dies away, and doesn't go negative and blow up" {
  k = each(1e4, 1e5, 1e6, 1e7, 1e8, 1e9)
  solution = solved(Problem { start: [1.0, 0.0], to: 1e12 }, (_, y) => {
    [-2.0 * k * y[0] * y[0], k * y[0] * y[0]]
  })

  expect worst_error_from(used_up, solution, 0, t => 1.0 / (1.0 + 2.0 * k * t)) < 1e-6
}

test "a reagent doesn't blow up when some other variable passes zero in the same step" {
  (k, level, tolerance) = each(
    (86686.94779083495, 1.3863838655981875, 3.8628550291216224e-5),
    (2201460.099721145, 7.215711398056561, 2.686484793522328e-7),
    (1692890.424140993, 6.523998969407166, 3.7267992927470833e-7),
  )

  problem = Problem { start: [1.0, 0.0, level], to: 1e12, absolute_tolerance: :all(tolerance) }
  solution = solved(problem, (_, y) => [-2.0 * k * y[0] * y[0], k * y[0] * y[0], -1.0])
  expect worst_error_from(1.0, solution, 0, t => 1.0 / (1.0 + 2.0 * k * t)) < 3.0 * tolerance
}

test "a reagent whose rate is a power of it dies away, and doesn't stop the run" {
  order = each(1.01, 1.1, 1.5)
  problem = Problem { start: [1.0], to: 1e9, max_attempts: 1000 }
  expect solved(problem, (_, y) => [-1e6 * y[0].pow(order)]).last().values[0].abs() < 1e-9
}

test "a reagent of any order from 1 to 3 is followed to the end of a long run" (seed: u32) {
  var rng = random.new(seed)
  (k, amount) = (power_of_ten(edit rng, 4.0, 9.0), 0.5 + rng.float())

  // Only a whole power is defined below zero.
  order = if rng.chance(0.5) { F64(2 + rng.below(2)) } else { 1.01 + 2.0 * rng.float() }
  problem = Problem { start: [amount, 0.0], to: 1e12, max_attempts: 2000 }
  solution = solved(problem, (_, y) => [-k * y[0].pow(order), k * y[0].pow(order)])
  error = worst_error_from(used_up, solution, 1, t => {
    amount - (amount.pow(1.0 - order) + (order - 1.0) * k * t).pow(1.0 / (1.0 - order))
  })

  expect error < 1e-5
}

// A becomes B, which reacts with itself. The error that's left in A may be below zero.
fn check_intermediate(making: F64, using: F64, tolerance: F64) {
  problem = Problem { start: [1.0, 0.0], to: 1e12, absolute_tolerance: :all(tolerance) }
  solution = solved(problem, (_, y) => [-making * y[0], making * y[0] - 2.0 * using * y[1] * y[1]])
  expect worst_error_from(1.0, solution, 1, t => 1.0 / (2.0 * using * t)) < 1e-6 + 3.0 * tolerance
}

test "what's left of a spent reagent doesn't take its product across zero" {
  (making, using, tolerance) = each(
    (12508764.600802029, 17692201.355579156, 1e-9),
    (62990.12840162937, 729134.3596480376, 1e-9),
    (22343.152211002187, 546183821.1547999, 3.7933520888728634e-6),
  )

  check_intermediate(making, using, tolerance)
}

test "an intermediate that reacts with itself is followed to the end of a long run" (seed: u32) {
  var rng = random.new(seed)
  check_intermediate(power_of_ten(edit rng, 4.0, 9.0), power_of_ten(edit rng, 4.0, 9.0), 1e-9)
}

// How a reagent's reaction with itself depends on a second variable.
type Route = returned | in_equilibrium | with_its_isomer | rate_as_constraint | copy_as_constraint

// Each has a single reagent, or two forms of one, and nearly all of it is gone by the end.
fn check_route(
  route: Route,
  using: F64,
  forward: F64,
  back: F64,
  lower_bounds: stiff.Bounds? = none,
) {
  algebraic: List<Int> = if route is :rate_as_constraint | :copy_as_constraint { [1] } else { [] }
  solution = solved(Problem { start: [1.0, 0.0], to: 1e6, algebraic, lower_bounds }, (_, y) => {
    (paired, mixed) = (using * y[0] * y[0], using * y[0] * y[1])
    net = forward * y[0] - back * y[1]
    match route {
      :returned => [back * y[1] - 2.0 * paired, paired - back * y[1]]
      :in_equilibrium => [-net - paired, net]
      :with_its_isomer => [-net - mixed, net - mixed]
      :rate_as_constraint => [-y[1], y[1] - paired]
      :copy_as_constraint => [-mixed, y[1] - y[0]]
    }
  })

  expect solution.last().values.all(value => value.abs() < 1e-7)
}

test "a reagent doesn't blow up where it reacts with itself by way of another variable" {
  check_route(:in_equilibrium, 2e6, 1e4, 1e6)
  check_route(:with_its_isomer, 2e7, 1e4, 1e5)
}

test "a reagent that reacts with itself doesn't blow up by any route, at any rates" (
  route: Route,
  seed: u32,
) {
  var rng = random.new(seed)
  (using, back) = (power_of_ten(edit rng, 5.0, 8.0), power_of_ten(edit rng, 2.0, 6.0))
  check_route(route, using, back * power_of_ten(edit rng, -1.0, 1.0), back)
}

test "no bounds stop a reagent that reacts with itself by way of another variable" (
  route: Route,
  is_bounded: (Bool, Bool),
  seed: u32,
) {
  var rng = random.new(seed)
  (using, back) = (power_of_ten(edit rng, 5.0, 8.0), power_of_ten(edit rng, 2.0, 6.0))
  bounds: List<F64?> = [
    if is_bounded.0 { 0.0 } else { none },
    if is_bounded.1 { 0.0 } else { none },
  ]
  check_route(route, using, back * power_of_ten(edit rng, -1.0, 1.0), back, :per_variable(bounds))
}
