import random
import ./problem { Problem }

// Solves y = base + gamma * rate(y), starting from a guess.
fn Newton.solve_one(edit self, base: F64, gamma: F64, guess: F64, rate: fn(F64) -> F64) -> F64? {
  variables = problem.check(Problem { start: [guess], to: 1.0 }) catch _ { panic("it's valid") }
  equation = Equation { time: 1.0, base: [base], gamma }
  match @solve(equation, [guess], variables, (_, y) => [rate(y[0])]) {
    :converged(values) => values[0]
    :failed => none
  }
}

fn is_close(found: F64?, wanted: F64) -> Bool { found is some(y) and y.is_near(wanted, 1e-7) }

test "a stiff nonlinear equation is solved" {
  var newton = Newton()
  expect is_close(newton.solve_one(1e6 + 1.0, 1.0, 1.001, y => -1e6 * y * y), 1.0)
}

test "slopes are kept while they work, and factors while gamma stays close" {
  var newton = Newton()
  for gamma in [1.0, 1.0, 1.1, 5.0] {
    wanted = 100.0 / (1.0 + 99.0 * gamma)
    expect is_close(newton.solve_one(100.0, gamma, wanted + 1e-6, y => -99.0 * y), wanted)
  }

  expect newton.slope_matrices == 1 and newton.factorizations == 2
}

test "slopes that no longer work are replaced within the same solve" {
  var newton = Newton()
  expect is_close(newton.solve_one(2.0, 1.0, 0.0, y => -y), 1.0)
  expect is_close(newton.solve_one(1000.0, 1.0, 0.0, y => -999.0 * y), 1.0)
  expect newton.slope_matrices == 2
}

test "an equation with no solution fails" {
  var newton = Newton()
  expect newton.solve_one(1.0, 1.0, each(0.0, 0.5, 1.0, 100.0), y => y * y) is none
  expect newton.solve_one(1.0, 1.0, 0.0, y => y) is none
}

test "a rate that isn't finite fails, at the guess or later" {
  var newton = Newton()
  bad = each(F64.nan(), F64.infinity())
  expect newton.solve_one(2.0, 1.0, each(0.0, 0.9), y => if y > 0.5 { bad } else { -y }) is none
}

test has_converged {
  0.0, 0.0            => true
  0.001, 0.001        => true
  0.1, 1.0            => true
  0.1, 0.11           => false
  0.1, 0.1            => false
  0.1, 0.0            => false
  2.0, 1e6            => false
  F64.infinity(), 1.0 => false
}

test "old slopes that are far too steep don't pass for convergence" {
  var newton = Newton()
  expect is_close(newton.solve_one(1.0, 1.0, 1.0, y => -1e15 * (y - 1.0)), 1.0)
  expect is_close(newton.solve_one(1.0, 1.0, 1.0, _ => 1.0), 2.0)
}

test "steep old slopes don't pass for convergence where the rates nearby aren't finite" {
  var newton = Newton()
  bad = each(F64.nan(), F64.infinity())
  expect is_close(newton.solve_one(1.0, 1.0, 1.0, y => -1e15 * (y - 1.0)), 1.0)
  expect newton.solve_one(1.0, 1.0, 1.0, y => if y.is_near(1.0, 1e-13) { 1.0 } else { bad }) is none
}

test "a residual that only rounding keeps large is no reason to fail" {
  var newton = Newton()
  expect is_close(newton.solve_one(1.0, 1.0, 1.0, y => 1e-3 - 1e15 * (y - 1.0)), 1.0)
}

test "a guess just past a steep kink doesn't hide an answer far from it" {
  var newton = Newton()
  guess = 0.5 + each(1e-12, 1e-9, 1e-6, 1e-3)
  expect is_close(newton.solve_one(0.6, 1.0, guess, y => -1e9 * max(y - 0.5, 0.0)), 0.5)
  found = newton.solve_one(0.4, 1.0, guess, y => -1e9 * max(y - 0.5, 0.0))
  expect found is none or is_close(found, 0.4)
}

test "each answer solves its own equation, whichever ones were solved before it" (seed: u32) {
  var rng = random.new(seed), newton = Newton()
  is_constraint = rng.chance(0.3)
  algebraic: List<Int> = if is_constraint { [0] } else { [] }
  variables = problem.check(Problem { start: [0.0], to: 1.0, algebraic })
  for _ in 0..20 {
    (time, base, gamma) = (1.0 + rng.float(), 1.0 + rng.float(), 0.5 + rng.float())
    pull = 10.0.pow(F64(3 * rng.below(7) - 3))
    wanted = if is_constraint { time } else { (base + gamma * pull * time) / (1.0 + gamma * pull) }

    // The guess is from a thousandth of a tolerance off to a million of them.
    guess = wanted * (1.0 + (rng.float() - 0.5) * 10.0.pow(-9.0 * rng.float()))
    outcome = newton.solve(Equation { time, base: [base], gamma }, [guess], variables, (t, y) => {
      [pull * (t - y[0])]
    })

    expect outcome is :converged([found]) and found.is_near(wanted, 1e-6 * wanted)
  }
}
