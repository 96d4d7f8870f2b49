import ./problem as problems

// Treats every variable as algebraic, and checks that whatever it finds is the only answer nearby.
fn search_from(start: [F64], constraints: fn([F64]) -> List<F64>) -> Search {
  problem = Problem { start, to: 1.0, algebraic: List.filled_by(start.size, i => i) }
  variables = problems.check(problem) catch _ { panic("it's valid") }
  search = satisfy(problem, variables, 0.0, start, (_, values) => constraints(values))
  if search is :found(answer) {
    expect is_isolated(problem, variables, 0.0, answer, (_, values) => constraints(values))
  }

  search
}

fn expect_root(guess: F64, root: F64, constraint: fn(F64) -> F64) {
  expect search_from([guess], z => [constraint(z[0])]) is :found(values)
    and values[0].is_near(root, 1e-10 + 1e-8 * root.abs())
}

test "only the algebraic variables move" {
  problem = Problem { start: [3.0, 0.0, 4.0], to: 1.0, algebraic: [1] }
  search = satisfy(problem, problems.check(problem), 2.0, problem.start, (t, y) => {
    [F64.nan(), y[1] - t * y[0] * y[2], 1.0]
  })

  expect search is :found([first, second, third])
    and (first, third) == (3.0, 4.0)
    and second.is_near(24.0, 1e-9)
}

test "a root is found where plain Newton steps would fly off" {
  expect_root(each(-100.0, 10.0, 1e3), 2.0, z => (z - 2.0).atan())
  expect_root(100.0, 1.0, z => z.ln())
}

fn diode(volts: F64) -> F64 { 1e-12 * (volts / 0.025).exp() - 1e-3 }

test "a diode's voltage is found from either side" {
  expect_root(each(-0.2, 0.0, 15.0), 0.025 * 1e9.ln(), diode)
}

test "a guess where the constraint is flat to the last bit gives nothing to go by" {
  expect diode(-1.0) == diode(-0.9)
  expect search_from([-1.0], z => [diode(z[0])]) == :singular
}

test "a root is found from a guess of zero, whatever its size" {
  root = each(1e-6, 1.0, 3e7, -1e12, 1e20)
  expect_root(0.0, root, z => z - root)
}

test "a steep kink beside the guess isn't taken for a root" {
  steepness = each(1e6, 1e12, 1e18)
  expect_root(0.0, -1.0, z => steepness * max(z, 0.0) + z + 1.0)
}

test "a steep kink isn't taken for a root when its constraint is steep in another variable too" {
  steepness = each(1e6, 1e12, 1e18)
  search = search_from([0.0, 0.0], z => [steepness * (max(z[0], 0.0) + z[1]) + z[0] + 1.0, z[1]])
  expect search is :found([a, b]) and a.is_near(-1.0, 1e-8) and b.is_near(0.0, 1e-10)
}

test "a root is found where the constraint has no slope to go by" {
  guess = each(-3.0, 1.0)
  expect_root(guess, 0.0, z => z * z.abs())
  expect_root(guess, 0.3, z => (z - 0.3).cbrt())
  expect_root(guess, 0.3, z => z - 0.3 + (z - 0.3).sign())
}

test "constraints in very different units are solved together" {
  search = search_from([5.0, 1.0], z => [1e20 * (z[0] * z[1] - 6.0), 1e-20 * (z[0] - z[1] - 1.0)])
  expect search is :found([a, b]) and a.is_near(3.0, 1e-8) and b.is_near(2.0, 1e-8)
}

test "a constraint with no root isn't met, even where it's very small" {
  guess = each(-3.0, 1.0, 7.5)
  expect search_from([guess], z => [z[0] * z[0] + 1.0]) is :not_found(_)
  expect search_from([guess], z => [1e-30 * (z[0].abs() + 1.0)]) is :not_found(_)
}

test "constraints that leave a variable undecided are singular" {
  constant = each(0.0, 1.0)
  expect search_from([1.0], _ => [constant]) == :singular
  expect search_from([1.0, 2.0], z => [z[0] - 1.0, 2.0 * z[0] - 2.0]) == :singular
}

test "an answer is the only one nearby even where its constraint is flat there" {
  problem = Problem { start: [0.0, 0.0], to: 1.0, algebraic: [0, 1] }
  expect is_isolated(problem, problems.check(problem), 0.0, problem.start, (_, z) => {
    [z[0].powi(3), z[1] - 2.0 * z[0]]
  })
}
