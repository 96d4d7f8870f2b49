import ./problem { Problem }

fn one_variable() -> Variables {
  problem.check(Problem { start: [0.0], to: 1.0 }) catch _ { panic("it's valid") }
}

fn is_false(before: F64, after: F64, rate: fn(F64) -> F64) -> Bool {
  is_false_by([before], [after], 1.0, one_variable(), y => [rate(y[0])])
}

test "a guess only crosses zero if the prediction is clear about it" {
  expect guess([1e-10], [-1e-10], one_variable()) == [1e-10]
  expect guess([1e-10], [1e-11], one_variable()) == [1e-11]
  expect guess([1e-3], [-1e-3], one_variable()) == [-1e-3]
}

test "a crossing is false if the rate couldn't cause it, and won't undo it" {
  expect is_false(1e-10, -1e-10, y => -y * y)
  expect is_false(-1e-10, 1e-10, y => y * y)
  expect is_false(1e-10, -1e-10, y => -y.pow(1.5))
}

test "a crossing stands if the rate causes it or undoes it, or if it's next to nothing" {
  expect not is_false(1e-10, -1e-10, y => -1.0 - y * y)
  expect not is_false(1e-10, -1e-10, y => -y)
  expect not is_false(1e-10, -1e-10, y => -max(y, 0.0))
  expect not is_false(1e-40, -1e-40, y => -y * y)
}

test "a rate at zero that's far too feeble doesn't explain a crossing" {
  expect is_false(1e-10, -1e-10, y => -1e-200 - y * y)
  expect is_false(-1e-10, 1e-10, y => 1e-12 + 1e10 * y * y)
}

test "a rate explains a crossing if it could reach zero in the step, or the one beyond is no greater" {
  expect not is_false(1e-10, -1e-10, y => if y < 0.0 { -1.0 } else { -1e-10 })
  expect not is_false(1e-10, -1e-10, y => if y > 0.0 { -1.0 } else { -1e-20 })
}

test "whether a rate could reach zero depends on the step's length" {
  (step, wanted) = each((1e-3, true), (1e3, false))
  found =
    is_false_by([1e-10], [-1e-10], step, one_variable(), y => { [-1e-12 - 1e10 * y[0] * y[0]] })

  expect found == wanted
}

test "a crossing is false even from so near zero that half of the way there rounds to nothing" {
  expect is_false(F64.from_bits(1), -1e-10, y => -y * y)
}

test "a constraint's residual isn't taken for a rate" {
  variables = problem.check(Problem { start: [0.0], to: 1.0, algebraic: [0] })
  expect not is_false_by([1e-10], [-1e-10], 1.0, variables, y => [-y[0] * y[0]])
}

test "each variable's guess and crossing go by its own tolerance" {
  absolute_tolerance: problem.AbsoluteTolerance = :per_variable([1e10, 1e-20])
  variables = problem.check(Problem { start: [0.0, 0.0], to: 1.0, absolute_tolerance })
  expect guess([1e-10, 1e-10], [-1e-10, -1e-10], variables) == [1e-10, -1e-10]

  crossing = each(0, 1)
  after = List.filled_by(2, i => if i == crossing { -1e-10 } else { 1e-10 })
  found = is_false_by([1e-10, 1e-10], after, 1.0, variables, y => y.map(v => -v * v))
  expect found == (crossing == 1)
}

test "a variable may be taken across by another that's crossing" {
  variables = problem.check(Problem { start: [0.0, 0.0], to: 1.0 })
  expect not is_false_by([1e-10, 1e-10], [-1e-10, -1e-11], 1.0, variables, y => [-1.0, y[0]])
}

test "each variable in a chain may be taken across by the one before it" {
  variables = problem.check(Problem { start: [0.0, 0.0, 0.0], to: 1.0 })
  expect not is_false_by([1e-10; 3], [-1e-10; 3], 1.0, variables, y => [y[1], y[2], -1.0])
}

test "a variable isn't taken across zero by one that only crossed by its own error" {
  variables = problem.check(Problem { start: [0.0, 0.0], to: 1.0 })
  expect is_false_by([1e-10; 2], [-1e-10; 2], 1.0, variables, y => [-y[0], y[0]])
}

test "a crossing has to stand both by the rates and by what they settle to" {
  (rate, settled) = (each(-1.0, 0.0), each(-1.0, 0.0))
  found = is_falsely_crossed(
    [1e-10],
    [-1e-10],
    1.0,
    one_variable(),
    y => [rate - 1e19 * y[0] * y[0]],
    results => [results[0] - rate + settled],
  )

  expect found == (rate == 0.0 or settled == 0.0)
}

// Both variables cross, and the second is taking the first further away.
fn is_pair_false(rates: fn([F64]) -> List<F64>) -> Bool {
  variables = problem.check(Problem { start: [0.0, 0.0], to: 1.0 }) catch _ { panic("it's valid") }
  is_falsely_crossed([1e-10; 2], [-1e-10; 2], 1.0, variables, rates, results => copy results)
}

test "variables that die away together may cross, unless the rates curve or one runs away" {
  expect not is_pair_false(y => [2.0 * y[1] - y[0], -y[1]])
  expect not is_pair_false(y => [2.0 * y[1] - y[0] - y[0] * y[0], -y[1]])
  expect is_pair_false(y => [2.0 * y[1] - y[0] - 1e6 * y[0] * y[0], -y[1]])
  expect is_pair_false(y => [y[0], -y[1]])
  expect is_pair_false(y => [-y[0].pow(1.5), -y[1]])
}

type Kind = self_reacting | decaying | falling | fractional | level

fn Kind.rate(self, y: F64) -> F64 {
  match self {
    :self_reacting => -y * y
    :decaying => -y
    :falling => -1.0
    :fractional => -y.pow(1.5)
    :level => 0.0
  }
}

test "a false crossing isn't excused by what unrelated variables do" {
  kinds = [each(Kind.all), each(Kind.all), each(Kind.all)]
  after = [each(1e-10, -1e-10), each(1e-10, -1e-10), -1e-10]
  variables = problem.check(Problem { start: [0.0, 0.0, 0.0], to: 1.0 })
  found = is_false_by([1e-10; 3], after, 1.0, variables, y => {
    List.filled_by(3, i => kinds[i].rate(y[i]))
  })

  expect found == any i in 0..3 { after[i] < 0.0 and kinds[i] is :self_reacting | :fractional }
}
