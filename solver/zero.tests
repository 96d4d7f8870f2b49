import ./problem { Problem }

fn one_variable() -> Variables {
  problem.check(Problem { start: [0.0], to: 1.0 }) catch _ { panic("it's valid") }
}

fn is_false(before: F64, after: F64, rate: fn(F64) -> F64) -> Bool {
  is_falsely_crossed([before], [after], one_variable(), y => [rate(y[0])])
}

test "a guess only crosses zero if the prediction is clear about it" {
  expect guess([1e-10], [-1e-10], one_variable()) == [1e-10]
  expect guess([1e-10], [1e-11], one_variable()) == [1e-11]
  expect guess([1e-3], [-1e-3], one_variable()) == [-1e-3]
}

test "a crossing is false if the rate couldn't cause it, and won't undo it" {
  expect is_false(1e-10, -1e-10, y => -y * y)
  expect is_false(-1e-10, 1e-10, y => y * y)
  expect is_false(1e-10, -1e-10, y => -y.pow(1.5))
}

test "a crossing stands if the rate causes it or undoes it, or if it's next to nothing" {
  expect not is_false(1e-10, -1e-10, y => -1.0 - y * y)
  expect not is_false(1e-10, -1e-10, y => -y)
  expect not is_false(1e-10, -1e-10, y => -max(y, 0.0))
  expect not is_false(1e-40, -1e-40, y => -y * y)
}

test "a variable may be taken across by another that's crossing" {
  variables = problem.check(Problem { start: [0.0, 0.0], to: 1.0 })
  expect not is_falsely_crossed([1e-10, 1e-10], [-1e-10, -1e-11], variables, y => [-1.0, y[0]])
}
