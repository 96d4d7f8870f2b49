const plain = Problem { start: [1.0, 2.0], to: 1.0 }

test "starting values have to be there, and be finite" {
  expect check(Problem { ..plain, start: [] }) fails :no_variables
  bad = each(F64.nan(), F64.infinity(), -F64.infinity())
  expect check(Problem { ..plain, start: [1.0, bad] }) fails :start_not_finite(1)
}

test "a time span has to be finite, and can't run backward" {
  (from, to) =
    each((1.0, 0.0), (0.0, F64.nan()), (F64.nan(), 1.0), (0.0, F64.infinity()), (-1e308, 1e308))
  expect check(Problem { ..plain, from, to }) fails :bad_time_span
}

test "a time span can be empty, or before time 0" {
  expect check(Problem { ..plain, from: -3.0, to: each(-3.0, -1.0) }) succeeds
}

test "a relative tolerance that can't be met, or asks nothing, is refused" {
  relative_tolerance = each(0.0, -1e-6, 1e-14, 1.0, F64.nan())
  expect check(Problem { ..plain, relative_tolerance }) fails :bad_relative_tolerance
}

test "each variable needs a positive absolute tolerance" {
  bad = each(0.0, -1.0, F64.nan(), F64.infinity())
  expect check(Problem { ..plain, absolute_tolerance: :all(bad) }) fails :bad_absolute_tolerance(0)
  expect check(Problem {
    ..plain,
    absolute_tolerance: :per_variable([1.0, bad]),
  }) fails :bad_absolute_tolerance(1)

  expect check(Problem {
    ..plain,
    absolute_tolerance: :per_variable([1.0]),
  }) fails :wrong_tolerance_count
}

test "max_step has to be able to move the time forward" {
  expect check(Problem { ..plain, max_step: each(0.0, -1.0, 1e-17, F64.nan()) }) fails :bad_max_step
}

test "the distance is that of the worst variable, by its own tolerance" {
  variables = check(Problem {
    ..plain,
    relative_tolerance: 0.25,
    absolute_tolerance: :per_variable([1.0, 100.0]),
  })

  expect variables.distance([4.0, 0.0], [-2.0, 50.0]) == 3.0
  expect variables.distance([4.0, 0.0], [4.0, -400.0]) == 2.0
}

test "a value that isn't finite is infinitely far away" {
  bad = each(F64.nan(), F64.infinity())
  expect check(plain).distance([bad, 1.0], [each(bad, 1.0), 1.0]) == F64.infinity()
}

test "an algebraic variable has to exist, and be listed once" {
  missing = each(-1, 2, Int.max_value())
  expect check(Problem { ..plain, algebraic: [0, missing] }) fails :no_such_variable(missing)
  expect check(Problem { ..plain, algebraic: [1, 0, 1] }) fails :repeated_variable(1)
}
