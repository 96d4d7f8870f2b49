const plain = Problem { start: [1.0, 2.0], to: 1.0 }

test "there are no bounds unless they're given" {
  expect check(plain).lower == [-F64.infinity(); 2] and check(plain).upper == [F64.infinity(); 2]
}

test "a variable may have either bound or both, and may start on one" {
  region =
    check(Problem { ..plain, lower_bounds: :all(1.0), upper_bounds: :per_variable([none, 2.0]) })
  expect region.lower == [1.0, 1.0] and region.upper == [F64.infinity(), 2.0]
}

test "a bound has to be a number, and a lower one has to be below the upper" {
  (lower, upper) = each((F64.nan(), 3.0), (0.0, F64.nan()), (2.0, 2.0), (3.0, 1.0))
  expect check(Problem {
    ..plain,
    lower_bounds: :per_variable([none, lower]),
    upper_bounds: :per_variable([none, upper]),
  }) fails :bad_bounds(1)

  expect check(Problem {
    ..plain,
    lower_bounds: :all(each(F64.nan(), F64.infinity())),
  }) fails :bad_bounds(0)
}

test "a list of bounds has a place for each variable, and no more" {
  bounds: Bounds = :per_variable(List.filled(each(0, 1, 3), none))
  expect check(Problem { ..plain, lower_bounds: bounds }) fails :wrong_bound_count
  expect check(Problem { ..plain, upper_bounds: bounds }) fails :wrong_bound_count
}

test "a start can't be outside its bounds, even by rounding" {
  expect check(Problem {
    ..plain,
    lower_bounds: :all(1.0.nextafter(2.0)),
  }) fails :start_out_of_bounds(0)

  expect check(Problem {
    ..plain,
    upper_bounds: :all(2.0.nextafter(1.0)),
  }) fails :start_out_of_bounds(1)
}
