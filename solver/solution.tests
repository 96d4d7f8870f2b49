import ./problem { Problem }
import ./region

fn begun(problem: Problem) -> Solution {
  begin(problem.from, problem.start, [], region.check(problem) catch _ { panic("it's valid") })
}

// The squares of the times, with steps of order 1, 2, 2 and 1.
fn squares() -> Solution {
  var solution = begun(Problem { start: [0.0], to: 6.0 })
  solution.accept(1.0, [1.0], 1)
  solution.accept(2.0, [4.0], 2)
  solution.accept(4.0, [16.0], 2)
  solution.accept(6.0, [36.0], 1)
  solution
}

test "a time between points is read from the polynomial of its own step" {
  (time, value) = each((0.5, 0.5), (1.5, 2.25), (3.0, 9.0), (5.0, 26.0))
  values = squares().at(time) else panic("it's in the run")
  expect values[0].is_near(value, 1e-14)
}

test "where that polynomial strays beyond a bound, the value is the bound" {
  var solution = begun(Problem {
    start: [1.0, -1.0],
    to: 2.0,
    lower_bounds: :per_variable([0.0, none]),
    upper_bounds: :per_variable([none, 0.0]),
  })

  solution.accept(1.0, [0.0, 0.0], 1)
  solution.accept(2.0, [0.0, 0.0], 2)
  expect solution.at(1.5) == [0.0, 0.0]
}

test "a point's own time gives its own values" {
  solution = squares()
  for point in solution.points { expect solution.at(point.time) == point.values }
}

test "there are no values outside the run" {
  expect squares().at(each(-0.001, 6.001, F64.nan())) is none
}

test "a rejected step is counted, and leaves no point" {
  var solution = squares()
  solution.reject(:solve_failed)
  solution.reject(:error_too_large)
  solution.reject(:error_too_large)
  solution.record_work(30, 0, 5, 6)
  expect solution.points == squares().points
  expect "{solution.effort}"
    == "attempted steps: 7 (4 accepted, 3 rejected), failed solves: 1, rate calls: 30, "
      + "slope matrices: 5, factorizations: 6"

  solution.record_work(30, 2, 5, 6)
  expect "{solution.effort}".contains("rate calls: 30, slope calls: 2, slope matrices: 5")
}
