// Slopes that the caller gives.

import math { pi }
import stiff {
  Correction, Event, Problem, Refusal, Solution, Stopped, WrongRateCount, WrongSlopeCount,
}
import ./helpers {
  robertson, solved, solved_with_slopes, values_at, watched_run_with_slopes, worst_error,
}

type Rows = List<List<F64>>

fn warm_rod() -> Problem {
  Problem { start: List.filled_by(500, i => 100.0 * (pi * F64(i + 1) / 501.0).sin()), to: 10.0 }
}

test "a rod's slopes save the two rate calls for each cell" {
  given = solved_with_slopes(warm_rod(), rod, rod_slopes)
  expect given.last().values[249].is_near(1.96027, 1e-4)
  expect given.effort.rate_calls < 400 and 1 <= given.effort.slope_calls <= 3

  estimated = solved(warm_rod(), rod).effort
  expect (estimated.rate_calls, estimated.slope_calls) == (1196, 0)
}

fn rod(_time: F64, y: [F64]) -> List<F64> {
  List.filled_by(
    y.size,
    i => 1e4 * ((y.get(i - 1) else 0.0) - 2.0 * y[i] + (y.get(i + 1) else 0.0)),
  )
}

fn rod_slopes(_time: F64, y: [F64]) -> Rows {
  List.filled_by(y.size, i => List.filled_by(y.size, j => match (i - j).abs() {
    0 => -2e4
    1 => 1e4
    else => 0.0
  }))
}

test "a rod's slopes save calls though they leave out a weak loss and hold a factor constant" {
  solution = solved_with_slopes(warm_rod(), (t, y) => {
    flows = rod(t, y)
    List.filled_by(y.size, i => (1.0 + 0.002 * t) * flows[i] - 0.01 * y[i])
  }, rod_slopes)

  decay = (200.0 * (pi / 1002.0).sin()).powi(2) * 10.1 + 0.1
  expect solution.last().values[249].is_near(warm_rod().start[249] * (-decay).exp(), 1e-4)
  expect solution.effort.rate_calls < 400 and solution.effort.slope_calls <= 3
}

const network = Problem { start: [1.0, 0.0, 0.0], to: 40.0 }

fn robertson_slopes(_time: F64, y: [F64]) -> Rows {
  (b, c) = (y[1], y[2])
  [[-0.04, 1e4 * c, 1e4 * b], [0.04, -1e4 * c - 6e7 * b, -1e4 * b], [0.0, 6e7 * b, 0.0]]
}

fn expect_robertson_end(solution: Solution) {
  end = solution.last().values
  expect end[0].is_near(0.715827, 1e-5) and end[1].is_near(9.18553e-6, 1e-8)
}

test "Robertson's slopes are reused while they work, and none is estimated" {
  solution = solved_with_slopes(network, robertson, robertson_slopes)
  expect_robertson_end(solution)
  expect 1 <= solution.effort.slope_calls <= 20
  expect solution.effort.slope_matrices == solution.effort.slope_calls
}

test "slopes that are rough, or plain wrong, cost no accuracy and few steps" {
  (on_diagonal, off_diagonal) = (each(1.0, 0.8, 2.0, 0.0, -1.0, 1e9, 1e300), each(1.0, 0.0, 1e9))
  solution = solved_with_slopes(network, robertson, (t, y) => {
    var rows = robertson_slopes(t, y)
    for i, edit row in rows {
      for j, edit slope in row {
        slope *= if i == j { on_diagonal } else { off_diagonal }
      }
    }

    rows
  })

  expect_robertson_end(solution)
  expect solution.effort.attempted_steps < solved(network, robertson).effort.attempted_steps + 50
}

test "a part cools once its thermostat is off, though its slope still says that it's on" {
  solution = solved_with_slopes(
    Problem { start: [900.0], to: 10.0, max_step: each(none, 1e-3) },
    (t, y) => [if t < 1.0 { 1e9 * (900.0 - y[0]) } else { -5e-5 * y[0] }],
    (_, _) => [[-1e9]],
  )

  expect worst_error(solution, 0, t => 900.0 * (-5e-5 * max(t - 1.0, 0.0)).exp()) < 5e-3

  // Once the steps are past the switch, they keep the estimate that took its place.
  expect solution.effort.slope_calls < solution.effort.slope_matrices < 15
}

test "a constraint has its row, and the start is still corrected" {
  solution = solved_with_slopes(
    Problem { start: [100.0, 20.0, 0.0], to: 2.0, algebraic: [2] },
    (_, y) => [-y[2], 1e6 * (y[0] - y[1]), y[2] - 0.5 * (y[0] - 20.0)],
    (_, _) => [[0.0, 0.0, -1.0], [1e6, -1e6, 0.0], [-0.5, 0.0, 1.0]],
  )

  expect solution.corrections is [Correction { variable: 2, given, corrected }]
    and given == 0.0
    and corrected.is_near(40.0, 1e-6)
  expect solution.last().values[1].is_near(49.4304, 0.001)
  expect (solution.effort.slope_calls, solution.effort.slope_matrices) == (1, 1)
}

test "slopes that jump at a set time aren't asked about it, whichever side has the instant" {
  jump = each(1.0, 1.0.nextafter(2.0))
  solution = solved_with_slopes(
    Problem { start: [0.0], to: 2.0, events: [Event { when: :time(1.0) }] },
    (t, y) => [(if t < jump { 1.0 } else { 1000.0 }) * (1.0 - y[0])],
    (t, _) => [[if t < jump { -1.0 } else { -1000.0 }]],
  )

  expect values_at(solution, 1.0)[0].is_near(0.632121, 1e-5)
  expect values_at(solution, 1.001)[0].is_near(0.864665, 1e-5)
  expect solution.effort.slope_calls >= 2
}

test "slopes aren't asked about a set time when the step that reaches it needs a new matrix" {
  // The pull sets in too late for any earlier step to see it.
  var asked = List<F64>()
  _ = solved_with_slopes(
    Problem { start: [0.0], to: each(1.0, 2.0), events: [Event { when: :time(1.0) }] },
    (t, y) => [late_pull(t) * (1e-10 - y[0])],
    (t, _) => {
      asked.push(t)
      [[-late_pull(t)]]
    },
  )

  expect asked.any(t => 1.0 - 1e-14 < t < 1.0)
}

fn late_pull(time: F64) -> F64 {
  if time < 1.0 - 1e-9 { 0.0 } else { 1e6 }
}

test "slopes aren't asked at all in a span so short that it only has set times" {
  times = [1.0, 1.0.nextafter(2.0)]
  events = times.map(time => Event { when: :time(time) })
  problem = Problem { start: [1.0], from: times[0], to: times[1], events }
  effort = solved_with_slopes(problem, (_, y) => [-y[0]], (_, _) => [[-1.0]]).effort
  expect (effort.slope_calls, effort.slope_matrices) == (0, 1)
}

test "a slope that isn't finite at a bound doesn't keep a variable from resting there" {
  solution = solved_with_slopes(
    Problem { start: [1.0], to: 3.0, lower_bounds: :all(0.0) },
    (_, y) => [-y[0].sqrt()],
    (_, y) => [[-0.5 / y[0].sqrt()]],
  )

  expect values_at(solution, 1.0)[0].is_near(0.25, 1e-5)
  expect solution.last().values[0].is_near(0.0, 1e-8)
}

test "with an entry that's never finite, the run is the one that has no slopes" {
  (bad, i, j) = (each(F64.nan(), F64.infinity(), -F64.infinity()), each(0, 2), each(0, 2))
  solution = solved_with_slopes(network, robertson, (t, y) => {
    var rows = robertson_slopes(t, y)
    rows[i][j] = bad
    rows
  })

  expect_robertson_end(solution)
  plain = solved(network, robertson)
  expect solution.points == plain.points and solution.effort.slope_calls > 0
  expect stiff.Effort { ..solution.effort, slope_calls: 0 } == plain.effort
}

test "the wrong number of rows fails the run, even if that's none" {
  count = each(0, 2, 4)
  expect stiff.solve_with_slopes(network, robertson, (t, y) => {
    List.filled_by(count, i => robertson_slopes(t, y)[i % 3])
  }) fails WrongSlopeCount { expected: 3, found: count, row: none }
}

test "the wrong number of entries in any row fails the run, whether or not they're finite" {
  (count, i, entry) = (each(0, 2, 4), each(0..3), each(0.0, F64.nan()))
  expect stiff.solve_with_slopes(network, robertson, (t, y) => {
    var rows = robertson_slopes(t, y)
    rows[i] = List.filled(count, entry)
    rows
  }) fails WrongSlopeCount { expected: 3, found: count, row: some(i) }
}

test "slopes that are wrong in two ways fail for their rows first, and then for the first bad row" {
  (sizes, row) = each<(List<Size>, Int?)>(([2, 4], none), ([3, 2, 4], 1))
  expect stiff.solve_with_slopes(
    Problem { start: [1.0, 1.0, 1.0], to: 1.0 },
    (_, y) => y.map(value => -value),
    (_, _) => sizes.map(size => List.filled(size, 0.0)),
  ) fails WrongSlopeCount { expected: 3, found: 2, row }
}

expect "{WrongSlopeCount { expected: 3, found: 2 }}"
  == "the slope function returned 2 rows, and not 3"

expect "{WrongSlopeCount { expected: 3, found: 4, row: 2 }}"
  == "the slope function returned 4 entries in row 2, and not 3"

data OffTheTable { call: Int }

test "the slope function's own failure reaches the caller" {
  var calls = 0
  fatal = each(1, 2)
  expect stiff.solve_with_slopes(network, robertson, (t, y) => {
    calls += 1
    if calls == fatal { fail OffTheTable { call: calls } }
    robertson_slopes(t, y)
  }) fails OffTheTable { call: fatal }

  expect calls == fatal
}

test "a run that stops counts its slope calls too" {
  (partial, reason) =
    watched_run_with_slopes(Problem { ..network, max_attempts: 100 }, robertson, robertson_slopes)
  expect reason is some(:out_of_attempts) and partial.effort.slope_calls > 0
}

// This only compiles while a caller who passes no slopes has no failure of theirs to allow for.
fn solved_without_slopes() -> Solution fails Refusal | WrongRateCount | Stopped {
  stiff.solve(network, robertson)
}

expect solved_without_slopes() succeeds
