// Events that change the values or finish the run, at set times.

import stiff { Event, EventFailure, EventFault, Problem, Stopped }
import ../helpers { happenings, solved, stopped, values_at, worst_error }

fn doses(times: [F64]) -> List<Event> {
  times.map(time => Event { when: :time(time), action: :change })
}

const course = Problem {
  start: [0.0],
  to: 48.0,
  events: doses([36.0, 0.0, 60.0, 12.0, 48.0, 24.0]),
}

fn cleared(_time: F64, y: [F64]) -> List<F64> { [-0.1 * y[0]] }

fn dosed(_event: Int, _time: F64, y: [F64]) -> List<F64> { [y[0] + 100.0] }

test "each dose in the run is given once, at its own time" {
  solution = solved(course, cleared, dosed)
  expect solution.events.map(dose => (dose.event, dose.time))
    == [(1, 0.0), (3, 12.0), (5, 24.0), (0, 36.0)]
  second = solution.events[1]
  expect second.before[0].is_near(30.1194, 0.005) and second.after[0].is_near(130.1194, 0.005)
  for (time, value) in [(11.9, 30.4221), (12.0, 130.1194), (48.0, 42.7466)] {
    expect values_at(solution, time)[0].is_near(value, 0.005)
  }
}

test "no value between points blends the two sides of a dose" {
  max_order: stiff.Order = each(2, 5)
  solution = solved(Problem { ..course, max_order }, cleared, dosed)
  exact = worst_error(solution, 0, t => {
    [0.0, 12.0, 24.0, 36.0].sum(given => if t >= given {
      100.0 * (0.1 * (given - t)).exp()
    } else {
      0.0
    })
  })

  expect exact < 0.01
}

test "two doses whose times differ by rounding both happen" {
  solution = solved(Problem { ..course, events: doses([0.1 + 0.2, 0.3]) }, cleared, dosed)
  expect solution.events.map(dose => dose.time) == [0.3, 0.1 + 0.2]
  expect solution.events[1].after[0].is_near(200.0, 1e-9)
}

test "events at one time go in the order listed, and none follows a finishing one" {
  events =
    doses([5.0, 5.0]) + [Event { when: :time(5.0), action: :finish }] + doses([5.0, 6.0, 1.0])
  solution = solved(
    Problem { ..course, events },
    (_, _) => [0.0],
    (event, time, y) => { [10.0 * y[0] + F64(event) + time] },
  )

  expect solution.events.map(happened => happened.after[0]) == [6.0, 65.0, 656.0, 656.0]
  expect solution.finished_by == 2 and solution.last().time == 5.0
}

test "a run can finish at its start" {
  solution =
    solved(Problem { ..course, events: [Event { when: :time(0.0), action: :finish }] }, cleared)
  expect solution.finished_by == 0 and solution.effort.attempted_steps == 0
}

test "a dose at the start comes after the start's correction" {
  problem = Problem { start: [1.0, 0.0], to: 1.0, algebraic: [1], events: doses([0.0]) }
  solution = solved(problem, (_, y) => [0.0, y[1] - 2.0 * y[0]], (_, _, y) => [y[0] + y[1], 5.0])
  [first] = solution.corrections else panic("the start is corrected")
  expect first.given == 0.0 and first.corrected.is_near(2.0, 1e-9)
  expect solution.events is [dose] and dose.before == [1.0, first.corrected]
  expect solution.events[0].corrections is [second]
    and second.given == 5.0
    and second.corrected.is_near(6.0, 1e-8)
}

test "a dose of base is corrected to the acidity that's inside the bounds" {
  problem = Problem {
    start: [0.0, 1e-7],
    to: 2.0,
    algebraic: [1],
    lower_bounds: :all(0.0),
    absolute_tolerance: :all(1e-16),
    events: doses([1.0]),
  }

  solution = solved(
    problem,
    (_, y) => [0.0, y[1] + y[0] - 1e-14 / y[1] - 1.8e-6 / (1.8e-5 + y[1])],
    (_, _, y) => [y[0] + 0.15, y[1]],
  )

  expect solution.events is [dose]
    and dose.corrections is [only]
    and only.given.is_near(0.00133267, 1e-8)
    and only.corrected.is_near(2e-13, 2e-15)
}

fn absorbed(_time: F64, y: [F64]) -> List<F64> { [-1e6 * y[0], 1e6 * y[0] - 1e-5 * y[1]] }

test "a late dose into a fast reaction stops the run, unless the absolute tolerance is raised" {
  problem = Problem { start: [0.0, 0.0], to: 172_800.0, events: doses([86_400.0]) }
  stop = stopped(problem, absorbed, (_, _, y) => [y[0] + 100.0, y[1]])
  expect stop.reason == :step_too_small(:error_too_large)
  expect stop.partial.last().time == 86_400.0 and happenings(stop.partial) == [0]

  looser = Problem { ..problem, absolute_tolerance: :all(1e-4) }
  solution = solved(looser, absorbed, (_, _, y) => [y[0] + 100.0, y[1]])
  expect solution.last().values[1].is_near(42.1473, 0.001)
}

test "bad new values stop the run, which names the event and keeps the old ones" {
  (values, fault) = each<(List<F64>, EventFault)>(
    ([], :wrong_count(0)),
    ([1.0, 2.0], :wrong_count(2)),
    ([F64.nan()], :not_finite(0)),
    ([F64.infinity()], :not_finite(0)),
    ([-1e-300], :out_of_bounds(0)),
  )

  problem = Problem { ..course, lower_bounds: :all(0.0) }
  stop = stopped(problem, cleared, (event, time, y) => if event == 3 {
    values
  } else {
    dosed(event, time, y)
  })

  expect stop.reason == :event_failed(EventFailure { event: 3, fault })
  expect stop.partial.events is [first] and first.event == 1
  expect stop.partial.last().time == 12.0 and stop.partial.last().values[0].is_near(30.1194, 0.005)
}

test "a change with no rule stops the run" {
  _ = stiff.solve(course, cleared) catch Stopped(stop) {
    expect "{stop}" == "stopped at time 0: event 1 gives 0 values, and not one for each variable"
    return
  }

  panic("the run finished")
}

test "the rule's own failure ends the run, whatever it is" {
  expect stiff.solve(course, cleared, (_, time, y) => {
    if time > 20.0 { fail stiff.Refusal.no_variables }
    if time < 0.0 { fail EventFault.constraints_not_met }
    y
  }) fails stiff.Refusal.no_variables

  expect stiff.solve(course, cleared, (_, time, y) => {
    if time > 20.0 { fail EventFault.constraints_not_met }
    y
  }) fails EventFault.constraints_not_met
}

test "the longest step and the limit on attempts cover the whole run" {
  problem = Problem { ..course, max_step: 0.25 }
  needed = solved(problem, cleared, dosed).effort.attempted_steps
  stop = stopped(Problem { ..problem, max_attempts: needed - 1 }, cleared, dosed)
  expect stop.reason == :out_of_attempts and stop.partial.events.size == 4
}
