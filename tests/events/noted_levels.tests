// Levels that are only noted.

import math { tau }
import stiff { Event, EventFailure, Problem, Refusal, Trigger }
import ../helpers { happenings, robertson, solved, stopped, watched_run }

fn noted(triggers: [Trigger]) -> List<Event> { triggers.map(when => Event { when }) }

test "noting a level changes no point of the run" {
  plain = Problem { start: [1.0, 0.0, 0.0], to: 1e6 }
  solution = solved(Problem { ..plain, events: noted([:falls(0, 0.5)]) }, robertson)
  expect solution.events is [only] and only.time.is_near(268.325, 0.02)

  unwatched = solved(plain, robertson)
  expect solution.points == unwatched.points and solution.effort == unwatched.effort
}

test "passing a level and returning within one step counts, but starting at it doesn't" {
  events = noted([:falls(0, 0.499), :rises(0, 0.499), :rises(0, 0.0), :rises(0, 0.501)])
  solution = solved(Problem { start: [0.0], to: 3.0, events }, (t, _) => [1.0 - t])
  [up, down] = solution.events else panic("two events happen")
  expect up.event == 1 and up.time.is_near(0.955279, 1e-4)
  expect down.event == 0 and down.time.is_near(1.044721, 1e-4)
  expect not solution.points.any(point => up.time <= point.time <= down.time)
}

test "a variable that settles on a level sets it off at most once" {
  problem = Problem { start: [0.0], to: 1000.0, events: noted([:rises(0, 1.0)]) }
  expect solved(problem, (_, y) => [1.0 - y[0]]).events.size <= 1
}

test "a level only happens again once its variable has been over a tolerance back" {
  (swing, count) = each((0.9e-3, 1), (1.1e-3, 5))
  problem = Problem {
    start: [-5e-4],
    to: 5.0,
    algebraic: [0],
    absolute_tolerance: :all(1e-3),
    max_step: 0.02,
    events: noted([:rises(0, 0.0)]),
  }

  expect solved(problem, (t, y) => [y[0] + swing * (tau * t).cos()]).events.size == count
}

test "a start that's barely short of a level reaches it only by moving there" {
  (rate, count) = each((-1.0, 0), (0.0, 0), (1.0, 1))
  problem = Problem { start: [0.0], to: 1.0, events: noted([:rises(0, 1e-12)]) }
  expect solved(problem, (_, _) => [rate]).events.size == count
}

test "a level is judged from the corrected start" {
  problem = Problem {
    start: [0.0],
    to: 1.0,
    algebraic: [0],
    events: noted([:rises(0, 1.0), :falls(0, 1.5)]),
  }

  expect happenings(solved(problem, (t, y) => [y[0] - 2.0 + t])) == [1]
}

test "a variable that can't cross its level still reaches it" {
  (has_bound, is_root) = (each(false, true), each(false, true))
  problem = Problem {
    start: [1.0],
    to: 5.0,
    lower_bounds: if has_bound { :all(0.0) } else { none },
    max_attempts: 2000,
    events: noted([:falls(0, 0.0), :falls(0, -1e-8)]),
  }

  (solution, _) = watched_run(problem, (_, y) => [
    if is_root { -y[0].sqrt() } else if y[0] > 0.0 { -0.5 } else { 0.0 },
  ])
  expect solution.events is [only] and only.event == 0 and only.time.is_near(2.0, 1e-3)
}

test "a correction that jumps over a level sets it off" {
  events = noted([:rises(1, 30.0), :time(100.0)])
  solution = solved(Problem { start: [20.0, 20.0], to: 200.0, algebraic: [1], events }, (t, y) => {
    [0.01 * (y[1] - y[0]), (if t > 100.0 { 50.0 } else { 0.0 }) - (y[1] - y[0]) - (y[1] - 20.0)]
  })

  expect solution.events.map(happened => (happened.event, happened.time))
    == [(1, 100.0), (0, 100.0)]
  expect solution.last().values[0].is_near(39.6735, 0.001)
}

const dose = Event { when: :time(1.0), action: :change }

test "the levels that a jump sets off come next, in the order listed" {
  events = noted([:rises(0, 1.0), :rises(0, 2.0)]) + [dose, dose] + noted([:rises(0, 0.5)])
  solution =
    solved(Problem { start: [0.0], to: 2.0, events }, (_, _) => [0.0], (_, _, y) => [y[0] + 1.0])
  expect happenings(solution) == [2, 0, 4, 3, 1]
}

test "each level that a jump sets off is followed at once by any that it sets off itself" {
  events = [Event { when: :rises(0, 1.0), action: :change }]
    + noted([:rises(0, 2.0), :rises(1, 1.0)])
    + [dose]
  solution = solved(
    Problem { start: [0.0, 0.0], to: 2.0, events },
    (_, _) => [0.0, 0.0],
    (event, _, y) => if event == 0 { [y[0], 5.0] } else { [3.0, y[1]] },
  )

  expect happenings(solution) == [3, 0, 2, 1] and solution.last().values == [3.0, 5.0]
  expect solution.events.all(happened => happened.time == 1.0)
}

test "a level that's reached at a set time takes its turn, whichever way that's rounded" {
  level = 1.0 + each(-1e-12, 0.0, 1e-12)
  events = noted([:rises(0, level)]) + [dose] + noted([:rises(0, level)])
  solution = solved(Problem { start: [0.0], to: 1.5, events }, (_, _) => [1.0], (_, _, _) => [0.0])
  expect happenings(solution) == [0, 1, 2] and solution.events.all(happened => happened.time == 1.0)
}

test "a level that would happen twice at one time stops the run" {
  problem = Problem { start: [0.0], to: 2.0, events: noted([:rises(0, 0.5)]) + [dose, dose, dose] }
  stop = stopped(problem, (_, _) => [0.0], (_, _, y) => [1.0 - y[0]])
  expect stop.reason == :event_failed(EventFailure { event: 0, fault: :repeated })
  expect happenings(stop.partial) == [1, 0, 2, 3]
}

test "a level has to be finite, and its variable has to exist" {
  plain = Problem { start: [0.0], to: 1.0 }
  events = noted([:time(0.5), :rises(0, each(F64.nan(), F64.infinity()))])
  expect stiff.solve(Problem { ..plain, events }, (_, _) => [0.0]) fails Refusal.event_not_finite(1)

  missing = noted([:falls(each(-1, 1), 0.0)])
  expect stiff.solve(Problem { ..plain, events: missing }, (_, _) => [
    0.0,
  ]) fails Refusal.event_without_variable(0)
}
