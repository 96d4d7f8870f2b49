// Levels that change the values or finish the run.

import stiff { Correction, Event, EventFailure, Problem, Refusal, Trigger }
import ../helpers { happenings, robertson, solved, stopped, values_at }

fn changing(triggers: [Trigger]) -> List<Event> {
  triggers.map(when => Event { when, action: :change })
}

fn finishing(when: Trigger) -> List<Event> { [Event { when, action: :finish }] }

const room = Problem {
  start: [15.0, 1.0],
  to: 100.0,
  events: changing([:rises(0, 21.0), :falls(0, 19.0)]),
}

fn heated(_time: F64, y: [F64]) -> List<F64> { [2.0 * y[1] - 0.1 * (y[0] - 10.0), 0.0] }

fn switched(event: Int, _time: F64, y: [F64]) -> List<F64> { [y[0], F64(event)] }

test "a thermostat switches off and on by turns" {
  solution = solved(room, heated, switched)
  expect happenings(solution) == List.filled_by(48, k => k % 2)
  expect solution.events[0].time.is_near(5.10826, 0.001)
  expect solution.events[47].time.is_near(99.4235, 0.01)
  expect solution.last().values[0].is_near(19.6162, 0.01)
  expect solution.effort.attempted_steps < 6000
}

test "a run that's out of attempts lists the events so far" {
  stop = stopped(Problem { ..room, max_attempts: 300 }, heated, switched)
  expect stop.reason == :out_of_attempts and stop.partial.effort.attempted_steps == 300

  so_far = solved(room, heated, switched).events.filter(one => one.time <= stop.partial.last().time)
  expect not so_far.is_empty() and stop.partial.events == so_far
}

test "levels that would chatter are refused" {
  events = changing([:falls(0, 20.0), :rises(0, 20.0 + each(0.0, 3.9e-5, -3.9e-5))])
  expect stiff.solve(Problem { ..room, events }, heated, switched) fails Refusal.chattering_events(
    1,
    0,
  )
}

test "two levels are taken if they're far enough apart or on two variables, or one changes nothing" {
  other = each(
    Event { when: :falls(0, 20.0 - 4.1e-5), action: :change },
    Event { when: :falls(1, 20.0), action: :change },
    Event { when: :rises(0, 20.0), action: :change },
    Event { when: :falls(0, 20.0) },
    Event { when: :falls(0, 20.0), action: :finish },
  )

  _ = solved(
    Problem { ..room, to: 1.0, events: changing([:rises(0, 20.0)]) + [other] },
    heated,
    switched,
  )
}

test "a run finishes when half of a reagent is gone" {
  problem = Problem { start: [1.0, 0.0, 0.0], to: 1e6, events: finishing(:falls(0, 0.5)) }
  solution = solved(problem, robertson)
  expect solution.finished_by == 0 and solution.last().time.is_near(268.325, 0.02)
  expect solution.last().values[0].is_near(0.5, 1e-6) and solution.at(300.0) is none
}

test "a dose that jumps over a level finishes the run just afterward" {
  doses = changing([:time(36.0), :time(0.0), :time(60.0), :time(12.0), :time(48.0), :time(24.0)])
  problem = Problem { start: [0.0], to: 48.0, events: doses + finishing(:rises(0, 135.0)) }
  solution = solved(problem, (_, y) => [-0.1 * y[0]], (_, _, y) => [y[0] + 100.0])
  expect happenings(solution) == [1, 3, 5, 6] and solution.finished_by == 6
  expect solution.last().time == 24.0 and solution.last().values[0].is_near(139.1912, 0.005)
}

test "a run halts for a level that one step would pass and return from" {
  (when, time) = each((Trigger.rises(0, 0.499), 0.955279), (Trigger.falls(0, 0.499), 1.044721))
  solution = solved(Problem { start: [0.0], to: 3.0, events: finishing(when) }, (t, _) => [1.0 - t])
  expect solution.finished_by == 0 and solution.last().time.is_near(time, 1e-4)
}

const tank = Problem {
  start: [1.0],
  to: 3.5,
  lower_bounds: :all(0.0),
  events: changing([:falls(0, 0.0)]),
}

test "a tank is refilled each time that it falls to its bound" {
  solution = solved(tank, (_, _) => [-1.0], (_, _, _) => [1.0])
  expect solution.events.size == 3 and solution.last().values[0].is_near(0.5, 1e-5)
  for k, refill in solution.events { expect refill.time.is_near(F64(k + 1), 1e-5) }
}

test "a tank is refilled at a time so late that one float's worth drains many tolerances" {
  from = each(1e6, 1e7, 1e8, 1.8e9)
  problem = Problem { ..tank, from, to: from + 3.5 }
  solution = solved(problem, (_, y) => [-0.5 - y[0]], (_, _, _) => [1.0])
  expect solution.events.size == 3
  for refill in solution.events { expect 0.0 <= refill.before[0] <= max(1e-9, 2e-16 * from) }
}

test "a level that's reached early, for want of a nearer time, doesn't happen again as it's passed" {
  from = each(1e8, 1.8e9)
  events = changing([:falls(0, 0.0)]) + [Event { when: :falls(0, 0.0) }]
  solution =
    solved(Problem { start: [0.5], from, to: from + 20.0, events }, (t, _) => [(t - from).cos()])
  expect happenings(solution) == [0, 1, 0, 1, 0, 1]
}

test "a refill outside the bounds stops the run" {
  stop = stopped(tank, (_, _) => [-1.0], (_, _, _) => [-1.0])
  expect stop.reason == :event_failed(EventFailure { event: 0, fault: :out_of_bounds(0) })
  expect stop.partial.last().time.is_near(1.0, 1e-5)
}

test "two events that set each other off stop the run" {
  problem = Problem { ..tank, events: changing([:falls(0, 0.0), :rises(0, 0.5)]) }
  stop = stopped(problem, (_, _) => [-1.0], (event, _, _) => [1.0 - F64(event)])
  expect stop.reason == :event_failed(EventFailure { event: 0, fault: :repeated })
  expect stop.partial.last().time.is_near(1.0, 1e-5) and happenings(stop.partial) == [0, 1]
}

test "a run finishes at a level that its variable can't cross" {
  (has_bound, is_root) = (each(false, true), each(false, true))
  lower_bounds: stiff.Bounds? = if has_bound { :all(0.0) } else { none }
  problem = Problem { ..tank, lower_bounds, events: finishing(:falls(0, 0.0)) }
  solution = solved(problem, (_, y) => [
    if is_root { -y[0].sqrt() } else if y[0] > 0.0 { -0.5 } else { 0.0 },
  ])
  expect solution.finished_by == 0 and solution.last().time.is_near(2.0, 1e-3)
}

test "an algebraic variable's level switches a heater, which makes it jump" {
  problem = Problem {
    start: [20.0, 45.0, 50.0],
    to: 200.0,
    algebraic: [1],
    events: changing([:rises(1, 50.0)]),
  }

  solution = solved(
    problem,
    (_, y) => [0.01 * (y[1] - y[0]), y[2] - (y[1] - y[0]) - (y[1] - 20.0), 0.0],
    (_, _, y) => [y[0], y[1], 0.0],
  )

  expect solution.events is [only]
    and only.time.is_near(200.0 * 1.25.ln(), 0.01)
    and only.after[1].is_near(25.0, 1e-4)
}

test "an algebraic variable can't jump merely at a level, but can by that level's change" {
  problem = Problem {
    start: [0.0, 0.0],
    to: 2.0,
    algebraic: [1],
    events: [Event { when: :rises(0, 1.0) }],
  }

  stop = stopped(problem, (_, y) => [1.0, y[1] - if y[0] < 1.0 { 0.0 } else { 1.0 }])
  expect stop.partial.last().time.is_near(1.0, 1e-5)

  // Variable 2 is a switch.
  solution = solved(
    Problem { ..problem, start: [0.0, 0.0, 0.0], events: changing([:rises(0, 1.0)]) },
    (_, y) => [1.0, y[1] - y[2], 0.0],
    (_, _, y) => [y[0], y[1], 1.0],
  )

  for i, value in [2.0, 1.0, 1.0] { expect solution.last().values[i].is_near(value, 1e-6) }
  expect solution.events is [only]
    and only.corrections is [Correction { variable: 1, given, corrected }]
    and given == 0.0
    and corrected.is_near(1.0, 1e-6)
}

test "events at one level go in the order listed, and each happens though the first has moved it" {
  events = [Event { when: :falls(0, 0.0) }]
    + tank.events
    + [Event { when: :falls(0, 0.0) }]
    + finishing(:falls(0, 0.0))
    + tank.events
  lower_bounds: stiff.Bounds? = if each(false, true) { :all(0.0) } else { none }
  solution =
    solved(Problem { ..tank, events, lower_bounds }, (_, y) => [-1.0 - y[0]], (_, _, _) => [1.0])
  expect happenings(solution) == [0, 1, 2, 3]
  expect solution.events.all(happened => happened.time == solution.last().time)
  expect solution.events[2].before == [1.0]
}

test "a level that's reached just at the end still happens" {
  solution = solved(Problem { ..tank, to: 1.0 }, (_, _) => [-1.0], (_, _, _) => [1.0])
  expect solution.events is [only] and only.time == 1.0 and values_at(solution, 1.0) == [1.0]
}

test "a run that carries on from a finish doesn't finish there again" {
  problem = Problem { ..room, events: finishing(:rises(0, 15.0 + 0.25 * F64(each(1..40)))) }
  end = solved(problem, heated).last()
  expect solved(Problem { ..problem, start: end.values, from: end.time }, heated).finished_by
    is none
}
