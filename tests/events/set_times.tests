// Events at set times, where the rates may jump.

import random
import stiff { Correction, Event, EventFailure, Problem, Refusal }
import ../helpers { power_of_ten, solved, stopped, values_at, worst_error }

fn noted(times: [F64]) -> List<Event> { times.map(time => Event { when: :time(time) }) }

// Whether a time is past a jump, whose own instant may be on either side.
fn is_past(time: F64, jump: F64, is_included: Bool) -> Bool {
  time > jump or (time == jump and is_included)
}

test "an hour's dose in a day all arrives, whether or not it includes its ends" {
  (has_start, has_end) = (each(false, true), each(false, true))
  solution = solved(Problem { start: [0.0], to: 24.0, events: noted([12.0, 13.0]) }, (t, _) => {
    [if is_past(t, 12.0, has_start) and not is_past(t, 13.0, not has_end) { 1.0 } else { 0.0 }]
  })

  expect solution.events.map(happened => (happened.event, happened.time)) == [(0, 12.0), (1, 13.0)]
  expect solution.points.all(point => point.time > 12.0 or point.values == [0.0])
  expect values_at(solution, 12.0.nextafter(0.0)) == [0.0]
  expect solution.last().values[0].is_near(1.0, 1e-6)
}

test "a fast process that's set going late is followed briskly" {
  is_included = each(false, true)
  solution = solved(Problem { start: [0.0], to: 2e4, events: noted([1e4]) }, (t, y) => {
    [1000.0 * (F64(Int(is_past(t, 1e4, is_included))) - y[0])]
  })

  expect solution.effort.attempted_steps < 500
  expect values_at(solution, 10_000.001)[0].is_near(0.632121, 1e-4)
}

const room = Problem {
  start: [20.0, 20.0],
  to: 200.0,
  algebraic: [1],
  events: [Event { when: :time(100.0) }],
}

// A heater on a wall that has no mass.
fn heated(is_on: Bool, y: [F64]) -> List<F64> {
  (air, wall, heat) = (y[0], y[1], if is_on { 50.0 } else { 0.0 })
  [0.01 * (wall - air), heat - (wall - air) - (wall - 20.0)]
}

test "an algebraic variable jumps at a set time, and that's reported" {
  (is_included, bad_start) = (each(false, true), each(stiff.BadStart.all))
  solution =
    solved(Problem { ..room, bad_start }, (t, y) => heated(is_past(t, 100.0, is_included), y))
  expect solution.corrections.is_empty()
  expect solution.events is [only]
    and only.corrections is [Correction { variable: 1, given, corrected }]
    and (given, only.before, only.after) == (20.0, [20.0, 20.0], [20.0, corrected])
    and corrected.is_near(45.0, 1e-6)
  expect values_at(solution, 99.999) == [20.0, 20.0]
  expect solution.last().values[0].is_near(39.6735, 0.001)
}

test "a jump at a set time at the start is the start's correction, and sets off no level" {
  problem = Problem {
    ..room,
    events: [Event { when: :time(0.0) }, Event { when: :rises(1, 30.0) }],
  }

  solution = solved(problem, (t, y) => heated(t > 0.0, y))
  expect solution.corrections is [Correction { variable: 1, given, corrected }]
    and given == 20.0
    and corrected.is_near(45.0, 1e-6)
  expect solution.events is [only] and only.event == 0 and only.corrections.is_empty()
  expect solution.last().values[0].is_near(51.606, 0.001)

  strict = Problem { ..problem, bad_start: :refuse }
  _ = stiff.solve(strict, (t, y) => heated(t > 0.0, y)) catch Refusal(why) {
    expect why == :inconsistent_start(solution.corrections)
    return
  }

  panic("the start was taken")
}

test "the values are corrected at a set time that finishes the run" {
  problem = Problem { ..room, events: [Event { when: :time(100.0), action: :finish }] }
  solution = solved(problem, (t, y) => heated(t > 100.0, y))
  end = solution.last()
  expect solution.finished_by == 0 and end.time == 100.0
  expect end.values[0].is_near(20.0, 1e-6) and end.values[1].is_near(45.0, 1e-6)
  expect solution.events is [only]
    and only.corrections is [Correction { variable: 1, given, corrected }]
    and (given, corrected) == (20.0, end.values[1])
}

test "the run is the very same whichever side an instant has, even at an end or beside another" {
  jump = each(-50.0, 0.0, 0.3, 200.0)
  times = [jump, jump.nextafter(each(-1e3, jump, 1e3))]
  problem = Problem { ..room, from: -50.0, events: noted(times) }
  expect solved(problem, (t, y) => heated(t >= jump, y))
    == solved(problem, (t, y) => heated(t > jump, y))
}

test "a jump may be off its set time by rounding" {
  problem = Problem { ..room, to: 5.0, events: noted(List.filled_by(51, k => 0.1 * F64(k))) }
  solution = solved(problem, (t, y) => heated((t / 0.1).floor().floor_mod(2.0) == 1.0, y))
  expect solution.events.size == 50
  expect solution.events[1..].all(happened => happened.corrections.size == 1)
}

test "a set time that's one float past the end still allows for a jump there" {
  events = noted([1.0, 2.0, 3.0].map(k => k * 0.1))
  problem = Problem { start: [0.0, 0.0], to: 0.3, algebraic: [1], events }
  solution = solved(problem, (t, y) => [y[1], y[1] - (10.0 * t).floor()])
  expect solution.events.size == 2 and solution.last().values[0].is_near(0.3, 1e-6)
}

test "a set time that's one float before the start still allows for a jump there" {
  problem = Problem {
    start: [0.0, 0.0],
    from: 3.0 * 0.1,
    to: 1.0,
    algebraic: [1],
    events: noted([0.3]),
  }

  solution = solved(problem, (t, y) => [y[1], y[1] - F64(Int(t > problem.from))])
  expect solution.events.is_empty() and solution.last().values[0].is_near(0.7, 1e-6)
}

test "a set time that's outside any end by rounding gives the points that one at that end does" (
  is_at_start: Bool,
  is_included: Bool,
  seed: u32,
) {
  var rng = random.new(seed)
  from = (2.0 * rng.float() - 1.0) * power_of_ten(edit rng, 0.0, 6.0)
  problem = Problem { ..room, from, to: from + 1.0 + rng.float() }
  (end, outward) = if is_at_start { (from, -1e9) } else { (problem.to, 1e9) }
  jump = end.nextafter([end, outward, -outward][rng.below(3)])
  var outside = end
  for _ in 0..=rng.below(4) { outside = outside.nextafter(outward) }

  [at_end, beyond] = [end, outside].map(time => {
    solved(
      Problem { ..problem, events: noted([time]) },
      (t, y) => heated(is_past(t, jump, is_included), y),
    )
  }) else panic("there are two")

  expect beyond.events.is_empty()
  expect (beyond.points, beyond.corrections) == (at_end.points, at_end.corrections)
}

test "a set time that's past the end by more than rounding doesn't excuse a jump there" {
  problem = Problem { ..room, events: noted([200.0 + 1e-9]) }
  expect stopped(problem, (t, y) => heated(t >= 200.0, y)).reason is :step_too_small(_)
}

test "a fast input can begin and end at times so late that rounding them matters" {
  (from, to) = (1.8e9, 1.8e9 + 2.0)
  problem = Problem {
    start: [0.0],
    from: from - 1.0,
    to: to + 1.0,
    algebraic: [0],
    events: noted([from, to]),
  }

  solution = solved(problem, (t, y) => [y[0] - max(t - from, 0.0) * max(to - t, 0.0)])
  expect solution.events.all(happened => happened.corrections.is_empty())
  expect values_at(solution, from + 0.5)[0].is_near(0.75, 1e-5)
}

test "the order comes down for a set time wherever it is, at no cost in accuracy" {
  time = each(-1.0, 0.0, 1e-300, 5e-324, 2.5, 10.0.nextafter(0.0))
  problem = Problem { start: [(-3.0).sin()], from: -3.0, to: 10.0, events: noted([time]) }
  solution = solved(problem, (t, y) => [t.cos() + t.sin() - y[0]])
  expect solution.events is [only] and only.time == time and only.before == only.after
  expect solution.points.any(point => point.time < time and point.order == 5)
  expect worst_error(solution, 0, t => t.sin()) < 1e-5
}

test "a set time at the start happens, but not one at the end or in an empty span" {
  problem = Problem { start: [1.0], to: 1.0, events: noted([1.0, 0.0, -1.0, -0.0]) }
  expect solved(problem, (_, _) => [1.0]).events.map(happened => happened.event) == [1, 3]
  expect solved(Problem { ..problem, to: 0.0 }, (_, _) => [1.0]).events.is_empty()
}

test "a run stops at a set time if it can't go on from there, and names the event" {
  (fault, rates) = each(
    (stiff.EventFault.constraints_not_met, [0.0, 1.0]),
    (stiff.EventFault.rate_not_finite(0), [F64.nan(), 0.0]),
    (stiff.EventFault.rate_not_finite(1), [0.0, F64.nan()]),
  )

  stop = stopped(room, (t, y) => [
    if t < 100.0 { 0.0 } else { rates[0] },
    (y[1] - 20.0) * (y[1] - 19.0) + if t < 100.0 { 0.0 } else { rates[1] },
  ])
  expect stop.reason == :event_failed(EventFailure { event: 0, fault })
  expect stop.partial.last().time == 100.0 and stop.partial.last().values == [20.0, 20.0]

  capped = stopped(Problem { ..room, upper_bounds: :all(40.0) }, (t, y) => heated(t > 100.0, y))
  expect "{capped}" == "stopped at time 100: event 0 puts variable 1 outside its bounds"
}

test "a set time has to be finite" {
  events = noted([1.0, each(F64.nan(), F64.infinity(), -F64.infinity())])
  expect stiff.solve(
    Problem { ..room, events },
    (_, y) => heated(false, y),
  ) fails Refusal.event_not_finite(1)
}
