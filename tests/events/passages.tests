// No event is missed or happens twice. Drawn runs are read back, and their passages of each level
// are counted again with none of the package's code.

import random
import stiff { Action, Event, Problem, Refusal, Solution, Trigger }
import ../helpers { power_of_ten, solved, tolerance_of, values_at, watched_run }

// The values in order of time, at eighths of each step and on both sides of each event.
fn samples(solution: Solution) -> List<(F64, List<F64>)> {
  var found = List<(F64, List<F64>)>()
  for happened in solution.events {
    found.extend([(happened.time, happened.before), (happened.time, happened.after)])
  }

  var before = solution.points[0].time
  for point in solution.points {
    for k in 0..8 {
      time = point.time - F64(k) / 8.0 * (point.time - before)
      found.push((time, values_at(solution, time)))
    }

    before = point.time
  }

  found.sorted_by(sample => sample.0)
}

fn expect_each_passage_once(problem: Problem, solution: Solution) {
  all = samples(solution)
  for event, listed in problem.events {
    (variable, level, direction) = match listed.when {
      :time(_) => continue
      :rises(variable, level) => (variable, level, 1.0)
      :falls(variable, level) => (variable, level, -1.0)
    }

    tolerance = tolerance_of(problem, variable, level)
    heights =
      all.map(((time, values)) => (time, direction * (values[variable] - level) / tolerance))
    times = solution.events.filter(one => one.event == event).map(one => one.time)
    var short_at: F64? = none
    for (time, height) in heights {
      if height < -1.0 { short_at = time }
      if height > 1.0 and short_at is some(since) {
        is_cut_short = solution.finished_by is not none and time == solution.last().time
        expect is_cut_short or times.any(when => since <= when <= time)
        short_at = none
      }
    }

    // The furthest that it goes back may lie between two samples.
    for k in 1..times.size {
      expect heights.any(((time, height)) => times[k - 1] <= time <= times[k] and height < -0.5)
    }
  }
}

fn drawn_level(edit rng: random.Rng) -> Trigger {
  variable = rng.below(3)
  level = if rng.chance(0.3) { 0.5 * F64(rng.below(4)) } else { 1.5 * rng.float() }
  if rng.chance(0.5) { :rises(variable, level) } else { :falls(variable, level) }
}

// A wave drives variable 0, which a fast variable follows and a constraint mirrors. Variable 3 is a
// switch. Times and levels are often round numbers, so that they tie.
fn check_drawn_run(seed: u32) {
  var rng = random.new(seed)
  from = [0.0, -2.0, 1000.0][rng.below(3)]
  relative_tolerance = power_of_ten(edit rng, -2.0, -7.0)
  var problem = Problem {
    start: [rng.float(), rng.float(), 0.0, 0.0],
    from,
    to: from + 6.0,
    algebraic: [2],
    lower_bounds: if rng.chance(0.5) { :all(0.0) } else { none },
    relative_tolerance,
    absolute_tolerance: :all(1e-3 * relative_tolerance),
    max_order: 3 + rng.below(3),
    max_attempts: 20_000,
  }

  for _ in 0..1 + rng.below(5) {
    time = from + if rng.chance(0.5) { F64(rng.below(7)) } else { 6.0 * rng.float() }
    when: Trigger = if rng.chance(0.3) { :time(time) } else { drawn_level(edit rng) }
    action: Action = if rng.chance(0.1) {
      :finish
    } else if rng.chance(0.7) {
      :change
    } else {
      :note
    }

    problem.events.push(Event { when, action })
  }

  (pace, fast) = (0.5 + 3.0 * rng.float(), power_of_ten(edit rng, 0.0, 7.0))
  plain = run(problem, pace, fast) else return

  // More levels, which are only noted, change no point.
  for _ in 0..3 { problem.events.push(Event { when: drawn_level(edit rng) }) }
  watched = run(problem, pace, fast) else return
  expect watched.points == plain.points
}

// It's none if the events chatter, or set each other off.
fn run(problem: Problem, pace: F64, fast: F64) -> Solution? {
  (solution, reason) = watched_run(
    problem,
    (t, y) => [
      1.0 + (pace * t).sin() - (1.0 + y[3]) * y[0],
      fast * (y[0] - y[1]),
      y[2] - y[0] * y[1] - 0.1 * y[3],
      0.0,
    ],
    (event, _, y) => if event % 3 == 0 {
      [y[0] + 0.5, y[1], y[2], y[3]]
    } else {
      [y[0], y[1], y[2], F64(event - 1)]
    },
  ) catch Refusal(why) {
    expect why is :chattering_events(_, _)
    return none
  }

  if reason is some(:event_failed(failure)) {
    expect failure.fault == :repeated
    expect solution.events.any(
      one => one.event == failure.event and one.time == solution.last().time
    )
    return none
  }

  expect reason is none
  expect_each_passage_once(problem, solution)
  solution
}

test "each passage of a level has its event once, among other events" (seed: u32) {
  check_drawn_run(seed)
}

test "each passage has its event once, though one float of time moves it by over a tolerance" {
  check_drawn_run(each(1_002_903, 1_100_219, 1_200_285))
}

test "a thermostat keeps its exact times, whatever its band and its tolerances" (seed: u32) {
  var rng = random.new(seed)
  (low, high) = (20.0 - 4.0 * rng.float() - 0.1, 20.0 + 4.0 * rng.float() + 0.1)
  (on, off) =
    (10.0 * ((30.0 - low) / (30.0 - high)).ln(), 10.0 * ((high - 10.0) / (low - 10.0)).ln())
  relative_tolerance = power_of_ten(edit rng, -5.0, -11.0)
  problem = Problem {
    start: [low, 1.0],
    to: 3.0 * (on + off) + on / 2.0,
    relative_tolerance,
    events: [
      Event { when: :rises(0, high), action: :change },
      Event { when: :falls(0, low), action: :change },
    ],
  }

  solution = solved(
    problem,
    (_, y) => [2.0 * y[1] - 0.1 * (y[0] - 10.0), 0.0],
    (event, _, y) => [y[0], F64(event)],
  )
  expect solution.events.size == 6 and solution.effort.attempted_steps < 1200
  var time = 0.0
  for k, happened in solution.events {
    expect (happened.time - time).is_near([on, off][k % 2], 40.0 * tolerance_of(problem, 0, 20.0))
    time = happened.time
  }
}

test "any events at all are refused, or give a run that keeps the rules" (
  start: F64,
  from: F64,
  span: F64,
  push: F64,
  dose: F64,
  events: List<(F64, Action)>,
  has_bound: Bool,
) {
  problem = Problem {
    start: [start, start],
    from,
    to: from + span.abs(),
    algebraic: [1],
    lower_bounds: if has_bound { :all(min(start, 0.0)) } else { none },
    max_attempts: 200,
    events: events.map(((time, action)) => Event { when: :time(time), action }),
  }

  _ = watched_run(
    problem,
    (_, y) => [push - y[0], y[0] - y[1]],
    (_, _, y) => [y[0] + dose, y[1]],
  ) catch Refusal(_) {
    return
  }
}
