// The true solution only touches a bound, but the run's own errors add up and take it beyond.

import math { pi }
import random
import stiff { Breach, Event, Problem }
import ../helpers { power_of_ten, solved, solved_with_slopes, stopped, worst_error }

const unit = Problem { start: [1.0], to: 100.0, lower_bounds: :all(0.0), upper_bounds: :all(1.0) }

test "a stock that's used up on a timetable comes to rest at zero" {
  solution = solved(Problem { ..unit, max_attempts: 1000 }, (t, _) => [-(-t).exp()])
  expect worst_error(solution, 0, t => (-t).exp()) < 1e-5
}

test "a stock comes to rest at zero though its slope says that its errors fade" {
  slope = each(-0.1, -1.0, -10.0)
  solution = solved_with_slopes(unit, (t, _) => [-(-t).exp()], (_, _) => [[slope]])
  expect worst_error(solution, 0, t => (-t).exp()) < 1e-5
}

test "a stock comes to rest at zero after an event tops it up, scales it or leaves it alone" {
  ((dose, times), when) = (each((0.0, 1.0), (0.001, 1.0), (0.0, 2.0)), each(1.0, 5.0))
  lacking = (-when).exp() - ((-when).exp() - dose) / times
  events: List<Event> = [Event { when: :time(when), action: :change }]
  problem = Problem { ..unit, start: [1.0 - lacking], events }
  _ = solved(problem, (t, _) => [-(-t).exp()], (_, _, y) => [times * y[0] + dose])
}

test "a wave touches both of its bounds again and again" {
  problem = Problem { ..unit, start: [0.0], lower_bounds: :all(-1.0), max_attempts: 2000 }
  expect worst_error(solved(problem, (t, _) => [t.cos()]), 0, t => t.sin()) < 3e-5
}

test "a run may end just as it reaches a bound" {
  _ = solved(Problem { ..unit, to: 1.0, max_attempts: 1000 }, (t, _) => [-2.0 * t])
}

test "a stock may run out just as its drain is switched off" {
  events: List<Event> = [Event { when: :time(1.0) }]
  problem = Problem { start: [1.0], to: 9.0, lower_bounds: :all(0.0), events }
  expect solved(problem, (t, _) => [if t < 1.0 { -2.0 * t } else { 0.0 }]).last().values[0] < 1e-5
}

test "a touch isn't excused once the run has been excused 10,000 tolerances" {
  problem = Problem { start: [0.0], to: 100.0, lower_bounds: :all(0.0), max_attempts: 15_000 }
  stop = stopped(problem, (t, _) => [t.sin()])
  expect stop.reason == :out_of_bounds(Breach { variable: 0, bound: 0.0 })
  expect stop.partial.last().time > 3.0 * pi
}

// Each falls from 1 and reaches 0, or nears it, by time 30.
type Curve = exponential | bell | half_wave | trough

// Its value and its rate.
fn Curve.at(self, t: F64) -> (F64, F64) {
  match self {
    :exponential => ((-t).exp(), -(-t).exp())
    :bell => ((-t * t).exp(), -2.0 * t * (-t * t).exp())
    :half_wave => if t < pi { (0.5 + 0.5 * t.cos(), -0.5 * t.sin()) } else { (0.0, 0.0) }
    :trough => (0.5 + 0.5 * (t / 6.0).cos(), -(t / 6.0).sin() / 12.0)
  }
}

test "a curve that touches its bound is finished, and one that's a little too big is stopped" (
  curve: Curve,
  is_upper: Bool,
  is_too_big: Bool,
  seed: u32,
) {
  var rng = random.new(seed)
  (size, lifetime) = (power_of_ten(edit rng, -1.0, 0.0), power_of_ten(edit rng, -3.0, 3.0))
  (bound, inward) = (F64(rng.below(2)), if is_upper { -1.0 } else { 1.0 })
  problem = Problem {
    start: [bound + inward * size],
    to: 30.0 * lifetime,
    lower_bounds: if is_upper { none } else { :all(bound) },
    upper_bounds: if is_upper { :all(bound) } else { none },
  }

  scale = inward * (size + if is_too_big { power_of_ten(edit rng, -4.0, -1.0) } else { 0.0 })
  if is_too_big {
    stop = stopped(problem, (t, _) => [scale * curve.at(t / lifetime).1 / lifetime])
    expect stop.reason == :out_of_bounds(Breach { variable: 0, bound })
    expect stop.partial.effort.attempted_steps < 500
    expect (scale * curve.at(stop.partial.last().time / lifetime).0).is_near(
      scale - inward * size,
      3e-5,
    )
    return
  }

  solution = solved(problem, (t, _) => [scale * curve.at(t / lifetime).1 / lifetime])
  expect worst_error(solution, 0, t => bound + scale * curve.at(t / lifetime).0) < 3e-5
}
