// A species that's exactly zero, and that nothing makes, stays absent.

import random
import stiff { Event, Problem }
import ../helpers { power_of_ten, solved, solved_with_slopes, worst_error }

test "a sterile reactor stays so, though its slopes hold the culture constant" {
  (c, has_bounds) = (each(1.0, 0.1), each(false, true))
  solution = solved_with_slopes(
    Problem {
      start: [10.0, 0.0],
      to: 200.0,
      lower_bounds: if has_bounds { :all(0.0) } else { none },
    },
    (_, y) => [0.1 * (5.0 - y[0]) - 0.2 * y[0] * y[1], 0.1 * y[0] * y[1] - 0.1 * y[1]],
    (_, y) => [[-0.1 - 0.2 * c, -0.2 * y[0]], [0.1 * c, 0.1 * y[0] - 0.1]],
  )

  expect solution.last().values[0].is_near(5.0, 1e-4)
  expect solution.points.all(point => point.values[1] == 0.0)
}

// Variables 0 and 1 are a culture's young and its adults, which live on variable 2. Variable 3 is
// their growth, which is either fixed by a constraint or quick to follow it.
fn culture(strength: F64, y: [F64]) -> List<F64> {
  [
    y[3] - 1.1 * y[0],
    y[0] - 0.1 * y[1],
    0.1 * (5.0 - y[2]) - strength * y[2] * (y[0] + y[1]),
    100.0 * (0.1 * y[2] * y[1] - y[3]),
  ]
}

fn culture_slopes(strength: F64, y: [F64]) -> List<List<F64>> {
  [
    [-1.1, 0.0, 0.0, 1.0],
    [1.0, -0.1, 0.0, 0.0],
    [-strength * y[2], -strength * y[2], -0.1 - strength * (y[0] + y[1]), 0.0],
    [0.0, 10.0 * y[2], 10.0 * y[1], -100.0],
  ]
}

type Slopes = estimated | exact | held_constant | all_a_little_off

test "no slopes bring in a culture that was never there, or that an event has killed" (
  slopes: Slopes,
  is_killed: Bool,
  has_constraint: Bool,
  has_bounds: Bool,
  seed: u32,
) {
  var rng = random.new(seed)
  (strength, flaw) = (power_of_ten(edit rng, -1.0, 2.0), 10.0.pow(-40.0 * rng.float().powi(4)))
  (since, alive) = if is_killed { (20.0 * rng.float(), 0.01) } else { (0.0, 0.0) }
  problem = Problem {
    start: [alive, alive, 10.0, if has_constraint { 0.1 + rng.float() } else { alive }],
    to: 200.0,
    algebraic: if has_constraint { [3] } else { [] },
    lower_bounds: if has_bounds { :all(0.0) } else { none },
    events: if is_killed { [Event { when: :time(since), action: :change }] } else { [] },
  }

  solution = solved_with_slopes(
    problem,
    (_, y) => culture(strength, y),
    (_, y) => match slopes {
      :estimated => List.filled(4, List.filled(4, F64.nan()))
      :exact => culture_slopes(strength, y)
      :held_constant => culture_slopes(strength, [flaw, flaw, y[2], y[3]])
      :all_a_little_off => culture_slopes(strength, y).map(row => row.map(slope => slope + flaw))
    },
    (_, _, y) => [0.0, 0.0, y[2], if has_constraint { 1.0 } else { 0.0 }],
  )

  expect solution.points.all(point => point.time < since or point.values[..2] == [0.0, 0.0])
  expect solution.last().values[2].is_near(5.0, 1e-4)
}

test "species that are made do appear, all down a chain, and exact slopes still save their calls" {
  (size, is_algebraic) = (60, each(false, true))

  // Each constraint is returned in the place of a variable at the other end.
  places = List.filled_by(size, i => if is_algebraic { size - 1 - i } else { i })
  var calls = List<Int>()
  for first in [0.0, 1e-100] {
    solution = solved_with_slopes(
      Problem {
        start: List.filled(size, first),
        to: 1.0,
        algebraic: if is_algebraic { places } else { [] },
      },
      (t, y) => places.map(i => 1e15 * ((y.get(i - 1) else t) - y[i])),
      (_, _) => places.map(
        i => List.filled_by(size, j => 1e15 * F64(Int(j == i - 1) - Int(j == i)))
      ),
    )

    expect worst_error(solution, size - 1, t => t) < 1e-6
    calls.push(solution.effort.rate_calls)
  }

  expect calls[0] < calls[1] + 10
}
