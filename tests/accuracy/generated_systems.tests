// Generated systems, against answers that owe nothing to the package.

import random
import stiff { Problem }
import ../helpers { power_of_ten, solved, worst_error }

// Two species become two others, so the total never changes.
data Reaction { from: (Int, Int), to: (Int, Int), rate: F64 }

fn network_rates(reactions: [Reaction], y: [F64]) -> List<F64> {
  var rates = List.filled(y.size, 0.0)
  for Reaction { from, to, rate } in reactions {
    flow = rate * y[from.0] * y[from.1]
    for i in [from.0, from.1] { rates[i] -= flow }
    for i in [to.0, to.1] { rates[i] += flow }
  }

  rates
}

// The classical explicit method of order 4, crawling from time 0 to 1.
fn runge_kutta(start: [F64], steps: Int, rates: fn([F64]) -> List<F64>) -> List<F64> {
  step = 1.0 / F64(steps)
  var y = copy start
  for _ in 0..steps {
    var next = copy y, slope = List.filled(y.size, 0.0)
    for (reach, weight) in [(0.0, 1.0), (0.5, 2.0), (0.5, 2.0), (1.0, 1.0)] {
      slope = rates(List.filled_by(y.size, i => y[i] + reach * step * slope[i]))
      for i in 0..y.size { next[i] += weight * step * slope[i] / 6.0 }
    }

    y = next
  }

  y
}

test "a reaction network agrees with an explicit method, with or without a constraint" (seed: u32) {
  var rng = random.new(seed)
  size = 2 + rng.below(5)
  start = List.filled_by(size, _ => 0.05 + 0.2 * rng.float())
  reactions = List.filled_by(1 + rng.below(8), _ => Reaction {
    from: (rng.below(size), rng.below(size)),
    to: (rng.below(size), rng.below(size)),
    rate: power_of_ten(edit rng, -1.0, 2.0),
  })

  wanted = runge_kutta(start, 1000, y => network_rates(reactions, y))
  problem = Problem { start, to: 1.0, relative_tolerance: 1e-8, absolute_tolerance: :all(1e-11) }
  plain = solved(problem, (_, y) => network_rates(reactions, y))

  // The first species is now fixed by the total, and begins with a wrong value.
  total = start.sum()
  guessed = Problem { ..problem, start: [9.0] + start[1..], algebraic: [0] }
  constrained = solved(guessed, (_, y) => [y.sum() - total] + network_rates(reactions, y)[1..])
  expect constrained.corrections.size == 1

  for i, value in wanted {
    expect plain.last().values[i].is_near(value, 1e-6)
    expect constrained.last().values[i].is_near(value, 1e-6)
  }
}

// Each variable is pulled toward a known curve, at a rate of up to 1e9 or by a constraint. It's
// also pushed by how far the others are from theirs, so the curves are the exact answer.
test "a coupled system of fast, slow and algebraic variables follows its known answer" (seed: u32) {
  var rng = random.new(seed)
  size = 1 + rng.below(6)
  pulls = List.filled_by(size, _ => power_of_ten(edit rng, 0.0, 9.0))
  paces = List.filled_by(size, _ => 3.0 * rng.float())
  pushes = List.filled_by(size, _ => List.filled_by(size, _ => (rng.float() - 0.5) / F64(size)))
  algebraic = List.filled_by(size, i => i).filter(_ => rng.below(3) == 0)
  tolerance = power_of_ten(edit rng, -3.0, -9.0)
  problem = Problem {
    start: List.filled_by(size, i => if algebraic.has(i) { 4.0 * rng.float() } else { 0.0 }),
    to: 3.0,
    algebraic,
    relative_tolerance: tolerance,
    absolute_tolerance: :all(tolerance),
  }

  solution = solved(problem, (t, y) => {
    off = List.filled_by(size, i => y[i] - (paces[i] * t).sin())
    List.filled_by(size, i => {
      var pull = off[i] + off[i].powi(3)
      for j, push in pushes[i] { pull += push * off[j].sin() }
      if algebraic.has(i) { pull } else { paces[i] * (paces[i] * t).cos() - pulls[i] * pull }
    })
  })

  for i, pace in paces {
    expect worst_error(solution, i, t => (pace * t).sin()) < 30.0 * tolerance
  }

  expect solution.effort.attempted_steps < 600
}
