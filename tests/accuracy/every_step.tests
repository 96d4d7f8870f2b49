// Every accepted step of a drawn system has to solve its own implicit equation, with an estimated
// error that's within the tolerances.

import random
import stiff { Event, Problem }
import ../flows {
  Factor, Flow, amount, difference, exchange, expect_every_step_solved, rates_of, reaction,
  slopes_of, solved_at_every_step, tie,
}
import ../helpers { power_of_ten, solved, solved_with_slopes, watched_run }

// Half of the problems keep the default options.
fn drawn_problem(edit rng: random.Rng, start: [F64], to: F64) -> Problem {
  if rng.chance(0.5) { return Problem { start, to } }
  relative_tolerance = power_of_ten(edit rng, -7.0, -3.0)
  absolute_tolerance: stiff.AbsoluteTolerance = :all(1e-3 * relative_tolerance)
  Problem { start, to, relative_tolerance, absolute_tolerance, max_order: 3 + rng.below(3) }
}

test "every step is solved in a network whose fast reagent runs out" (seed: u32) {
  check_network(seed)
}

test "every step is solved in a network where no amount can be negative" (seed: u32) {
  check_network(seed, has_bounds: true)
}

test "a frozen difference is noticed even where both variables are jostled by others" {
  check_network(1282257906)
}

// How a caller's slopes differ from the true ones.
type Flaw = exact | no_weak_terms | held_constant | each_a_little_off | diagonal_only

fn Flaw.slopes(self, problem: Problem, flows: [Flow], time: F64, y: [F64]) -> List<List<F64>> {
  if self is :held_constant { return slopes_of(flows, problem.from, problem.start) }
  var rows = slopes_of(flows, time, y), rng = random.new(0)
  for i, edit row in rows {
    strength = row.sum(slope => slope.abs())
    for j, edit slope in row {
      match self {
        :no_weak_terms if slope.abs() < 0.01 * strength => slope = 0.0
        :each_a_little_off => slope *= 0.8 + 0.4 * rng.float()
        :diagonal_only if i != j => slope = 0.0
        else => {}
      }
    }
  }

  rows
}

test "every step is solved with the caller's slopes, however flawed" (
  flaw: Flaw,
  has_bounds: Bool,
  seed: u32,
) {
  (problem, flows) = drawn_network(seed, has_bounds)
  solution = solved_with_slopes(
    Problem { ..problem, max_attempts: if problem.max_order == 3 { 4000 } else { 2500 } },
    (t, y) => rates_of(flows, t, y),
    (t, y) => flaw.slopes(problem, flows, t, y),
  )

  expect_every_step_solved(problem, flows, solution)
}

fn drawn_network(seed: u32, has_bounds: Bool) -> (Problem, List<Flow>) {
  var rng = random.new(seed)
  size = 3 + rng.below(3)
  start =
    [1.0] + List.filled_by(size - 1, _ => if rng.chance(0.25) { 0.0 } else { 2.0 * rng.float() })
  to = power_of_ten(edit rng, 2.0, 7.0)
  var problem = drawn_problem(edit rng, start, to)
  if has_bounds { problem.lower_bounds = :all(0.0) }

  // Variable 0 is the reagent. It reacts with the others, or lets a pair of them exchange.
  fast = power_of_ten(edit rng, 4.0, 10.0)
  var flows: List<Flow> = [reaction(fast, [0], [1])]
  for _ in 0..1 + rng.below(3) {
    (rate, i, j) =
      (fast * power_of_ten(edit rng, -1.0, 1.0), 1 + rng.below(size - 1), 1 + rng.below(size - 1))
    flows.push(
      if rng.chance(0.7) {
        reaction(rate, [0, i], [j])
      } else {
        Flow { ..exchange(rate, i, j), factors: [amount(0), difference(i, j)] }
      }
    )
  }

  for i in 1..size - 1 {
    if rng.chance(0.5) {
      flows.push(reaction(power_of_ten(edit rng, -6.0, 0.0), [i], [i + 1]))
    }
  }

  match rng.below(5) {
    // Another fast process goes on for ever.
    0 => flows.push(exchange(power_of_ten(edit rng, 2.0, 6.0), 1, 2))
    // The flows see a variable only through a constraint.
    1 => {
      hidden = rng.below(size)
      for edit flow in flows {
        for edit factor in flow.factors {
          factor.terms =
            factor.terms.map(((j, weight)) => (if j == hidden { size } else { j }, weight))
        }
      }

      flows.push(tie(size, hidden))
      problem = Problem { ..problem, start: start + [9.0], algebraic: [size] }
    }
    // The reagent removes some of a trace, far below the tolerances, that's a strong catalyst.
    2 => {
      flows.push(reaction(fast, [0, size], []))
      flows.push(reaction(power_of_ten(edit rng, -6.0, -3.0), [size], []))
      catalyzed = reaction(power_of_ten(edit rng, 3.0, 7.0), [1], [])
      flows.push(Flow { ..catalyzed, factors: [amount(size), amount(1)] })
      problem.start.push(power_of_ten(edit rng, -12.0, -9.0))
    }
    // The variables are counted from 300, as temperatures might be.
    3 => {
      for edit value in problem.start { value += 300.0 }
      if has_bounds { problem.lower_bounds = :all(300.0) }
      for edit flow in flows {
        for edit factor in flow.factors {
          factor.constant = -300.0 * factor.terms.sum(term => term.1)
        }
      }
    }
    else => {}
  }

  (problem, flows)
}

fn check_network(seed: u32, has_bounds: Bool = false) {
  (problem, flows) = drawn_network(seed, has_bounds)
  effort = solved_at_every_step(problem, flows).effort
  expect effort.attempted_steps < if problem.max_order == 3 { 4000 } else { 2500 }

  // Where a tolerance is much of an amount, the slopes really do change from one step to the next.
  is_coarse = problem.relative_tolerance * problem.start[0] > 0.01
  expect is_coarse or effort.slope_matrices <= 20 + effort.attempted_steps / 10
}

test "every step is solved when one fast flow stops and others go on" (seed: u32) {
  var rng = random.new(seed)
  var problem = drawn_problem(edit rng, [1.0, 1.0, 1.0, 1.0], 6.0)

  // Tank 0 is filled and drained in turn. It has a fast outlet, which closes.
  var flows: List<Flow> = [Flow { rate: 1.0, effects: [(0, 1.0)], pace: 0.5 + rng.float() }]
  outlet = exchange(power_of_ten(edit rng, 4.0, 9.0), 0, 1)
  flows.push(match rng.below(3) {
    0 => Flow { ..outlet, until: 1.0 + 4.0 * rng.float() }
    1 => Flow { ..outlet, factors: [Factor { ..difference(0, 1), is_one_way: true }] }
    else => Flow { ..outlet, factors: [Factor { ..amount(0), constant: -1.2, is_one_way: true }] }
  })

  // The tanks at both ends of the outlet are kept level with others.
  flows.push(exchange(power_of_ten(edit rng, 2.0, 9.0), 1, 3))
  if rng.chance(0.7) {
    flows.push(exchange(power_of_ten(edit rng, 2.0, 9.0), 0, 2))
  } else {
    flows.push(tie(2, 0))
    problem.algebraic = [2]
  }

  expect solved_at_every_step(problem, flows).effort.attempted_steps < 1500
}

test "every step is solved while a bound holds a variable back, until the run stops" (seed: u32) {
  var rng = random.new(seed)
  problem = Problem { ..drawn_problem(edit rng, [1.0, 1.0], 9.0), lower_bounds: :all(0.0) }

  // Two linked tanks are drained by a wave, which just empties them or would take a little more.
  excess = if rng.chance(0.5) { 0.0 } else { power_of_ten(edit rng, -9.0, -1.0) }
  drain = Flow { rate: 1.0 + excess, effects: [(0, -1.0), (1, -1.0)], pace: 1.0 }
  flows: List<Flow> = [drain, exchange(power_of_ten(edit rng, -3.0, 6.0), 0, 1)]
  (solution, reason) = watched_run(problem, (t, y) => rates_of(flows, t, y))
  expect reason is none | some(:out_of_bounds(_))
  expect_every_step_solved(problem, flows, solution)
}

test "every step is solved when events switch a fast flow off and on, and add to a tank" (
  seed: u32,
) {
  var rng = random.new(seed)
  var problem = drawn_problem(edit rng, [1.0, 1.0, 1.0, 1.0], 12.0)
  problem.algebraic = [2]
  problem.events = [
    Event { when: :rises(0, 1.1 + 0.1 * rng.float()), action: :change },
    Event { when: :falls(2, 0.9 + 0.1 * rng.float()), action: :change },
    Event { when: :time(12.0 * rng.float()), action: :change },
  ]

  // Tank 0 is filled and drained in turn. Variable 3 opens its outlet to tank 1.
  outlet = exchange(power_of_ten(edit rng, 2.0, 9.0), 0, 1)
  flows: List<Flow> = [
    Flow { rate: 1.0, effects: [(0, 1.0)], pace: 0.5 + rng.float() },
    Flow { ..outlet, factors: [amount(3), difference(0, 1)] },
    tie(2, 0),
  ]

  solution = solved(
    problem,
    (t, y) => rates_of(flows, t, y),
    (event, _, y) => {
      if event == 2 { [y[0], y[1] + 0.05, y[2], y[3]] } else { [y[0], y[1], y[2], F64(event)] }
    },
  )

  expect solution.events.size >= 3 and solution.effort.attempted_steps < 400 * solution.events.size
  expect_every_step_solved(problem, flows, solution)
}
