// Every accepted step has to solve its own implicit equation, with an estimated error that's within
// the tolerances. Here each step of a drawn system is solved again, with exact slopes, and its
// error is estimated again, with none of the package's code.

import random
import stiff { Event, Point, Problem, Solution }
import ./helpers { power_of_ten, solved, solved_with_slopes, watched_run, worst_error_from }

// A constant plus a weighted sum of variables. A one-way factor is never below zero.
data Factor { terms: List<(Int, F64)>, constant: F64 = 0.0, is_one_way: Bool = false }

// Its size is `rate * cos(pace * time)` times its factors, until it's switched off. Each effect
// adds a multiple of that to one variable's rate, or to its constraint.
data Flow {
  rate: F64,
  factors: List<Factor> = [],
  effects: List<(Int, F64)>,
  pace: F64 = 0.0,
  until: F64 = F64.infinity(),
}

fn Factor.at(self, y: [F64]) -> F64 {
  sum = @constant + @terms.sum(((j, weight)) => weight * y[j])
  if @is_one_way { max(sum, 0.0) } else { sum }
}

// The flow's size, leaving out one factor if that's asked for.
fn Flow.at(self, time: F64, y: [F64], without: Int? = none) -> F64 {
  if time >= @until { return 0.0 }
  var size = @rate * (@pace * time).cos()
  for k, factor in @factors {
    if without != k { size *= factor.at(y) }
  }

  size
}

fn rates_of(flows: [Flow], time: F64, y: [F64]) -> List<F64> {
  var rates = List.filled(y.size, 0.0)
  for flow in flows {
    size = flow.at(time, y)
    for (i, multiple) in flow.effects { rates[i] += multiple * size }
  }

  rates
}

fn slopes_of(flows: [Flow], time: F64, y: [F64]) -> List<List<F64>> {
  var slopes = List.filled(y.size, List.filled(y.size, 0.0))
  for flow in flows {
    for k, factor in flow.factors {
      if factor.is_one_way and factor.at(y) == 0.0 { continue }
      others = flow.at(time, y, without: k)
      for (i, multiple) in flow.effects {
        for (j, weight) in factor.terms { slopes[i][j] += multiple * weight * others }
      }
    }
  }

  slopes
}

// Solves linear equations, whose right sides are the last entries of their rows.
fn eliminated(take equations: List<List<F64>>) -> List<F64> {
  var rows = take equations
  size = rows.size
  for j in 0..size {
    rows.swap(j, j + (rows[j..].find_max_by(row => row[j].abs()) else panic("a row is left")))
    pivot = copy rows[j]
    for i, edit row in rows {
      if i == j or row[j] == 0.0 { continue }
      multiple = row[j] / pivot[j]
      for k in j..=size { row[k] -= multiple * pivot[k] }
    }
  }

  List.filled_by(size, i => rows[i][size] / rows[i][i])
}

// The values at which the polynomial through them and the earlier points has the right slope.
fn exact_step(problem: Problem, flows: [Flow], earlier: [Point], end: Point) -> List<F64> {
  // That slope is the sum of these times the differences from each earlier point.
  weights = earlier.map(point => {
    var weight = 1.0 / (end.time - point.time)
    for other in earlier {
      if other.time != point.time {
        weight *= (end.time - other.time) / (point.time - other.time)
      }
    }

    weight
  })

  var y = copy end.values
  for round in 0..30 {
    var rows = slopes_of(flows, end.time, y)
    for i, rate in rates_of(flows, end.time, y) {
      rows[i].push(-rate)
      if problem.algebraic.has(i) { continue }
      for k, weight in weights {
        rows[i][i] -= weight
        rows[i][y.size] += weight * (y[i] - earlier[k].values[i])
      }
    }

    before = copy y
    for i, change in eliminated(rows) { y[i] += change }

    // Even exact slopes can be steep at first, and make a round or two look like the last.
    if round >= 2 and tolerances_apart(problem, before, y) < 0.01 { return y }
  }

  panic("the step to time {end.time} has no solution nearby")
}

fn tolerances_apart(problem: Problem, a: [F64], b: [F64]) -> F64 {
  :all(absolute) = problem.absolute_tolerance else panic("one tolerance is drawn for all")
  var furthest = 0.0
  for i, value in b {
    tolerance = absolute + problem.relative_tolerance * value.abs()
    furthest = max(furthest, (a[i] - value).abs() / tolerance)
  }

  furthest
}

// The polynomial through the points, by Neville's scheme.
fn extrapolated(points: [Point], variable: Int, time: F64) -> F64 {
  var values = points.map(point => point.values[variable])
  for span in 1..points.size {
    for k in 0..points.size - span {
      (from, to) = (points[k].time, points[k + span].time)
      values[k] = values[k + 1] + (values[k + 1] - values[k]) * (time - to) / (to - from)
    }
  }

  values[0]
}

// In tolerances. There's one more earlier point than the step's order.
fn estimated_error(problem: Problem, earlier: [Point], end: Point) -> F64 {
  step = end.time - earlier[end.order].time
  share = max(step / (end.time - earlier[0].time), 1.0 / F64(end.order + 1))
  predicted = List.filled_by(end.values.size, i => extrapolated(earlier, i, end.time))

  // The larger of the two values sets a variable's tolerance.
  var furthest = 0.0
  for i, value in end.values {
    apart = tolerances_apart(problem, [predicted[i]], [value])
    furthest = max(furthest, min(apart, tolerances_apart(problem, [value], [predicted[i]])))
  }

  share * furthest
}

fn solved_at_every_step(problem: Problem, flows: [Flow]) -> Solution {
  solution = solved(Problem { ..problem, max_attempts: 5000 }, (t, y) => rates_of(flows, t, y))
  expect_every_step_solved(problem, flows, solution)
  solution
}

fn expect_every_step_solved(problem: Problem, flows: [Flow], solution: Solution) {
  var worst = 0.0, worst_estimate = 0.0
  var origin = 0
  for n, point in solution.points {
    if n == 0 { continue }

    // A step ends at the values before any event there, and never looks back past one.
    halt = solution.events.first_where(happened => happened.time == point.time)
    end = Point { ..point, values: halt?.before else point.values }
    is_first = n == origin + 1
    expect n - end.order - Int(not is_first) >= origin
    if halt is not none { origin = n }

    exact = exact_step(problem, flows, solution.points[n - end.order..n], end)
    worst = max(worst, tolerances_apart(problem, end.values, exact))
    if is_first { continue }
    estimate = estimated_error(problem, solution.points[n - end.order - 1..n], end)
    worst_estimate = max(worst_estimate, estimate)
  }

  expect worst <= 1.0
  expect worst_estimate <= 1.001  // This estimate is rounded differently.
}

fn amount(i: Int) -> Factor { Factor { terms: [(i, 1.0)] } }

fn difference(i: Int, j: Int) -> Factor { Factor { terms: [(i, 1.0), (j, -1.0)] } }

fn reaction(rate: F64, from: [Int], to: [Int]) -> Flow {
  effects = from.map(i => (i, -1.0)) + to.map(i => (i, 1.0))
  Flow { rate, factors: from.map(amount), effects }
}

fn exchange(rate: F64, i: Int, j: Int) -> Flow {
  Flow { rate, factors: [difference(i, j)], effects: [(i, -1.0), (j, 1.0)] }
}

// The constraint that variable i equals variable j.
fn tie(i: Int, j: Int) -> Flow {
  Flow { rate: 1.0, factors: [difference(i, j)], effects: [(i, 1.0)] }
}

// Half of the problems keep the default options.
fn drawn_problem(edit rng: random.Rng, start: [F64], to: F64) -> Problem {
  if rng.chance(0.5) { return Problem { start, to } }
  relative_tolerance = power_of_ten(edit rng, -7.0, -3.0)
  absolute_tolerance: stiff.AbsoluteTolerance = :all(1e-3 * relative_tolerance)
  Problem { start, to, relative_tolerance, absolute_tolerance, max_order: 3 + rng.below(3) }
}

test "every step is solved in a network whose fast reagent runs out" (seed: u32) {
  check_network(seed)
}

test "every step is solved in a network where no amount can be negative" (seed: u32) {
  check_network(seed, has_bounds: true)
}

test "a frozen difference is noticed even where both variables are jostled by others" {
  check_network(1282257906)
}

// How a caller's slopes differ from the true ones.
type Flaw = exact | no_weak_terms | held_constant | each_a_little_off | diagonal_only

fn Flaw.slopes(self, problem: Problem, flows: [Flow], time: F64, y: [F64]) -> List<List<F64>> {
  if self is :held_constant { return slopes_of(flows, problem.from, problem.start) }
  var rows = slopes_of(flows, time, y), rng = random.new(0)
  for i, edit row in rows {
    strength = row.sum(slope => slope.abs())
    for j, edit slope in row {
      match self {
        :no_weak_terms if slope.abs() < 0.01 * strength => slope = 0.0
        :each_a_little_off => slope *= 0.8 + 0.4 * rng.float()
        :diagonal_only if i != j => slope = 0.0
        else => {}
      }
    }
  }

  rows
}

test "every step is solved with the caller's slopes, however flawed" (
  flaw: Flaw,
  has_bounds: Bool,
  seed: u32,
) {
  (problem, flows) = drawn_network(seed, has_bounds)
  solution = solved_with_slopes(
    Problem { ..problem, max_attempts: if problem.max_order == 3 { 4000 } else { 2500 } },
    (t, y) => rates_of(flows, t, y),
    (t, y) => flaw.slopes(problem, flows, t, y),
  )

  expect_every_step_solved(problem, flows, solution)
}

fn drawn_network(seed: u32, has_bounds: Bool) -> (Problem, List<Flow>) {
  var rng = random.new(seed)
  size = 3 + rng.below(3)
  start =
    [1.0] + List.filled_by(size - 1, _ => if rng.chance(0.25) { 0.0 } else { 2.0 * rng.float() })
  to = power_of_ten(edit rng, 2.0, 7.0)
  var problem = drawn_problem(edit rng, start, to)
  if has_bounds { problem.lower_bounds = :all(0.0) }

  // Variable 0 is the reagent. It reacts with the others, or lets a pair of them exchange.
  fast = power_of_ten(edit rng, 4.0, 10.0)
  var flows: List<Flow> = [reaction(fast, [0], [1])]
  for _ in 0..1 + rng.below(3) {
    (rate, i, j) =
      (fast * power_of_ten(edit rng, -1.0, 1.0), 1 + rng.below(size - 1), 1 + rng.below(size - 1))
    flows.push(
      if rng.chance(0.7) {
        reaction(rate, [0, i], [j])
      } else {
        Flow { ..exchange(rate, i, j), factors: [amount(0), difference(i, j)] }
      }
    )
  }

  for i in 1..size - 1 {
    if rng.chance(0.5) {
      flows.push(reaction(power_of_ten(edit rng, -6.0, 0.0), [i], [i + 1]))
    }
  }

  match rng.below(5) {
    // Another fast process goes on for ever.
    0 => flows.push(exchange(power_of_ten(edit rng, 2.0, 6.0), 1, 2))
    // The flows see a variable only through a constraint.
    1 => {
      hidden = rng.below(size)
      for edit flow in flows {
        for edit factor in flow.factors {
          factor.terms =
            factor.terms.map(((j, weight)) => (if j == hidden { size } else { j }, weight))
        }
      }

      flows.push(tie(size, hidden))
      problem = Problem { ..problem, start: start + [9.0], algebraic: [size] }
    }
    // The reagent removes some of a trace, far below the tolerances, that's a strong catalyst.
    2 => {
      flows.push(reaction(fast, [0, size], []))
      flows.push(reaction(power_of_ten(edit rng, -6.0, -3.0), [size], []))
      catalyzed = reaction(power_of_ten(edit rng, 3.0, 7.0), [1], [])
      flows.push(Flow { ..catalyzed, factors: [amount(size), amount(1)] })
      problem.start.push(power_of_ten(edit rng, -12.0, -9.0))
    }
    // The variables are counted from 300, as temperatures might be.
    3 => {
      for edit value in problem.start { value += 300.0 }
      if has_bounds { problem.lower_bounds = :all(300.0) }
      for edit flow in flows {
        for edit factor in flow.factors {
          factor.constant = -300.0 * factor.terms.sum(term => term.1)
        }
      }
    }
    else => {}
  }

  (problem, flows)
}

fn check_network(seed: u32, has_bounds: Bool = false) {
  (problem, flows) = drawn_network(seed, has_bounds)
  effort = solved_at_every_step(problem, flows).effort
  expect effort.attempted_steps < if problem.max_order == 3 { 4000 } else { 2500 }

  // Where a tolerance is much of an amount, the slopes really do change from one step to the next.
  is_coarse = problem.relative_tolerance * problem.start[0] > 0.01
  expect is_coarse or effort.slope_matrices <= 20 + effort.attempted_steps / 10
}

test "every step is solved when one fast flow stops and others go on" (seed: u32) {
  var rng = random.new(seed)
  var problem = drawn_problem(edit rng, [1.0, 1.0, 1.0, 1.0], 6.0)

  // Tank 0 is filled and drained in turn. It has a fast outlet, which closes.
  var flows: List<Flow> = [Flow { rate: 1.0, effects: [(0, 1.0)], pace: 0.5 + rng.float() }]
  outlet = exchange(power_of_ten(edit rng, 4.0, 9.0), 0, 1)
  flows.push(match rng.below(3) {
    0 => Flow { ..outlet, until: 1.0 + 4.0 * rng.float() }
    1 => Flow { ..outlet, factors: [Factor { ..difference(0, 1), is_one_way: true }] }
    else => Flow { ..outlet, factors: [Factor { ..amount(0), constant: -1.2, is_one_way: true }] }
  })

  // The tanks at both ends of the outlet are kept level with others.
  flows.push(exchange(power_of_ten(edit rng, 2.0, 9.0), 1, 3))
  if rng.chance(0.7) {
    flows.push(exchange(power_of_ten(edit rng, 2.0, 9.0), 0, 2))
  } else {
    flows.push(tie(2, 0))
    problem.algebraic = [2]
  }

  expect solved_at_every_step(problem, flows).effort.attempted_steps < 1500
}

test "every step is solved while a bound holds a variable back, until the run stops" (seed: u32) {
  var rng = random.new(seed)
  problem = Problem { ..drawn_problem(edit rng, [1.0, 1.0], 9.0), lower_bounds: :all(0.0) }

  // Two linked tanks are drained by a wave, which just empties them or would take a little more.
  excess = if rng.chance(0.5) { 0.0 } else { power_of_ten(edit rng, -9.0, -1.0) }
  drain = Flow { rate: 1.0 + excess, effects: [(0, -1.0), (1, -1.0)], pace: 1.0 }
  flows: List<Flow> = [drain, exchange(power_of_ten(edit rng, -3.0, 6.0), 0, 1)]
  (solution, reason) = watched_run(problem, (t, y) => rates_of(flows, t, y))
  expect reason is none | some(:out_of_bounds(_))
  expect_every_step_solved(problem, flows, solution)
}

test "every step is solved when events switch a fast flow off and on, and add to a tank" (
  seed: u32,
) {
  var rng = random.new(seed)
  var problem = drawn_problem(edit rng, [1.0, 1.0, 1.0, 1.0], 12.0)
  problem.algebraic = [2]
  problem.events = [
    Event { when: :rises(0, 1.1 + 0.1 * rng.float()), action: :change },
    Event { when: :falls(2, 0.9 + 0.1 * rng.float()), action: :change },
    Event { when: :time(12.0 * rng.float()), action: :change },
  ]

  // Tank 0 is filled and drained in turn. Variable 3 opens its outlet to tank 1.
  outlet = exchange(power_of_ten(edit rng, 2.0, 9.0), 0, 1)
  flows: List<Flow> = [
    Flow { rate: 1.0, effects: [(0, 1.0)], pace: 0.5 + rng.float() },
    Flow { ..outlet, factors: [amount(3), difference(0, 1)] },
    tie(2, 0),
  ]

  solution = solved(
    problem,
    (t, y) => rates_of(flows, t, y),
    (event, _, y) => {
      if event == 2 { [y[0], y[1] + 0.05, y[2], y[3]] } else { [y[0], y[1], y[2], F64(event)] }
    },
  )

  expect solution.events.size >= 3 and solution.effort.attempted_steps < 400 * solution.events.size
  expect_every_step_solved(problem, flows, solution)
}

test "every step is solved, and few are needed, when any well-damped spring follows a slow wave" (
  seed: u32,
) {
  check_spring(seed)
}

test "every step is solved for springs whose order goes up and down with few rejections" {
  check_spring(each(u32(6492), u32(7683)))
}

fn check_spring(seed: u32) {
  var rng = random.new(seed)
  pace = power_of_ten(edit rng, -2.0, 0.0)
  (fast, ratio) = (pace * power_of_ten(edit rng, 4.0, 6.0), power_of_ten(edit rng, -0.5, 0.7))

  // Variable 0 is its position, and variable 1 its speed.
  flows: List<Flow> = [
    Flow { rate: fast * fast, effects: [(1, 1.0)], pace },
    Flow { rate: -fast * fast, factors: [amount(0)], effects: [(1, 1.0)] },
    Flow { rate: 1.0, factors: [amount(1)], effects: [(0, 1.0), (1, -2.0 * ratio * fast)] },
  ]

  solution = solved_at_every_step(Problem { start: [0.0, 0.0], to: 10.0 / pace }, flows)
  lag = 2.0 * ratio / fast
  expect worst_error_from(1.0 / pace, solution, 0, t => (pace * (t - lag)).cos()) < 1e-5
  expect worst_error_from(1.0 / pace, solution, 1, t => -pace * (pace * (t - lag)).sin())
    < 1e-4 * pace
}
