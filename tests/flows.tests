// Systems that are built from flows, so that their exact slopes are known. Each step of one can
// then be solved again, and its error estimated again, with none of the package's code.

import stiff { Point, Problem, Solution }
import ./helpers { solved }

// A constant plus a weighted sum of variables. A one-way factor is never below zero.
pub data Factor { terms: List<(Int, F64)>, constant: F64 = 0.0, is_one_way: Bool = false }

// Its size is `rate * cos(pace * time)` times its factors, until it's switched off. Each effect
// adds a multiple of that to one variable's rate, or to its constraint.
pub data Flow {
  rate: F64,
  factors: List<Factor> = [],
  effects: List<(Int, F64)>,
  pace: F64 = 0.0,
  until: F64 = F64.infinity(),
}

fn Factor.at(self, y: [F64]) -> F64 {
  sum = @constant + @terms.sum(((j, weight)) => weight * y[j])
  if @is_one_way { max(sum, 0.0) } else { sum }
}

// The flow's size, leaving out one factor if that's asked for.
fn Flow.at(self, time: F64, y: [F64], without: Int? = none) -> F64 {
  if time >= @until { return 0.0 }
  var size = @rate * (@pace * time).cos()
  for k, factor in @factors {
    if without != k { size *= factor.at(y) }
  }

  size
}

pub fn rates_of(flows: [Flow], time: F64, y: [F64]) -> List<F64> {
  var rates = List.filled(y.size, 0.0)
  for flow in flows {
    size = flow.at(time, y)
    for (i, multiple) in flow.effects { rates[i] += multiple * size }
  }

  rates
}

pub fn slopes_of(flows: [Flow], time: F64, y: [F64]) -> List<List<F64>> {
  var slopes = List.filled(y.size, List.filled(y.size, 0.0))
  for flow in flows {
    for k, factor in flow.factors {
      if factor.is_one_way and factor.at(y) == 0.0 { continue }
      others = flow.at(time, y, without: k)
      for (i, multiple) in flow.effects {
        for (j, weight) in factor.terms { slopes[i][j] += multiple * weight * others }
      }
    }
  }

  slopes
}

// Solves linear equations, whose right sides are the last entries of their rows.
fn eliminated(take equations: List<List<F64>>) -> List<F64> {
  var rows = take equations
  size = rows.size
  for j in 0..size {
    rows.swap(j, j + (rows[j..].find_max_by(row => row[j].abs()) else panic("a row is left")))
    pivot = copy rows[j]
    for i, edit row in rows {
      if i == j or row[j] == 0.0 { continue }
      multiple = row[j] / pivot[j]
      for k in j..=size { row[k] -= multiple * pivot[k] }
    }
  }

  List.filled_by(size, i => rows[i][size] / rows[i][i])
}

// The values at which the polynomial through them and the earlier points has the right slope.
fn exact_step(problem: Problem, flows: [Flow], earlier: [Point], end: Point) -> List<F64> {
  // That slope is the sum of these times the differences from each earlier point.
  weights = earlier.map(point => {
    var weight = 1.0 / (end.time - point.time)
    for other in earlier {
      if other.time != point.time {
        weight *= (end.time - other.time) / (point.time - other.time)
      }
    }

    weight
  })

  var y = copy end.values
  for round in 0..30 {
    var rows = slopes_of(flows, end.time, y)
    for i, rate in rates_of(flows, end.time, y) {
      rows[i].push(-rate)
      if problem.algebraic.has(i) { continue }
      for k, weight in weights {
        rows[i][i] -= weight
        rows[i][y.size] += weight * (y[i] - earlier[k].values[i])
      }
    }

    before = copy y
    for i, change in eliminated(rows) { y[i] += change }

    // Even exact slopes can be steep at first, and make a round or two look like the last.
    if round >= 2 and tolerances_apart(problem, before, y) < 0.01 { return y }
  }

  panic("the step to time {end.time} has no solution nearby")
}

fn tolerances_apart(problem: Problem, a: [F64], b: [F64]) -> F64 {
  :all(absolute) = problem.absolute_tolerance else panic("one tolerance is drawn for all")
  var furthest = 0.0
  for i, value in b {
    tolerance = absolute + problem.relative_tolerance * value.abs()
    furthest = max(furthest, (a[i] - value).abs() / tolerance)
  }

  furthest
}

// The polynomial through the points, by Neville's scheme.
fn extrapolated(points: [Point], variable: Int, time: F64) -> F64 {
  var values = points.map(point => point.values[variable])
  for span in 1..points.size {
    for k in 0..points.size - span {
      (from, to) = (points[k].time, points[k + span].time)
      values[k] = values[k + 1] + (values[k + 1] - values[k]) * (time - to) / (to - from)
    }
  }

  values[0]
}

// In tolerances. There's one more earlier point than the step's order.
fn estimated_error(problem: Problem, earlier: [Point], end: Point) -> F64 {
  step = end.time - earlier[end.order].time
  share = max(step / (end.time - earlier[0].time), 1.0 / F64(end.order + 1))
  predicted = List.filled_by(end.values.size, i => extrapolated(earlier, i, end.time))

  // The larger of the two values sets a variable's tolerance.
  var furthest = 0.0
  for i, value in end.values {
    apart = tolerances_apart(problem, [predicted[i]], [value])
    furthest = max(furthest, min(apart, tolerances_apart(problem, [value], [predicted[i]])))
  }

  share * furthest
}

pub fn solved_at_every_step(problem: Problem, flows: [Flow]) -> Solution {
  solution = solved(Problem { ..problem, max_attempts: 5000 }, (t, y) => rates_of(flows, t, y))
  expect_every_step_solved(problem, flows, solution)
  solution
}

pub fn expect_every_step_solved(problem: Problem, flows: [Flow], solution: Solution) {
  var worst = 0.0, worst_estimate = 0.0
  var origin = 0
  for n, point in solution.points {
    if n == 0 { continue }

    // A step ends at the values before any event there, and never looks back past one.
    halt = solution.events.first_where(happened => happened.time == point.time)
    end = Point { ..point, values: halt?.before else point.values }
    is_first = n == origin + 1
    expect n - end.order - Int(not is_first) >= origin
    if halt is not none { origin = n }

    exact = exact_step(problem, flows, solution.points[n - end.order..n], end)
    worst = max(worst, tolerances_apart(problem, end.values, exact))
    if is_first { continue }
    estimate = estimated_error(problem, solution.points[n - end.order - 1..n], end)
    worst_estimate = max(worst_estimate, estimate)
  }

  expect worst <= 1.0
  expect worst_estimate <= 1.001  // This estimate is rounded differently.
}

pub fn amount(i: Int) -> Factor { Factor { terms: [(i, 1.0)] } }

pub fn difference(i: Int, j: Int) -> Factor { Factor { terms: [(i, 1.0), (j, -1.0)] } }

pub fn reaction(rate: F64, from: [Int], to: [Int]) -> Flow {
  effects = from.map(i => (i, -1.0)) + to.map(i => (i, 1.0))
  Flow { rate, factors: from.map(amount), effects }
}

pub fn exchange(rate: F64, i: Int, j: Int) -> Flow {
  Flow { rate, factors: [difference(i, j)], effects: [(i, -1.0), (j, 1.0)] }
}

// The constraint that variable i equals variable j.
pub fn tie(i: Int, j: Int) -> Flow {
  Flow { rate: 1.0, factors: [difference(i, j)], effects: [(i, 1.0)] }
}
