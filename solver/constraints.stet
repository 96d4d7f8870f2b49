// Finds the values of the algebraic variables that meet their constraints at one moment, while the
// others are held still. Unlike a step's inner solve, it may begin far from the answer.

import random
import ./bdf { Equation }
import ./lu
import ./probe
import ./problem { Problem, Variables }
import ./region { Region }
import ./residuals { Residuals, Round }
import ./slopes
import ./uneven

// Coming down an exponential takes one round for each factor of e, and floats span about 1,400.
const max_rounds = 1500

// A change of less than this many tolerances is the last.
const last_change = 0.01

// An answer that's less than this share of that change is within the slopes' error of zero.
const canceled_share = 1e-6

// Nudges are multiplied by each of these until one makes progress. The other side helps at a kink,
// and a wider nudge helps when a constraint is so far off that a small one is lost in rounding.
const nudge_scales = [1.0, -1.0, 1e3, -1e3, 1e6, -1e6, 1e9, -1e9, 1e12, -1e12, 1e15, -1e15]

// In tolerances. An answer is pushed away from zero or toward it, and then much further, for
// constraints that a search only meets roughly.
const isolating_pushes = [1.0, -1.0, 1e3, -1e3]

// A search has come back if no more than this share of the push is left.
const returned_share = 1e-3

// A search that keeps within the bounds goes no more than this share of the way to one in a round,
// since a constraint often has no value there.
const share_of_room = 0.99

// Other guesses are these shares of the way between two bounds, or these distances from a lone one.
const spread: List<(F64, F64)> = [
  (0.5, 1.0),
  (0.9, 1e3),
  (0.1, 1e-3),
  (0.999, 1e6),
  (0.001, 1e-6),
  (0.7, 30.0),
  (0.3, 0.03),
  (0.999999, 1e12),
  (0.000001, 1e-12),
]

// `singular` means that the constraints' slopes in the algebraic variables leave those undecided.
// `not_found` has the closest values that were reached.
pub type Search = found(List<F64>) | singular | not_found(List<F64>)

// The least and the most that each algebraic variable may be.
type Ranges = List<(F64, F64)>

type Progress = converged(List<F64>) | closer(List<F64>) | singular | stuck

// As `satisfy`, but it prefers a solution that's inside the bounds, or within a tolerance of them.
pub fn satisfy_within<E>(
  problem: Problem,
  variables: Variables,
  region: Region,
  time: F64,
  values: [F64],
  rates: fn(F64, [F64]) -> List<F64> fails E,
) -> Search fails E {
  free = satisfy(problem, variables, time, values, rates)
  is_bounded = problem.algebraic.any(i => region.room(i, values[i]).is_finite())
  if not is_bounded or is_inside(free, region, variables) { return free }

  for guess in guesses(problem, region, values) {
    confined = satisfy(problem, variables, time, guess, rates, region)
    if is_inside(confined, region, variables) { return confined }
  }

  free
}

fn is_inside(search: Search, region: Region, variables: Variables) -> Bool {
  search is :found(values) and variables.distance(region.nearest(values), values) <= 1.0
}

// The caller's own comes first. From there, the way may lead only to a solution outside.
fn guesses(problem: Problem, region: Region, values: [F64]) -> List<List<F64>> {
  var all: List<List<F64>> = [values]
  for (share, distance) in spread {
    unknowns = problem.algebraic.map(i => {
      (lower, upper) = (region.lower[i], region.upper[i])
      match (lower.is_finite(), upper.is_finite()) {
        (true, true) => (1.0 - share) * lower + share * upper
        (true, false) => lower + distance
        (false, true) => upper - distance
        (false, false) => values[i]
      }
    })

    all.push(placed(unknowns, problem.algebraic, values))
  }

  all
}

// Returns `values` with new values for the algebraic variables. If there's a region, the search
// keeps within it until its last, small change.
pub fn satisfy<E>(
  problem: Problem,
  variables: Variables,
  time: F64,
  values: [F64],
  rates: fn(F64, [F64]) -> List<F64> fails E,
  region: Region? = none,
) -> Search fails E {
  positions = problem.algebraic
  if positions.is_empty() { return :found(values) }

  // The search shares a step's residuals and probe, which need a step's equation. But only the
  // algebraic variables are left in, whose residuals use nothing of it but its time. So this is a
  // step of no length.
  equation = Equation { time, base: List.filled(positions.size, 0.0), gamma: 0.0 }
  algebraic = variables.only(positions)
  residuals = Residuals { equation, variables: algebraic }
  ranges = region.map(bounds => positions.map(i => (bounds.lower[i], bounds.upper[i])))
  outcome = search(residuals, ranges, positions.map(i => values[i]), (_, unknowns) => {
    results = rates(time, placed(unknowns, positions, values))
    positions.map(i => results[i])
  })

  match outcome {
    :found(unknowns) => :found(placed(unknowns, positions, values))
    :not_found(unknowns) => :not_found(placed(unknowns, positions, values))
    :singular => :singular
  }
}

// Whether the constraints decide these values, which meet them. Their slopes can't be trusted to
// say: where one constraint repeats the others, rounding leaves those not quite singular. But a
// search from nearby then ends at some other answer.
pub fn is_isolated<E>(
  problem: Problem,
  variables: Variables,
  time: F64,
  answer: [F64],
  rates: fn(F64, [F64]) -> List<F64> fails E,
) -> Bool fails E {
  var rng = random.new(0)
  for push in isolating_pushes {
    // It has to come back twice, since one uneven push may happen to miss what's undecided.
    var returns = 0
    while returns < 2 {
      var pushed = copy answer
      for i in problem.algebraic {
        share = uneven.share(edit rng).copysign(answer[i])
        pushed[i] += push * share * variables.tolerance(i, answer[i])
      }

      // Where a constraint is flat at its answer, a search may come back without being sure of it.
      again = match satisfy(problem, variables, time, pushed, rates) {
        :found(values) | :not_found(values) => values
        :singular => break
      }

      moved = List.filled_by(answer.size, i => again[i] - answer[i])
      if variables.size_of(answer, moved) > returned_share * push.abs() { break }
      returns += 1
    }

    if returns == 2 { return true }
  }

  false
}

fn placed(unknowns: [F64], positions: [Int], others: [F64]) -> List<F64> {
  var values = copy others
  for k, i in positions { values[i] = unknowns[k] }
  values
}

// From here on, there are only the algebraic variables and their constraints.
fn search<E>(
  residuals: Residuals,
  ranges: Ranges?,
  guess: [F64],
  constraints: fn(F64, [F64]) -> List<F64> fails E,
) -> Search fails E {
  var values = copy guess
  for round in 0..max_rounds {
    match improve(residuals, ranges, values, constraints) {
      :converged(answer) => return :found(answer)
      :closer(next) => values = next
      :singular if round == 0 => return :singular
      :singular | :stuck => break
    }
  }

  :not_found(values)
}

fn improve<E>(
  residuals: Residuals,
  ranges: Ranges?,
  values: [F64],
  constraints: fn(F64, [F64]) -> List<F64> fails E,
) -> Progress fails E {
  time = residuals.equation.time
  left = constraints(time, values)
  var is_singular = true
  for scale in nudge_scales {
    nudges = slopes.nudges(values, residuals.variables.absolute).map(nudge => scale * nudge)
    matrix =
      slopes.estimate(values, left, nudges, nudged => constraints(time, nudged)) else continue
    factors = lu.factor(residuals.matrix(matrix)) else continue
    is_narrow = scale.abs() == 1.0
    if is_narrow { is_singular = false }

    round = Round { values: copy values, left: copy left, change: factors.solve(left) }
    if residuals.variables.size_of(values, round.change) <= last_change {
      if not is_narrow { continue }
      if residuals.are_slight(round) or probe.confirm(residuals, round, factors, constraints) {
        return :converged(last_move(round))
      }
    } else if shortened(residuals, ranges, round, factors, constraints) is some(next) {
      return :closer(next)
    }
  }

  if is_singular { :singular } else { :stuck }
}

// A search only ever nears an answer of zero, and the trace that's left could seed a species.
fn last_move(round: Round) -> List<F64> {
  var answer = round.moved(1.0)
  for i, edit value in answer {
    if value.abs() < canceled_share * round.change[i].abs() { value = 0.0 }
  }

  answer
}

// Halves a round's change until the change that would follow it is smaller. Comparing changes, and
// not residuals, keeps the constraints' units out of it.
fn shortened<E>(
  residuals: Residuals,
  ranges: Ranges?,
  round: Round,
  factors: lu.Factors,
  constraints: fn(F64, [F64]) -> List<F64> fails E,
) -> List<F64>? fails E {
  size = residuals.variables.size_of(round.values, round.change)
  if not size.is_finite() { return none }

  var share = 1.0
  while share * size > last_change {
    var next = round.moved(share)
    if ranges is some(limits) {
      for k, (lower, upper) in limits {
        from = round.values[k]
        next[k] = min(
          max(next[k], from + share_of_room * (lower - from)),
          from + share_of_room * (upper - from),
        )
      }
    }

    following = factors.solve(constraints(residuals.equation.time, next))
    if residuals.variables.size_of(round.values, following) < size { return next }
    share /= 2.0
  }

  none
}
