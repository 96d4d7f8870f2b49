// The values that the caller's bounds allow.

import ./problem { Bounds, Problem, Refusal, Variables }

// A variable that goes beyond one of its bounds, and which bound that is.
pub data Breach { variable: Int, bound: F64 }

// A side that has no bound is at infinity.
pub type Region {
  pub readonly lower: List<F64>,
  pub readonly upper: List<F64>,
  pub readonly has_bounds: Bool,
}
  claim @lower.size == @upper.size
  claim every i in 0..@lower.size { @lower[i] < @upper[i] }
  claim @has_bounds
    or every i in 0..@lower.size { @lower[i] == -F64.infinity() and @upper[i] == F64.infinity() }

// The bound that the caller gave variable i, or `otherwise` if there's none.
spec fn given(bounds: Bounds?, i: Int, otherwise: F64) -> F64 {
  match bounds {
    none => otherwise
    some(:all(bound)) => bound
    some(:per_variable(listed)) => if 0 <= i < listed.size {
      listed[i] else otherwise
    } else {
      otherwise
    }
  }
}

spec fn lower_of(problem: Problem, i: Int) -> F64 {
  given(problem.lower_bounds, i, -F64.infinity())
}

spec fn upper_of(problem: Problem, i: Int) -> F64 { given(problem.upper_bounds, i, F64.infinity()) }

spec fn fits(bounds: Bounds?, size: Int) -> Bool {
  if bounds is some(:per_variable(listed)) { listed.size == size }
}

// Each variable has just the bounds that the caller gave it.
pub spec fn describes(region: Region, problem: Problem) -> Bool {
  region.lower.size == problem.start.size and every i in 0..region.lower.size {
    identical(region.lower[i], lower_of(problem, i))
      and identical(region.upper[i], upper_of(problem, i))
  }
}

// No value is outside its bounds.
pub spec fn Region.has(self, values: [F64]) -> Bool {
  values.size == @lower.size
    and every i, value in values { not (value < @lower[i]) and not (value > @upper[i]) }
}

// The same, by the caller's own words.
pub spec fn allows(problem: Problem, i: Int, value: F64) -> Bool {
  not (value < lower_of(problem, i)) and not (value > upper_of(problem, i))
}

// Refuses bounds that make no sense, or that the start is outside.
pub fn check(problem: Problem) -> Region fails Refusal {
  spec size = problem.start.size

  claim succeeds
    == (fits(problem.lower_bounds, size)
      and fits(problem.upper_bounds, size)
      and every i, value in problem.start {
        lower_of(problem, i) < upper_of(problem, i)
          and lower_of(problem, i) <= value <= upper_of(problem, i)
      })

  claim if succeeds { describes(result, problem) and result.has(problem.start) }

  lower = one_each(problem.lower_bounds, problem.start.size, -F64.infinity())
  upper = one_each(problem.upper_bounds, problem.start.size, F64.infinity())
  for i, value in problem.start {
    if not (lower[i] < upper[i]) { fail :bad_bounds(i) }
    if not (lower[i] <= value <= upper[i]) { fail :start_out_of_bounds(i) }
  }

  has_bounds = lower.any(bound => bound.is_finite()) or upper.any(bound => bound.is_finite())
  Region { lower, upper, has_bounds }
}

fn one_each(bounds: Bounds?, size: Size, otherwise: F64) -> List<F64> fails Refusal {
  match bounds {
    none => List.filled(size, otherwise)
    some(:all(bound)) => List.filled(size, bound)
    some(:per_variable(listed)) => {
      if listed.size != size { fail :wrong_bound_count }
      listed.map(bound => bound else otherwise)
    }
  }
}

// The closest values that are within the bounds.
pub fn Region.nearest(self, values: [F64]) -> List<F64> {
  require values.size == @lower.size
  claim @has(result)
  claim every i, value in values { @excludes(i, value) or identical(result[i], value) }

  List.filled_by(values.size, i => {
    if values[i] < @lower[i] {
      @lower[i]
    } else if values[i] > @upper[i] {
      @upper[i]
    } else {
      values[i]
    }
  })
}

pub fn Region.excludes(self, i: Int, value: F64) -> Bool { value < @lower[i] or value > @upper[i] }

// How far a value of variable i is from its nearer bound.
pub fn Region.room(self, i: Int, value: F64) -> F64 { min(value - @lower[i], @upper[i] - value) }

// Where a step's inner solve begins. It isn't led beyond a bound, where the step's equation may
// have a second, false solution, and where the rates needn't even be finite.
pub fn Region.guess(self, before: [F64], take predicted: List<F64>) -> List<F64> {
  var guess = take predicted
  for i, edit value in guess {
    if @excludes(i, value) { value = before[i] }
  }

  guess
}

// The rates as the steps see them, such that a variable can come to rest on a bound however they're
// written there.
pub inline fn Region.rates_at<E>(
  self,
  values: [F64],
  variables: Variables,
  rates: fn([F64]) -> List<F64> fails E,
) -> List<F64> fails E {
  results = rates(values)
  if @has_bounds and @stand_in(values, results, variables) is some(others) {
    instead = rates(others)
    if instead.all(rate => rate.is_finite()) { return instead }
  }

  results
}

// Other values whose rates should stand in for these results.
fn Region.stand_in(self, values: [F64], results: [F64], variables: Variables) -> List<F64>? {
  // Where the rates have no value beyond a bound, as with a square root, those at the bound go on.
  if not results.all(rate => rate.is_finite()) {
    inside = @nearest(values)
    return if inside == values { none } else { inside }
  }

  // One that's only switched off past the bound, as by `if y < 0`, is off at the bound too.
  var past = copy values
  for i, rate in results {
    is_leaving = (rate < 0.0 and values[i] == @lower[i]) or (rate > 0.0 and values[i] == @upper[i])
    if is_leaving and not variables.is_algebraic[i] {
      past[i] = values[i].nextafter(rate * F64.infinity())
    }
  }

  if past == values { none } else { past }
}
