// What the caller asks for, and the reasons for turning it down.

// Backward differences above order 6 are unstable, and order 6 is stable for too few stiff systems.
pub const highest_order = 5

// Below this, the rounding in a step is mistaken for its error.
pub const smallest_relative_tolerance = 1e-13

pub type Order = Int where 1 <= it <= highest_order

// The size below which a variable's value doesn't matter: one for all of them, or one for each.
pub type AbsoluteTolerance = all(F64) | per_variable(List<F64>)

// The least or the most that variables can be: one bound for all of them, or a place for each.
pub type Bounds = all(F64) | per_variable(List<F64?>)

// What to do with starting values that break a constraint.
pub type BadStart = correct | refuse

// A value that broke a constraint, and the value that meets it.
pub data Correction { variable: Int, given: F64, corrected: F64 }

pub Correction is Shown {
  fn text(self) -> Text { "variable {@variable} from {@given} to {@corrected}" }
}

// When an event happens: at a set time, or when a variable, by its position, reaches a level.
pub type Trigger = time(F64) | rises(Int, F64) | falls(Int, F64)

// What it does. New values come from the rule that's passed to `solve`.
pub type Action = note | change | finish

pub data Event { when: Trigger, action: Action = :note }

// Whether the values or the rates may jump at it.
internal fn Event.is_upsetting(self) -> Bool { @when is :time(_) or @action is :change }

pub data Problem {
  // The value of each variable at the time `from`.
  start: List<F64>,
  from: F64 = 0.0,
  to: F64,
  // The positions of the variables that are fixed by a constraint. In their places, the rate
  // function returns amounts that have to be zero.
  algebraic: List<Int> = [],
  bad_start: BadStart = :correct,
  // A value may equal its bound. `lower_bounds: :all(0.0)` says that nothing is ever negative.
  lower_bounds: Bounds? = none,
  upper_bounds: Bounds? = none,
  // Each step's estimated error in each variable y is held within absolute + relative * |y|.
  relative_tolerance: F64 = 1e-6,
  absolute_tolerance: AbsoluteTolerance = :all(1e-9),
  // Set this to less than the briefest pulse that has no event, so that no step jumps over it.
  max_step: F64? = none,
  // Orders 1 and 2 are stable for every decaying system. Higher ones take longer steps, but can be
  // held back by a fast oscillation that's barely damped.
  max_order: Order = highest_order,
  // The run stops once it has attempted this many steps, so that a rate which chatters can't fill
  // the memory. A long run that's sound may need more, or `none` for no limit.
  max_attempts: Size? = 1_000_000,
  // Each is known by its position here.
  events: List<Event> = [],
}

// Why a problem was turned down before its first step. A number is a variable's position, or an
// event's in the cases that say so.
pub type Refusal =
  | no_variables
  | start_not_finite(Int)
  | bad_time_span
  | bad_relative_tolerance
  | bad_absolute_tolerance(Int)
  | wrong_tolerance_count
  | bad_max_step
  | no_such_variable(Int)
  | repeated_variable(Int)
  | wrong_bound_count
  | bad_bounds(Int)
  | start_out_of_bounds(Int)
  | correction_out_of_bounds(Int)
  | rate_not_finite(Int)
  | inconsistent_start(List<Correction>)
  | constraints_singular
  | constraints_not_met
  | event_not_finite(Int)
  | event_without_variable(Int)
  | chattering_events(Int, Int)

pub Refusal is Shown {
  fn text(self) -> Text {
    match self {
      :no_variables => "there are no starting values"
      :start_not_finite(i) => "the starting value of variable {i} isn't finite"
      :bad_time_span => "the time span has to be finite, and `to` can't be before `from`"
      :bad_relative_tolerance => {
        "relative_tolerance has to be at least {smallest_relative_tolerance}, and less than 1"
      }
      :bad_absolute_tolerance(i) => {
        "the absolute tolerance of variable {i} has to be finite and more than 0"
      }
      :wrong_tolerance_count => "there has to be one absolute tolerance for each variable"
      :bad_max_step => "max_step is too short to move the time forward"
      :no_such_variable(i) => "`algebraic` lists variable {i}, which doesn't exist"
      :repeated_variable(i) => "`algebraic` lists variable {i} twice"
      :wrong_bound_count => "a list of bounds has to have one place for each variable"
      :bad_bounds(i) =>
        "the bounds of variable {i} have to be numbers, with the lower below the upper"
      :start_out_of_bounds(i) => "the starting value of variable {i} is outside its bounds"
      :correction_out_of_bounds(i) =>
        "the constraints put variable {i} outside its bounds at the start"
      :rate_not_finite(i) => "the rate function's result for variable {i} isn't finite at the start"
      :inconsistent_start(needed) => {
        changes = needed.map(correction => "{correction}").join(", and ")
        "the starting values break a constraint, which would be met by changing {changes}"
      }
      :constraints_singular => {
        "the constraints don't fix the algebraic variables at the start, to within the tolerances"
      }
      :constraints_not_met => {
        "no starting values were found that meet the constraints to within the tolerances"
      }
      :event_not_finite(i) => "the time or level of event {i} isn't finite"
      :event_without_variable(i) => "event {i} waits for a variable that doesn't exist"
      :chattering_events(rising, falling) => {
        "events {rising} and {falling} would chatter, since their levels are within two tolerances"
      }
    }
  }
}

// A problem's variables, once they've been checked, and how closely each has to be followed.
pub type Variables {
  pub readonly is_algebraic: List<Bool>,
  pub readonly absolute: List<F64>,
  pub readonly relative: F64,
}

// The shortest step from `time` that isn't mostly rounding.
pub fn shortest_step(time: F64) -> F64 {
  max(4.0 * F64.epsilon() * time.abs(), F64.smallest_normal())
}

// Each variable has the tolerances that the caller gave it, and is algebraic just if it's listed.
pub spec fn describes(variables: Variables, problem: Problem) -> Bool {
  identical(variables.relative, problem.relative_tolerance)
    and variables.absolute.size == problem.start.size
    and variables.is_algebraic.size == problem.start.size
    and every i, is_algebraic in variables.is_algebraic { is_algebraic == problem.algebraic.has(i) }
    and match problem.absolute_tolerance {
      :all(given) => every tolerance in variables.absolute { identical(tolerance, given) }
      :per_variable(given) => identical(variables.absolute, given)
    }
}

pub spec fn makes_sense(problem: Problem) -> Bool {
  Problem { start, from, to, algebraic, .. } = problem
  start.size > 0
    and every value in start { value.is_finite() }
    and from <= to
    and (to - from).is_finite()
    and if problem.max_step is some(step) { step >= shortest_step(max(from.abs(), to.abs())) }
    and 1e-13 <= problem.relative_tolerance < 1.0
    and match problem.absolute_tolerance {
      :all(given) => 0.0 < given < F64.infinity()
      :per_variable(given) => {
        given.size == start.size and every one in given { 0.0 < one < F64.infinity() }
      }
    }
    and every k, i in algebraic { 0 <= i < start.size and not algebraic[..k].has(i) }
}

// Refuses a problem that makes no sense, and otherwise describes its variables.
pub fn check(problem: Problem) -> Variables fails Refusal {
  claim succeeds == makes_sense(problem)
  claim if succeeds { describes(result, problem) }

  Problem { start, from, to, .. } = problem
  if start.is_empty() { fail :no_variables }
  if start.find_where(value => not value.is_finite()) is some(i) { fail :start_not_finite(i) }
  if not (from <= to and (to - from).is_finite()) { fail :bad_time_span }
  if problem.max_step is some(step) and not (step >= shortest_step(max(from.abs(), to.abs()))) {
    fail :bad_max_step
  }

  relative = problem.relative_tolerance
  if not (smallest_relative_tolerance <= relative < 1.0) { fail :bad_relative_tolerance }

  absolute = match problem.absolute_tolerance {
    :all(tolerance) => List.filled(start.size, tolerance)
    :per_variable(tolerances) => tolerances
  }

  if absolute.size != start.size { fail :wrong_tolerance_count }
  if absolute.find_where(tolerance => not (0.0 < tolerance < F64.infinity())) is some(i) {
    fail :bad_absolute_tolerance(i)
  }

  var is_algebraic = List.filled(start.size, false)
  for i in problem.algebraic {
    if not (0 <= i < start.size) { fail :no_such_variable(i) }
    if is_algebraic[i] { fail :repeated_variable(i) }
    is_algebraic[i] = true
  }

  Variables { is_algebraic, absolute, relative }
}

// The error that's allowed in variable i when it has this value.
pub fn Variables.tolerance(self, i: Int, value: F64) -> F64 {
  @absolute[i] + @relative * value.abs()
}

// How many tolerances apart two states are, in the variable where they're furthest apart. An
// average would let one wrong variable hide among many quiet ones. It's infinite if a value isn't
// finite.
pub fn Variables.distance(self, a: [F64], b: [F64]) -> F64 {
  require a.size == @absolute.size, b.size == a.size

  // No variable is further apart than this says, and none that isn't finite is near.
  claim result == F64.infinity() or every i in 0..a.size { @is_within(i, a[i], b[i], result) }
  claim result == F64.infinity() or every value in b { value.is_finite() }

  var furthest = 0.0
  for i in 0..a.size {
    invariant furthest >= 0.0 and every j in 0..i { @is_within(j, a[j], b[j], furthest) }

    apart = (a[i] - b[i]).abs() / @tolerance(i, max(a[i].abs(), b[i].abs()))
    if apart.is_nan() { return F64.infinity() }
    furthest = max(furthest, apart)
  }

  furthest
}

spec fn Variables.is_within(self, i: Int, a: F64, b: F64, tolerances: F64) -> Bool {
  @absolute.get(i) is some(absolute)
    and (a - b).abs() / (absolute + @relative * max(a.abs(), b.abs())) <= tolerances
}

// How many tolerances a change to these values comes to, measured as `distance` is.
pub fn Variables.size_of(self, values: [F64], change: [F64]) -> F64 {
  var largest = 0.0
  for i, amount in change {
    if amount.is_nan() { return F64.infinity() }
    largest = max(largest, amount.abs() / @tolerance(i, values[i]))
  }

  largest
}

// The variables at these positions.
pub fn Variables.only(self, positions: [Int]) -> Variables {
  Variables {
    is_algebraic: positions.map(i => @is_algebraic[i]),
    absolute: positions.map(i => @absolute[i]),
    relative: @relative,
  }
}
