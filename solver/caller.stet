// Stands between the caller's functions and the stepper. It keeps unfair questions from them,
// checks their answers and counts their calls.

import ./ending { StopReason, Stopped }
import ./lu { Matrix }
import ./problem { Problem, Refusal }
import ./solution { Effort, Solution }
import ./stepper as steppers { Stepper }
import ./timetable { Stretch }

// The rate function didn't return one number for each variable.
pub data WrongRateCount { expected: Int, found: Int }

pub WrongRateCount is Shown {
  fn text(self) -> Text {
    "the rate function returned {@found.with_noun("number", "numbers")}, and not {@expected}"
  }
}

// Runs a problem with the caller's functions, and fills in the account of their calls.
// `given_slopes` returns none just if the caller has no slope function.
pub fn run<E>(
  problem: Problem,
  rates: fn(F64, [F64]) -> List<F64> fails E,
  given_slopes: fn(F64, [F64]) -> Matrix? fails E,
  change: fn(Int, F64, [F64]) -> List<F64> fails E,
) -> Solution fails Refusal | WrongRateCount | Stopped | E {
  // The account counts the calls that were really made.
  claim if succeeds { is_true_account(result.effort) }
  claim if fails Stopped(stop) { is_true_account(stop.partial.effort) }

  // A run that stops gives the reason that its steps did.
  claim if fails Stopped(stop) {
    last Stepper.advance returned some(why) and identical(why, stop.reason)
  }

  // The caller's functions only see finite values, and times within the span: every call is at a
  // time that's covered by the stretch that chose it, and every such stretch is in the span.
  claim before checked_rates(time, values, _) { is_fair_question(time, values) }
  claim before ask_slopes(time, values, _) { is_fair_question(time, values) }
  claim before Stretch.times_to_ask(used, _) { used.is_in_span(problem) }

  // Nothing else adds to the trajectory, so the claims about an attempt cover every step.
  claim never uses Solution.accept except [Stepper.attempt]

  // Nothing but an event changes a point.
  claim never uses Solution.jump except [Stepper.happen]

  var rate_calls = 0, slope_calls = 0
  (stepper, stop) = integrate(
    problem,
    (time, values) => {
      claim rate_calls == old rate_calls + checked_rates.calls.size

      // A trial that has overflowed is hopeless, and the caller's function shouldn't have to expect
      // it.
      if not values.all(value => value.is_finite()) { return List.filled(values.size, F64.nan()) }
      rate_calls += 1
      checked_rates(time, values, rates)
    },
    (time, values) => {
      claim slope_calls
        == old slope_calls + ask_slopes.calls.count(call => call.result is some(some(_)))

      if not values.all(value => value.is_finite()) { return none }
      given = ask_slopes(time, values, given_slopes)
      if given is not none { slope_calls += 1 }
      given
    },
    change,
  )

  finished = stepper.into_solution(rate_calls, slope_calls)
  if stop is some(reason) { fail Stopped { reason, partial: finished } }
  finished
}

// The start estimates and factors slopes too, which isn't counted. So those two counts are the ones
// that `advance` left, and it claims that they're true of the steps.
spec fn is_true_account(effort: Effort) -> Bool {
  effort.attempted_steps == Stepper.attempt.calls.size
    and effort.failed_solves == steppers.failed_solves_so_far()
    and Stepper.advance.calls.size == 1
    and any Stepper.advance(advanced, _, _, _) returned _ {
      effort.slope_matrices == advanced.newton.slope_matrices
        and effort.factorizations == advanced.newton.factorizations
    }
}

spec fn is_fair_question(time: F64, values: [F64]) -> Bool {
  every value in values { value.is_finite() }
    and last Stretch.times_to_ask(used, _) returned (near, far)
    and (identical(time, near) or identical(time, far))
    and used.covers(time)
}

fn checked_rates<E>(
  time: F64,
  values: [F64],
  rates: fn(F64, [F64]) -> List<F64> fails E,
) -> List<F64> fails WrongRateCount | E {
  found = rates(time, values)
  if found.size != values.size {
    fail WrongRateCount { expected: values.size, found: found.size }
  }

  found
}

// A claim can't name the calls of a parameter, so they go through this.
fn ask_slopes<E>(
  time: F64,
  values: [F64],
  given_slopes: fn(F64, [F64]) -> Matrix? fails E,
) -> Matrix? fails E {
  given_slopes(time, values)
}

fn integrate<E>(
  problem: Problem,
  rates: fn(F64, [F64]) -> List<F64> fails E,
  given_slopes: fn(F64, [F64]) -> Matrix? fails E,
  change: fn(Int, F64, [F64]) -> List<F64> fails E,
) -> (Stepper, StopReason?) fails Refusal | E {
  claim if succeeds and result is (ended, stop) {
    identical(ended.problem, problem)
      and steppers.keeps_to_max_attempts(ended.solution.effort, problem)
      and match stop {
        none => ending.is_complete(ended.solution, problem)
        some(why) => ending.is_cut_short(ended.solution, why, problem)
      }
  }

  var stepper = Stepper.new(problem, rates)
  stop = stepper.advance(rates, given_slopes, change)
  (stepper, stop)
}
