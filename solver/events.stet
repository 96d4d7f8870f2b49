// Which events make sense, and what one leaves the values as.

import ./problem { Event, Problem, Refusal, Variables }
import ./region { Region }
import ./start { Start }

// An event that stopped the run, by its position in the problem's list.
pub data EventFailure { event: Int, fault: EventFault }

// A number is a variable's position, or for `wrong_count`, how many values the rule gave.
pub type EventFault =
  | wrong_count(Int)
  | not_finite(Int)
  | rate_not_finite(Int)
  | constraints_not_met
  | out_of_bounds(Int)
  | repeated

pub EventFailure is Shown {
  fn text(self) -> Text {
    what = match @fault {
      :wrong_count(found) =>
        "gives {found.with_noun("value", "values")}, and not one for each variable"
      :not_finite(i) => "gives variable {i} a value that isn't finite"
      :out_of_bounds(i) => "puts variable {i} outside its bounds"
      :constraints_not_met => "leaves no values that meet the constraints"
      :rate_not_finite(i) => "leaves the rate function's result for variable {i} not finite"
      :repeated => "would happen twice at one time"
    }

    "event {@event} {what}"
  }
}

spec fn makes_sense(event: Event, size: Int) -> Bool {
  match event.when {
    :time(time) => time.is_finite()
    :rises(variable, level) | :falls(variable, level) => level.is_finite() and 0 <= variable < size
  }
}

spec fn would_chatter(rising: Event, falling: Event, variables: Variables) -> Bool {
  rising is Event { when: :rises(variable, high), action: :change }
    and falling is Event { when: :falls(other, low), action: :change }
    and other == variable
    and variables.absolute.get(variable) is some(absolute)
    and (high - low).abs()
      <= 2.0 * (absolute + variables.relative * max(high.abs(), low.abs()).abs())
}

// Refuses events that make no sense.
pub fn check(problem: Problem, variables: Variables) fails Refusal {
  claim succeeds == every event in problem.events {
    makes_sense(event, problem.start.size)
      and every other in problem.events { not would_chatter(event, other, variables) }
  }

  for i, event in problem.events {
    match event.when {
      :time(time) => if not time.is_finite() { fail :event_not_finite(i) }
      :rises(variable, level) | :falls(variable, level) => {
        if not level.is_finite() { fail :event_not_finite(i) }
        if not (0 <= variable < problem.start.size) { fail :event_without_variable(i) }
      }
    }
  }

  for i, rising in problem.events {
    Event { when: :rises(variable, high), action: :change } = rising else continue
    for j, falling in problem.events {
      Event { when: :falls(other, low), action: :change } = falling else continue
      tolerance = variables.tolerance(variable, max(high.abs(), low.abs()))
      if other == variable and (high - low).abs() <= 2.0 * tolerance {
        fail :chattering_events(i, j)
      }
    }
  }
}

// The part of a problem from one time to another, as a problem of its own.
pub fn leg(problem: Problem, from: F64, to: F64, values: [F64]) -> Problem {
  Problem { ..problem, start: values, from, to, bad_start: :correct, events: [] }
}

// Checks an event's new values and corrects them, as if a run were to start from them.
pub fn corrected<E>(
  problem: Problem,
  variables: Variables,
  region: Region,
  time: F64,
  values: [F64],
  rates: fn(F64, [F64]) -> List<F64> fails E,
) -> Start fails EventFault | E {
  proved require region.lower.size == problem.start.size
  claim if succeeds {
    region.has(result.values) and every value in result.values { value.is_finite() }
  }

  claim if succeeds {
    start.is_reported(leg(problem, time, time, values), result.values, result.corrections)
  }

  if values.size != problem.start.size { fail EventFault.wrong_count(values.size) }
  for i, value in values {
    if not value.is_finite() { fail EventFault.not_finite(i) }
    if region.excludes(i, value) { fail EventFault.out_of_bounds(i) }
  }

  moment = leg(problem, time, time, values)
  met = start.consistent(moment, variables, region, rates) catch Refusal(why) { fail fault_of(why) }
  if not met.values.all(value => value.is_finite()) { fail EventFault.constraints_not_met }
  met
}

// What it means for an event, that a start from its values would be refused.
pub fn fault_of(refusal: Refusal) -> EventFault {
  match refusal {
    :rate_not_finite(i) => :rate_not_finite(i)
    :correction_out_of_bounds(i) => :out_of_bounds(i)
    :constraints_singular | :constraints_not_met => :constraints_not_met
    else => panic("the problem's own fields were checked before the run")
  }
}
