// Carries a problem from its start to its end, one attempted step at a time. This file has the
// state and the loop, and its parts have what the loop does.

part stepper/attempt, stepper/judgment, stepper/halts

import ./bdf { Point }
import ./blur as blurs { Blur }
import ./control { Control }
import ./control/choice { Errors }
import ./ending { StopReason }
import ./events { EventFailure, EventFault }
import ./fit { Fit }
import ./levels { Levels, Overrun }
import ./lu { Matrix }
import ./newton { Newton }
import ./prediction { Origin, Prediction }
import ./problem as problems { Order, Problem, Refusal, Variables }
import ./region as regions { Breach, Region }
import ./solution { Effort, Rejection, Solution }
import ./start { Start }
import ./strain { Overshoot, Step, Strain, Verdict }
import ./timetable { Stretch, Timetable }
import ./zero

pub type Stepper {
  pub readonly problem: read Problem,
  variables: Variables,
  region: Region,
  origin: Origin,
  pub readonly solution: Solution,
  pub readonly newton: Newton,
  control: Control,
  strain: Strain,
  timetable: Timetable,
  levels: Levels,
}
  claim problems.describes(@variables, @problem)
  claim regions.describes(@region, @problem) and identical(solution.bounds(@solution), @region)
  claim (@control.order - @solution.last().order).abs() <= 1
  claim @control.order <= @problem.max_order
  claim identical(@solution.points[0].time, @problem.from)
  claim @problem.from <= @solution.last().time <= @problem.to
  claim start.is_reported(@problem, solution.first_values(@solution), @solution.corrections)
  claim if @problem.bad_start is :refuse { @solution.corrections.is_empty() }
  claim every point in @solution.points { point.order <= @problem.max_order }
  claim every i in 1..@solution.points.size { has_every_value(@solution.points[i], @problem) }
  claim keeps_to_max_step(@solution.points, @problem)
  // The next step has all the earlier points that its order needs, with no event among them.
  claim @origin.position < @solution.points.size
  claim @control.order <= max(1, @solution.points.size - 1 - @origin.position)
  claim timetable.keeps_to_span(@timetable, @problem)
  claim if @problem.events.is_empty() { timetable.is_whole_span(@timetable, @problem) }

pub spec fn has_every_value(point: Point, problem: Problem) -> Bool {
  point.values.size == problem.start.size and every value in point.values { value.is_finite() }
}

pub spec fn keeps_to_max_step(points: [Point], problem: Problem) -> Bool {
  every i in 1..points.size {
    control.is_short_enough(points[i - 1].time, points[i].time, problem)
  }
}

pub spec fn keeps_to_max_attempts(effort: Effort, problem: Problem) -> Bool {
  if problem.max_attempts is some(limit) { effort.attempted_steps <= limit }
}

// Attempts steps until the run is over, and returns why it stopped short, if it did.
pub fn Stepper.advance<E>(
  edit self,
  rates: fn(F64, [F64]) -> List<F64> fails E,
  given_slopes: fn(F64, [F64]) -> Matrix? fails E,
  change: fn(Int, F64, [F64]) -> List<F64> fails E,
) -> StopReason? fails E {
  proved require @is_unused()
  claim before Stretch.times_to_ask(used, _) { used.is_in_span(old @problem) }
  claim identical(@problem, old @problem)
  claim if succeeds { @has_counted_its_work() }
  claim if succeeds and result is none { ending.is_complete(@solution, @problem) }
  claim if succeeds and result is some(why) { ending.is_cut_short(@solution, why, @problem) }
  claim if succeeds { keeps_to_max_attempts(@solution.effort, @problem) }
  claim if succeeds and result is some(:out_of_attempts) {
    @problem.max_attempts is some(limit) and @solution.effort.attempted_steps == limit
  }

  // No attempt goes past the limit, even in a run that the rate function then fails.
  claim before Stepper.attempt(_, _, _, _) {
    if old @problem.max_attempts is some(limit) { Stepper.attempt.calls.size < limit }
  }

  // A step is only too small when the shortest has been rejected, and the run says why that was.
  claim if succeeds and result is some(:step_too_small(why)) {
    last Stepper.attempt returned some(:rejected(rejection))
      and rejection == why
      and last Control.is_at_shortest returned true
  }

  // A bound only stops a run when a step has just overshot it, and the reason names that one.
  claim if succeeds and result is some(:out_of_bounds(named)) {
    last Stepper.attempt returned some(:overshot(breach)) and identical(breach, named)
  }

  loop {
    invariant @has_counted_its_work() and keeps_to_max_attempts(@solution.effort, @problem)
    invariant identical(@problem, old @problem) and @solution.finished_by is none

    if @are_events_due() and @carry_out_events(rates, change) is some(failure) {
      return :event_failed(failure)
    }

    if @solution.finished_by is not none or @solution.last().time == @problem.to { return none }
    if @problem.max_attempts is some(limit) and @solution.effort.attempted_steps >= limit {
      return :out_of_attempts
    }

    is_last_chance = @control.is_at_shortest(@solution.last().time)
    match @attempt(@timetable.stretch, rates, given_slopes) {
      some(:rejected(why)) if is_last_chance => return :step_too_small(why)
      some(:overshot(breach)) => {
        is_spent = @strain.is_spent(breach, @solution.last().values, @variables)
        if is_spent or is_last_chance { return :out_of_bounds(breach) }
      }
      else => {}
    }
  }
}

// The trajectory, with its account filled in.
pub fn Stepper.into_solution(take self, rate_calls: Int, slope_calls: Int) -> Solution {
  var finished = take @solution
  finished.record_work(rate_calls, slope_calls, @newton.slope_matrices, @newton.factorizations)
  finished
}

pub spec fn Stepper.is_unused(self) -> Bool {
  @solution.effort == Effort {}
    and @newton.slope_matrices == 0
    and @newton.factorizations == 0
    and @solution.finished_by is none
}

// An event estimates and factors slopes as the start does. So in a run that has any, it's each
// attempt that claims to count its own, and each event to leave those counts alone.
spec fn Stepper.has_counted_its_work(self) -> Bool {
  @solution.effort.attempted_steps == Stepper.attempt.calls.size
    and @solution.effort.failed_solves == failed_solves_so_far()
    and if @problem.events.is_empty() {
      @newton.slope_matrices == newton.matrices_so_far()
        and @newton.factorizations == lu.factor.calls.size
    }
}

pub spec fn failed_solves_so_far() -> Int {
  Newton.solve.calls.count(call => call.result is some(:failed))
}

// Checks the problem and corrects its start, or refuses it.
pub fn Stepper.new<E>(problem: Problem, rates: fn(F64, [F64]) -> List<F64> fails E) -> Stepper
    fails Refusal | E {
  claim before Stretch.times_to_ask(used, _) { used.is_in_span(problem) }
  claim if succeeds { identical(result.problem, problem) and result.is_unused() }

  // The run begins with the start that was checked, by the tolerances that its steps will use.
  claim if succeeds {
    last start.consistent(given, judged_by, _, _) returned checked
      and identical(given, problem)
      and identical(judged_by, result.variables)
      and identical(checked.values, result.solution.points[0].values)
  }

  variables = problems.check(problem)
  region = regions.check(problem)
  events.check(problem, variables)
  timetable = Timetable(problem)
  stretch = timetable.stretch
  Start { values, corrections } =
    start.consistent(problem, variables, region, (time, y) => stretch.rates_at(time, y, rates))
  begun = solution.begin(problem.from, values, corrections, region)
  (origin, control) = set_out(begun.points, stretch, problem, variables, rates)

  Stepper {
    problem,
    variables,
    region,
    origin,
    solution: begun,
    // Rough slopes would misjudge how the run's errors fade, and so what a bound should excuse.
    newton: Newton(allows_rough_slopes: not region.has_bounds),
    control,
    strain: Strain(values.size),
    timetable,
    levels: Levels(problem, variables, region, values),
  }
}

// Gets ready for a first step from the last of these points, whether that's the start or an event.
fn set_out<E>(
  points: [Point],
  stretch: Stretch,
  problem: Problem,
  variables: Variables,
  rates: fn(F64, [F64]) -> List<F64> fails E,
) -> (Origin, Control) fails Refusal | E {
  claim before Stretch.times_to_ask(used, _) { identical(used, stretch) }
  claim if succeeds { result.0.position == points.size - 1 and result.1.order == 1 }

  position = points.size - 1
  Point { time: now, values, .. } = points[position]
  leg = events.leg(problem, now, stretch.to, values)
  direction = start.direction(leg, variables, values, (time, y) => stretch.rates_at(time, y, rates))
  (Origin { position, rates: direction }, Control(leg, variables.size_of(values, direction)))
}
