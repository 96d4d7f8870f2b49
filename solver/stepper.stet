// Carries a problem from its start to its end, one attempted step at a time.

import ./bdf { Point }
import ./blur as blurs { Blur }
import ./control { Control }
import ./control/choice { Errors }
import ./ending { StopReason }
import ./events { EventFailure, EventFault }
import ./fit { Fit }
import ./levels { Levels, Overrun }
import ./lu { Matrix }
import ./newton { Newton }
import ./prediction { Origin, Prediction }
import ./problem as problems { Order, Problem, Refusal, Variables }
import ./region as regions { Breach, Region }
import ./solution { Effort, Rejection, Solution }
import ./start { Start }
import ./strain { Step, Strain, Verdict }
import ./timetable { Stretch, Timetable }
import ./zero

// Why an attempt came to nothing.
type Setback = rejected(Rejection) | overshot(Breach) | overran_level

pub type Stepper {
  pub readonly problem: read Problem,
  variables: Variables,
  region: Region,
  origin: Origin,
  pub readonly solution: Solution,
  pub readonly newton: Newton,
  control: Control,
  strain: Strain,
  timetable: Timetable,
  levels: Levels,
}
  claim problems.describes(@variables, @problem)
  claim regions.describes(@region, @problem) and identical(solution.bounds(@solution), @region)
  claim (@control.order - @solution.last().order).abs() <= 1
  claim @control.order <= @problem.max_order
  claim identical(@solution.points[0].time, @problem.from)
  claim @problem.from <= @solution.last().time <= @problem.to
  claim start.is_reported(@problem, solution.first_values(@solution), @solution.corrections)
  claim if @problem.bad_start is :refuse { @solution.corrections.is_empty() }
  claim every point in @solution.points { point.order <= @problem.max_order }
  claim every i in 1..@solution.points.size { has_every_value(@solution.points[i], @problem) }
  claim keeps_to_max_step(@solution.points, @problem)
  // The next step has all the earlier points that its order needs, with no event among them.
  claim @origin.position < @solution.points.size
  claim @control.order <= max(1, @solution.points.size - 1 - @origin.position)
  claim timetable.keeps_to_span(@timetable, @problem)
  claim if @problem.events.is_empty() { timetable.is_whole_span(@timetable, @problem) }

pub spec fn has_every_value(point: Point, problem: Problem) -> Bool {
  point.values.size == problem.start.size and every value in point.values { value.is_finite() }
}

pub spec fn keeps_to_max_step(points: [Point], problem: Problem) -> Bool {
  every i in 1..points.size {
    control.is_short_enough(points[i - 1].time, points[i].time, problem)
  }
}

pub spec fn keeps_to_max_attempts(effort: Effort, problem: Problem) -> Bool {
  if problem.max_attempts is some(limit) { effort.attempted_steps <= limit }
}

// Attempts steps until the run is over, and returns why it stopped short, if it did.
pub fn Stepper.advance<E>(
  edit self,
  rates: fn(F64, [F64]) -> List<F64> fails E,
  given_slopes: fn(F64, [F64]) -> Matrix? fails E,
  change: fn(Int, F64, [F64]) -> List<F64> fails E,
) -> StopReason? fails E {
  proved require @is_unused()
  claim before Stretch.times_to_ask(used, _) { used.is_in_span(old @problem) }
  claim identical(@problem, old @problem)
  claim if succeeds { @has_counted_its_work() }
  claim if succeeds and result is none { ending.is_complete(@solution, @problem) }
  claim if succeeds and result is some(why) { ending.is_cut_short(@solution, why, @problem) }
  claim if succeeds { keeps_to_max_attempts(@solution.effort, @problem) }
  claim if succeeds and result is some(:out_of_attempts) {
    @problem.max_attempts is some(limit) and @solution.effort.attempted_steps == limit
  }

  // No attempt goes past the limit, even in a run that the rate function then fails.
  claim before Stepper.attempt(_, _, _, _) {
    if old @problem.max_attempts is some(limit) { Stepper.attempt.calls.size < limit }
  }

  // A step is only too small when the shortest has been rejected, and the run says why that was.
  claim if succeeds and result is some(:step_too_small(why)) {
    last Stepper.attempt returned some(:rejected(rejection))
      and rejection == why
      and last Control.is_at_shortest returned true
  }

  // A bound only stops a run when a step has just overshot it, and the reason names that one.
  claim if succeeds and result is some(:out_of_bounds(named)) {
    last Stepper.attempt returned some(:overshot(breach)) and identical(breach, named)
  }

  loop {
    invariant @has_counted_its_work() and keeps_to_max_attempts(@solution.effort, @problem)
    invariant identical(@problem, old @problem) and @solution.finished_by is none

    if @are_events_due() and @carry_out_events(rates, change) is some(failure) {
      return :event_failed(failure)
    }

    if @solution.finished_by is not none or @solution.last().time == @problem.to { return none }
    if @problem.max_attempts is some(limit) and @solution.effort.attempted_steps >= limit {
      return :out_of_attempts
    }

    is_last_chance = @control.is_at_shortest(@solution.last().time)
    match @attempt(@timetable.stretch, rates, given_slopes) {
      some(:rejected(why)) if is_last_chance => return :step_too_small(why)
      some(:overshot(breach)) => {
        is_spent = @strain.is_spent(breach, @solution.last().values, @variables)
        if is_spent or is_last_chance { return :out_of_bounds(breach) }
      }
      else => {}
    }
  }
}

// The trajectory, with its account filled in.
pub fn Stepper.into_solution(take self, rate_calls: Int, slope_calls: Int) -> Solution {
  var finished = take @solution
  finished.record_work(rate_calls, slope_calls, @newton.slope_matrices, @newton.factorizations)
  finished
}

pub spec fn Stepper.is_unused(self) -> Bool {
  @solution.effort == Effort {}
    and @newton.slope_matrices == 0
    and @newton.factorizations == 0
    and @solution.finished_by is none
}

// An event estimates and factors slopes as the start does. So in a run that has any, it's each
// attempt that claims to count its own, and each event to leave those counts alone.
spec fn Stepper.has_counted_its_work(self) -> Bool {
  @solution.effort.attempted_steps == Stepper.attempt.calls.size
    and @solution.effort.failed_solves == failed_solves_so_far()
    and if @problem.events.is_empty() {
      @newton.slope_matrices == newton.matrices_so_far()
        and @newton.factorizations == lu.factor.calls.size
    }
}

pub spec fn failed_solves_so_far() -> Int {
  Newton.solve.calls.count(call => call.result is some(:failed))
}

pub fn Stepper.new<E>(problem: Problem, rates: fn(F64, [F64]) -> List<F64> fails E) -> Stepper
    fails Refusal | E {
  claim before Stretch.times_to_ask(used, _) { used.is_in_span(problem) }
  claim if succeeds { identical(result.problem, problem) and result.is_unused() }

  // The run begins with the start that was checked, by the tolerances that its steps will use.
  claim if succeeds {
    last start.consistent(given, judged_by, _, _) returned checked
      and identical(given, problem)
      and identical(judged_by, result.variables)
      and identical(checked.values, result.solution.points[0].values)
  }

  variables = problems.check(problem)
  region = regions.check(problem)
  events.check(problem, variables)
  timetable = Timetable(problem)
  stretch = timetable.stretch
  Start { values, corrections } = start_in_stretch(stretch, problem, variables, region, rates)
  begun = solution.begin(problem.from, values, corrections, region)
  (origin, control) = set_out(begun.points, stretch, problem, variables, rates)

  Stepper {
    problem,
    variables,
    region,
    origin,
    solution: begun,
    // Rough slopes would misjudge how the run's errors fade, and so what a bound should excuse.
    newton: Newton(allows_rough_slopes: not region.has_bounds),
    control,
    strain: Strain(values.size),
    timetable,
    levels: Levels(problem, variables, region, values),
  }
}

// This is apart from `Stepper.new` so that its claim can be about the stretch alone. The
// prover can't take one that compares it with the problem into the search.
fn start_in_stretch<E>(
  stretch: Stretch,
  problem: Problem,
  variables: Variables,
  region: Region,
  rates: fn(F64, [F64]) -> List<F64> fails E,
) -> Start fails Refusal | E {
  proved require region.has(problem.start)
  claim before Stretch.times_to_ask(used, _) { identical(used, stretch) }

  start.consistent(problem, variables, region, (time, y) => stretch.rates_at(time, y, rates))
}

// A level's event waits for the order to come down, unless no step is to follow.
fn Stepper.are_events_due(self) -> Bool {
  if @problem.events.is_empty() { return false }
  now = @solution.last().time
  @timetable.next_time() == now
    or (@levels.is_halting() and (@control.order == 1 or now == @problem.to))
}

// Has every event happen that's due at the latest point, and gets ready to go on from there.
fn Stepper.carry_out_events<E>(
  edit self,
  rates: fn(F64, [F64]) -> List<F64> fails E,
  change: fn(Int, F64, [F64]) -> List<F64> fails E,
) -> EventFailure? fails E {
  proved require @solution.finished_by is none
  claim before Stretch.times_to_ask(used, _) { used.is_in_span(old @problem) }
  claim @has_only_had_events_since(old self)
  claim if succeeds and @solution.finished_by is some(event) {
    result is none and ending.is_finished_by(event, @solution, @problem)
  }

  now = @solution.last().time

  // The next to happen is last.
  var queue = (@timetable.take_due(now) + @levels.due()).sorted().reversed(), latest = 0
  while queue.pop() is some(event) {
    invariant @has_only_had_events_since(old self) and @solution.finished_by is none

    @happen(event, rates, change) catch EventFault(fault) { return EventFailure { event, fault } }
    if @problem.events[event].action is :finish {
      @solution.finish(event)
      return none
    }

    if @problem.events[event].is_upsetting() { latest = event }
    queue.append(@levels.after_event(event, @solution.last().values).reversed())
  }

  if now == @problem.to { return none }
  @set_out_again(rates) catch Refusal(why) {
    return EventFailure { event: latest, fault: events.fault_of(why) }
  }

  none
}

// Events take no steps, and the order goes on from where it was.
spec fn Stepper.has_only_had_events_since(self, before: Stepper) -> Bool {
  identical(@problem, before.problem)
    and identical(@solution.effort, before.solution.effort)
    and identical(@newton, before.newton)
    and @control.order == before.control.order
}

fn Stepper.happen<E>(
  edit self,
  event: Int,
  rates: fn(F64, [F64]) -> List<F64> fails E,
  change: fn(Int, F64, [F64]) -> List<F64> fails E,
) fails EventFault | E {
  claim before Stretch.times_to_ask(used, _) { used.is_in_span(old @problem) }
  claim @has_only_had_events_since(old self)
  claim identical(@solution.finished_by, old @solution.finished_by)

  // An event that happens is listed once, and one that fails leaves no trace.
  claim if succeeds {
    @solution.events.size == old @solution.events.size + 1
      and @solution.events.last() is some(happened)
      and happened.event == event
      and happened.time == @solution.last().time
  }

  claim if fails { identical(@solution, old @solution) }

  // Only a change brings new values. Any other difference is a correction that's reported.
  claim before events.corrected(_, _, _, _, given, _) {
    (old @problem.events.get(event) is some(listed) and listed.action is :change)
      or identical(given, (old @solution).last().values)
  }

  claim before Solution.jump(_, _, values, corrections) {
    identical(values, (old @solution).last().values)
      or (last events.corrected returned after
        and identical(values, after.values)
        and identical(corrections, after.corrections))
  }

  Point { time: now, values: before, .. } = @solution.last()
  listed = @problem.events[event]
  if listed.when is :time(_) {
    @timetable.pass(now)
  } else if @solution.has_just_had(event) {
    fail EventFault.repeated
  }

  if not listed.is_upsetting() { return @solution.jump(event, before, []) }
  stretch = @timetable.stretch
  given = if listed.action is :change { change(event, now, before) } else { before }
  after = events.corrected(@problem, @variables, @region, now, given, (time, y) => {
    stretch.rates_at(time, y, rates)
  })

  @strain.follow_change(before, after.values)
  @solution.jump(event, after.values, after.corrections)
}

// Goes on from the latest point as from a start. The slopes are kept for as long as they work, and
// what the bounds have held back still counts.
fn Stepper.set_out_again<E>(edit self, rates: fn(F64, [F64]) -> List<F64> fails E)
    fails Refusal | E {
  require @control.order == 1
  claim before Stretch.times_to_ask(used, _) { used.is_in_span(old @problem) }
  claim @has_only_had_events_since(old self) and identical(@solution, old @solution)
  claim if succeeds { @origin.position == @solution.points.size - 1 }

  (@origin, @control) = set_out(@solution.points, @timetable.stretch, @problem, @variables, rates)
}

// Gets ready for a first step from the last of these points, whether that's the start or an event.
fn set_out<E>(
  points: [Point],
  stretch: Stretch,
  problem: Problem,
  variables: Variables,
  rates: fn(F64, [F64]) -> List<F64> fails E,
) -> (Origin, Control) fails Refusal | E {
  claim before Stretch.times_to_ask(used, _) { identical(used, stretch) }
  claim if succeeds { result.0.position == points.size - 1 and result.1.order == 1 }

  position = points.size - 1
  Point { time: now, values, .. } = points[position]
  leg = events.leg(problem, now, stretch.to, values)
  direction = start.direction(leg, variables, values, (time, y) => stretch.rates_at(time, y, rates))
  (Origin { position, rates: direction }, Control(leg, variables.size_of(values, direction)))
}

// The latest that the next step may end, at this order.
fn Stepper.latest_end(self, order: Int) -> F64 {
  claim result <= (@timetable.next_time() else @problem.to)

  if @timetable.next_time() is some(time) { control.latest_end(time, order) } else { @problem.to }
}

// Tries one step, and returns why it was rejected, if it was.
fn Stepper.attempt<E>(
  edit self,
  stretch: Stretch,
  rates: fn(F64, [F64]) -> List<F64> fails E,
  given_slopes: fn(F64, [F64]) -> Matrix? fails E,
) -> Setback? fails E {
  spec earlier = old @solution.points

  // A step is only accepted with the very values that its inner solve converged to, unless some are
  // outside the bounds, and then with values less than a tolerance from them. That solve was of the
  // formula through the latest points, for the time and the order that are recorded.
  claim before Solution.accept(_, time, accepted, order) {
    last Newton.solve(_, equation, _, variables, _) returned :converged(answer)
      and fit.is_next_to(accepted, answer, old @region, variables)
      and strain.is_near_enough(accepted, answer, old @region, variables)
      and identical(equation, bdf.equation(earlier.last_items(order), time))
      and identical(equation.time, time)
      and identical(variables, old @variables)
  }

  // Its error, as estimated for that same time and order, is within the tolerances.
  claim before Solution.accept(_, time, accepted, order) {
    (old self).estimated_error(Point { time, values: accepted, order }) <= 1.0
  }

  // If it takes any variable across zero, it was checked for a false crossing, and had none.
  claim before Solution.accept(_, time, accepted, _) {
    spec latest = earlier[earlier.size - 1]
    zero.keeps_signs(latest.values, accepted)
      or (last zero.is_falsely_crossed(from, to, step, variables, _, _) returned false
        and identical(from, latest.values)
        and (last Newton.solve returned :converged(answer) and identical(to, answer))
        and identical(step, time - latest.time)
        and identical(variables, old @variables))
  }

  // A failed solve leaves no trace in the trajectory, and nor does any other rejected step.
  claim if Newton.solve returned :failed { identical(@solution.points, earlier) }
  claim if fails or result is not none { identical(@solution.points, earlier) }

  // No step passes the next set time, or looks back past the last event.
  claim before Solution.accept(_, time, _, _) {
    time <= ((old @timetable).next_time() else old @problem.to)
  }

  claim before bdf.equation(history, _) { history.size <= earlier.size - old @origin.position }

  claim before Stretch.times_to_ask(used, _) { identical(used, stretch) }

  // A step only wants the rates at its own time, whether for the solve, the slopes, the probe or a
  // crossing.
  claim before Stretch.rates_at(_, time, _, _) {
    last bdf.equation(_, end) returned _ and identical(time, end)
  }

  claim before Stretch.slopes_at(_, time, _, _) {
    last bdf.equation(_, end) returned _ and identical(time, end)
  }

  // The order that's chosen is the one that's used, and the one that's recorded.
  claim before bdf.equation(history, _) { history.size == old @control.order }
  claim before Solution.accept(_, _, _, recorded) { recorded == old @control.order }
  claim (@control.order - old @control.order).abs() <= 1
  claim identical(@problem, old @problem)
  claim identical(@solution.finished_by, old @solution.finished_by)

  claim if succeeds {
    @solution.effort.attempted_steps == old @solution.effort.attempted_steps + 1
      and @solution.effort.failed_solves
        == old @solution.effort.failed_solves + failed_solves_so_far()
      and @newton.has_counted_work_since(old @newton)
  }

  now = @solution.last().time
  order = @control.order
  limit = @latest_end(order)
  until = if @levels.is_halting() { min(control.moment_after(now), limit) } else { limit }
  time = @control.next_time(now, until, @problem)
  equation = bdf.equation(@solution.points.last_items(order), time)
  prediction = @predict(order, time)
  guess = zero.guess(@solution.last().values, prediction.values, @variables)
  inside = @region.guess(@solution.last().values, guess)
  outcome = @newton.solve(
    equation,
    inside,
    @variables,
    (asked, trial) => {
      @region.rates_at(trial, @variables, y => stretch.rates_at(asked, y, rates))
    },
    (asked, trial) => stretch.slopes_at(asked, trial, given_slopes),
  )

  :converged(solved) = outcome else {
    @solution.reject(:solve_failed)
    @control.after_failed_solve(time - now)
    return :rejected(:solve_failed)
  }

  matrix = @newton.slopes else panic("a solve that converges keeps its slopes")
  fitted = fit.within(@region, solved, matrix, @variables)
  verdict = @judge_bounds(
    equation,
    order,
    prediction,
    solved,
    fitted,
    (asked, y) => stretch.rates_at(asked, y, rates),
  )
  values = take fitted.values
  overshoot = if verdict is some(:too_far(found)) { found } else { none }

  // No error is small enough if it leaves a variable on the wrong side of zero for good. That's
  // judged as the step was solved, since a bound that holds another variable back would hide it.
  is_astray = zero.is_crossed(@solution.last().values, values)
    and zero.is_falsely_crossed(
      @solution.last().values,
      solved,
      time - now,
      @variables,
      trial => @region.rates_at(trial, @variables, y => stretch.rates_at(time, y, rates)),
      results => @newton.settling(@variables).rates(results),
    )
  error = if is_astray { F64.infinity() } else { prediction.error_of(values, @variables) }
  prove is_astray or identical(error, @estimated_error(Point { time, values, order }))

  // A step that would do but for a bound shows where a level is too, and the level may come first.
  reached = if overshoot is none { values[..] } else { solved[..] }
  if not is_astray and @overrun(time, reached, prediction) is some(found) {
    @solution.reject(:error_too_large)
    @aim_for(found)
    return :overran_level
  }

  blur = @blur_at(time, values)
  if overshoot is not none or not (error <= 1.0) {
    // Rejections in a row mustn't take the order more than one below the last accepted step's.
    may_lower = order > 1 and order >= @solution.last().order
    lower = if may_lower { @error_at(order - 1, time, values) } else { none }
    @solution.reject(:error_too_large)
    if overshoot is some(found) {
      @control.after_overshoot(
        time - now,
        Errors { own: max(error, found.tolerances), lower },
        blur,
      )
      return :overshot(found.breach)
    }

    @control.after_large_error(time - now, Errors { own: error, lower }, blur)
    return :rejected(:error_too_large)
  }

  var errors = Errors { own: error }
  if @control.may_change_order(blur) {
    if order > 1 { errors.lower = @error_at(order - 1, time, values) }
    has_room =
      order + 2 <= @solution.points.size - @origin.position and time < @latest_end(order + 1)
    if order < @problem.max_order and has_room {
      errors.higher = @error_at(order + 1, time, values)
    }
  }

  @solution.accept(time, values, order)
  is_at_set_time = time == limit and @timetable.next_time() is not none
  @follow_levels(is_at_set_time)
  if is_at_set_time or @levels.is_halting() {
    @control.wind_down()
  } else {
    @control.after_accepted(time - now, errors, blur)
  }

  if verdict is some(:bearable(strained)) {
    @control.shorten_to(strained.longest_step)
    @strain = strained
  }

  none
}

// Lists the levels that the latest step passed, or leaves them due.
fn Stepper.follow_levels(edit self, is_at_set_time: Bool) {
  claim identical(self, Stepper { ..old self, levels: @levels, solution: @solution })
  claim identical(@solution.points, old @solution.points)
  claim identical(@solution.effort, old @solution.effort)
  claim identical(@solution.finished_by, old @solution.finished_by)

  points = @solution.points.last_items(@solution.last().order + 1)
  for passage in @levels.follow(points, is_at_set_time) {
    @solution.note(passage.event, passage.time)
  }
}

// Whether a step that's accurate enough goes too far past a level that the run has to halt for.
fn Stepper.overrun(self, time: F64, values: [F64], prediction: Prediction) -> Overrun? {
  if not @levels.may_halt() or @levels.is_halting() { return none }
  if not (prediction.error_of(values, @variables) <= 1.0) { return none }
  order = @control.order
  @levels.overrun(@solution.points.last_items(order) + [Point { time, values, order }])
}

// Has the next step end at the level. If there's no time for one, the run is there already.
fn Stepper.aim_for(edit self, overrun: Overrun) {
  claim identical(self, Stepper { ..old self, levels: @levels, control: @control })
  claim old @control.order - 1 <= @control.order <= old @control.order

  there = @predict(@control.order, overrun.time).values
  if @control.aim_for(overrun.time, @solution.last(), @blur_at(overrun.time, there)) { return }
  @levels.make_due(overrun.events, @solution.last().values)
  if @control.order >= @solution.last().order { @control.wind_down() }
}

fn Stepper.blur_at(self, time: F64, values: [F64]) -> Blur {
  blurs.judge(@solution.points[@origin.position..], time, values, @variables)
}

// Judges the step that was just solved against the bounds, if there are any.
fn Stepper.judge_bounds<E>(
  self,
  equation: bdf.Equation,
  order: Order,
  prediction: Prediction,
  solved: [F64],
  fitted: Fit,
  rates: fn(F64, [F64]) -> List<F64> fails E,
) -> Verdict? fails E {
  if not @region.has_bounds { return none }
  end = Point { time: equation.time, values: fitted.values, order }
  points = @solution.points.last_items(order) + [end]
  errors = List.filled_by(solved.size, i => {
    prediction.error_share * (end.values[i] - prediction.values[i]).abs()
  })

  @strain.judge(
    Step {
      solved,
      points,
      offsets: fitted.offsets,
      gamma: equation.gamma,
      settling: @newton.settling(@variables),
      errors,
      time_left: @timetable.stretch.to - end.time,
      run_left: @problem.to - end.time,
    },
    @region,
    @variables,
    trial => @region.rates_at(trial, @variables, y => rates(equation.time, y)),
  )
}

// In tolerances. A step is measured against the polynomial through one more point than its order,
// or the first from the origin against the tangent.
spec fn Stepper.estimated_error(self, end: Point) -> F64 {
  points = @solution.points
  if points.size == @origin.position + 1 {
    tangent = start.along(
      points[@origin.position].values,
      @origin.rates,
      end.time - points[@origin.position].time,
    )
    return 0.5 * @variables.distance(tangent, end.values)
  }

  history = points.last_items(end.order + 1)
  bdf.error_share(history, end.time)
    * @variables.distance(bdf.polynomial(history, end.time), end.values)
}

// The error that a step of this order would have had, in tolerances.
fn Stepper.error_at(self, order: Order, time: F64, values: [F64]) -> F64 {
  @predict(order, time).error_of(values, @variables)
}

fn Stepper.predict(self, order: Order, time: F64) -> Prediction {
  @origin.predict(@solution.points, order, time)
}
