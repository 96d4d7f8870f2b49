// One attempt at a step: it's solved, then judged, and then accepted or rejected.

part of stepper

// Why an attempt came to nothing.
type Setback = rejected(Rejection) | overshot(Breach) | overran_level

// The rates as a step sees them: from its own side of any set time, and such that a variable can
// come to rest on a bound.
data StepRates { stretch: Stretch, region: read Region, variables: read Variables }

inline fn StepRates.at<E>(
  self,
  time: F64,
  values: [F64],
  rates: fn(F64, [F64]) -> List<F64> fails E,
) -> List<F64> fails E {
  @region.rates_at(values, @variables, y => @stretch.rates_at(time, y, rates))
}

// Tries one step, and returns why it was rejected, if it was.
fn Stepper.attempt<E>(
  edit self,
  stretch: Stretch,
  rates: fn(F64, [F64]) -> List<F64> fails E,
  given_slopes: fn(F64, [F64]) -> Matrix? fails E,
) -> Setback? fails E {
  spec earlier = old @solution.points

  // A step is only accepted with the very values that its inner solve converged to, unless some are
  // outside the bounds, and then with values less than a tolerance from them. That solve was of the
  // formula through the latest points, for the time and the order that are recorded.
  claim before Solution.accept(_, time, accepted, order) {
    last Newton.solve(_, equation, _, variables, _) returned :converged(answer)
      and fit.is_next_to(accepted, answer, old @region, variables)
      and strain.is_near_enough(accepted, answer, old @region, variables)
      and identical(equation, bdf.equation(earlier.last_items(order), time))
      and identical(equation.time, time)
      and identical(variables, old @variables)
  }

  // Its error, as estimated for that same time and order, is within the tolerances.
  claim before Solution.accept(_, time, accepted, order) {
    (old self).estimated_error(Point { time, values: accepted, order }) <= 1.0
  }

  // If it takes any variable across zero, it was checked for a false crossing, and had none.
  claim before Solution.accept(_, time, accepted, _) {
    spec latest = earlier[earlier.size - 1]
    zero.keeps_signs(latest.values, accepted)
      or (last zero.is_falsely_crossed(from, to, step, variables, _, _) returned false
        and identical(from, latest.values)
        and (last Newton.solve returned :converged(answer) and identical(to, answer))
        and identical(step, time - latest.time)
        and identical(variables, old @variables))
  }

  // A failed solve leaves no trace in the trajectory, and nor does any other rejected step.
  claim if Newton.solve returned :failed { identical(@solution.points, earlier) }
  claim if fails or result is not none { identical(@solution.points, earlier) }

  // No step passes the next set time, or looks back past the last event.
  claim before Solution.accept(_, time, _, _) {
    time <= ((old @timetable).next_time() else old @problem.to)
  }

  claim before bdf.equation(history, _) { history.size <= earlier.size - old @origin.position }

  claim before Stretch.times_to_ask(used, _) { identical(used, stretch) }

  // A step only wants the rates at its own time, whether for the solve, the slopes, the probe or a
  // crossing.
  claim before Stretch.rates_at(_, time, _, _) {
    last bdf.equation(_, end) returned _ and identical(time, end)
  }

  claim before Stretch.slopes_at(_, time, _, _) {
    last bdf.equation(_, end) returned _ and identical(time, end)
  }

  // The order that's chosen is the one that's used, and the one that's recorded.
  claim before bdf.equation(history, _) { history.size == old @control.order }
  claim before Solution.accept(_, _, _, recorded) { recorded == old @control.order }
  claim (@control.order - old @control.order).abs() <= 1
  claim identical(@problem, old @problem)
  claim identical(@solution.finished_by, old @solution.finished_by)

  claim if succeeds {
    @solution.effort.attempted_steps == old @solution.effort.attempted_steps + 1
      and @solution.effort.failed_solves
        == old @solution.effort.failed_solves + failed_solves_so_far()
      and @newton.has_counted_work_since(old @newton)
  }

  time = @next_time()
  equation = bdf.equation(@solution.points.last_items(@control.order), time)
  prediction = @predict(@control.order, time)
  seen = StepRates { stretch, region: @region, variables: @variables }
  outcome = @newton.solve(
    equation,
    @guess(prediction),
    @variables,
    (asked, trial) => seen.at(asked, trial, rates),
    (asked, trial) => stretch.slopes_at(asked, trial, given_slopes),
  )

  :converged(solved) = outcome else {
    @solution.reject(:solve_failed)
    @control.after_failed_solve(time - @solution.last().time)
    return :rejected(:solve_failed)
  }

  Judgment { end, error, finding } =
    @judge(equation, prediction, solved, trial => seen.at(time, trial, rates))
  match take finding {
    :acceptable(strain) => {
      // The judged error is the one that the claims mean, which the prover is slow to see alone.
      prove identical(error, @estimated_error(end))
      @accept(end, error, strain)
      none
    }
    :past_level(overrun) => {
      @reject_for_level(overrun)
      :overran_level
    }
    :beyond_bound(overshoot) => {
      @reject_for_bound(end, max(error, overshoot.tolerances))
      :overshot(overshoot.breach)
    }
    :inaccurate => {
      @reject_for_error(end, error)
      :rejected(:error_too_large)
    }
  }
}

// Where the next step is to end. Once a level is due, steps only bring the order down.
fn Stepper.next_time(self) -> F64 {
  (now, limit) = (@solution.last().time, @latest_end(@control.order))
  until = if @levels.is_halting() { min(control.moment_after(now), limit) } else { limit }
  @control.next_time(now, until, @problem)
}

// The latest that the next step may end, at this order.
fn Stepper.latest_end(self, order: Int) -> F64 {
  claim result <= (@timetable.next_time() else @problem.to)

  if @timetable.next_time() is some(time) { control.latest_end(time, order) } else { @problem.to }
}

// Where the inner solve begins.
fn Stepper.guess(self, prediction: Prediction) -> List<F64> {
  before = @solution.last().values
  @region.guess(before, zero.guess(before, prediction.values, @variables))
}

// Adds a step to the trajectory, and chooses the next. `strain` is none if there are no bounds.
fn Stepper.accept(edit self, take end: Point, error: F64, take strain: Strain?) {
  proved require end.order == @control.order and has_every_value(end, @problem)
  proved require @region.has(end.values) and @solution.last().time < end.time <= @problem.to
  proved require control.is_short_enough(@solution.last().time, end.time, @problem)
  claim @has_attempted_once_since(old self)

  (step, blur) = (end.time - @solution.last().time, @blur_at(end.time, end.values))
  errors = if @control.may_change_order(blur) {
    Errors { own: error, lower: @lower_error(end), higher: @higher_error(end) }
  } else {
    Errors { own: error }
  }

  is_at_set_time = @timetable.next_time() is not none and end.time == @latest_end(end.order)
  @solution.accept(end.time, take end.values, end.order)
  @follow_levels(is_at_set_time)
  if is_at_set_time or @levels.is_halting() {
    @control.wind_down()
  } else {
    @control.after_accepted(step, errors, blur)
  }

  if take strain is some(strained) {
    @control.shorten_to(strained.longest_step)
    @strain = strained
  }
}

// Lists the levels that the latest step passed, or leaves them due.
fn Stepper.follow_levels(edit self, is_at_set_time: Bool) {
  claim identical(self, Stepper { ..old self, levels: @levels, solution: @solution })
  claim identical(@solution.points, old @solution.points)
  claim identical(@solution.effort, old @solution.effort)
  claim identical(@solution.finished_by, old @solution.finished_by)

  points = @solution.points.last_items(@solution.last().order + 1)
  for passage in @levels.follow(points, is_at_set_time) {
    @solution.note(passage.event, passage.time)
  }
}

// The next step is to end at the level. If there's no time for one, the run is there already.
fn Stepper.reject_for_level(edit self, overrun: Overrun) {
  claim @has_attempted_once_since(old self) and identical(@solution.points, old @solution.points)
  claim identical(self, Stepper {
    ..old self,
    solution: @solution,
    levels: @levels,
    control: @control,
  })

  claim @control.order <= old @control.order

  @solution.reject(:error_too_large)
  there = @predict(@control.order, overrun.time).values
  if @control.aim_for(overrun.time, @solution.last(), @blur_at(overrun.time, there)) { return }
  @levels.make_due(overrun.events, @solution.last().values)
  if @may_lower_after_rejection() { @control.wind_down() }
}

fn Stepper.reject_for_bound(edit self, end: Point, error: F64) {
  claim @has_attempted_once_since(old self) and identical(@solution.points, old @solution.points)

  (step, blur) = (end.time - @solution.last().time, @blur_at(end.time, end.values))
  @solution.reject(:error_too_large)
  @control.after_overshoot(step, @errors_of_rejected(end, error), blur)
}

fn Stepper.reject_for_error(edit self, end: Point, error: F64) {
  claim @has_attempted_once_since(old self) and identical(@solution.points, old @solution.points)

  (step, blur) = (end.time - @solution.last().time, @blur_at(end.time, end.values))
  @solution.reject(:error_too_large)
  @control.after_large_error(step, @errors_of_rejected(end, error), blur)
}

// One more step has been counted, whose inner solve didn't fail.
spec fn Stepper.has_attempted_once_since(self, before: Stepper) -> Bool {
  @solution.effort.attempted_steps == before.solution.effort.attempted_steps + 1
    and @solution.effort.failed_solves == before.solution.effort.failed_solves
    and (@control.order - before.control.order).abs() <= 1
    and identical(@problem, before.problem)
    and identical(@newton, before.newton)
    and identical(@solution.finished_by, before.solution.finished_by)
}

// Rejections in a row mustn't take the order more than one below the last accepted step's.
fn Stepper.may_lower_after_rejection(self) -> Bool { @control.order >= @solution.last().order }

fn Stepper.errors_of_rejected(self, end: Point, own: F64) -> Errors {
  Errors { own, lower: if @may_lower_after_rejection() { @lower_error(end) } else { none } }
}

// The error that the step would have had at the order below, if there is one.
fn Stepper.lower_error(self, end: Point) -> F64? {
  if end.order == 1 { return none }
  @predict(end.order - 1, end.time).error_of(end.values, @variables)
}

// The same for the order above, if that's allowed, has the points that it needs and would have time
// to come down for the next set time.
fn Stepper.higher_error(self, end: Point) -> F64? {
  order = end.order + 1
  has_points = order + 1 <= @solution.points.size - @origin.position
  if not (order <= @problem.max_order and has_points and end.time < @latest_end(order)) {
    return none
  }

  @predict(order, end.time).error_of(end.values, @variables)
}

fn Stepper.blur_at(self, time: F64, values: [F64]) -> Blur {
  blurs.judge(@solution.points[@origin.position..], time, values, @variables)
}

fn Stepper.predict(self, order: Order, time: F64) -> Prediction {
  @origin.predict(@solution.points, order, time)
}
