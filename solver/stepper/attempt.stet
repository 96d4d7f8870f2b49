// One attempt at a step: it's solved, then judged, and then accepted or rejected.

part of stepper

// Why an attempt came to nothing.
type Setback = rejected(Rejection) | overshot(Breach) | overran_level

// The latest that the next step may end, at this order.
fn Stepper.latest_end(self, order: Int) -> F64 {
  claim result <= (@timetable.next_time() else @problem.to)

  if @timetable.next_time() is some(time) { control.latest_end(time, order) } else { @problem.to }
}

// Tries one step, and returns why it was rejected, if it was.
fn Stepper.attempt<E>(
  edit self,
  stretch: Stretch,
  rates: fn(F64, [F64]) -> List<F64> fails E,
  given_slopes: fn(F64, [F64]) -> Matrix? fails E,
) -> Setback? fails E {
  spec earlier = old @solution.points

  // A step is only accepted with the very values that its inner solve converged to, unless some are
  // outside the bounds, and then with values less than a tolerance from them. That solve was of the
  // formula through the latest points, for the time and the order that are recorded.
  claim before Solution.accept(_, time, accepted, order) {
    last Newton.solve(_, equation, _, variables, _) returned :converged(answer)
      and fit.is_next_to(accepted, answer, old @region, variables)
      and strain.is_near_enough(accepted, answer, old @region, variables)
      and identical(equation, bdf.equation(earlier.last_items(order), time))
      and identical(equation.time, time)
      and identical(variables, old @variables)
  }

  // Its error, as estimated for that same time and order, is within the tolerances.
  claim before Solution.accept(_, time, accepted, order) {
    (old self).estimated_error(Point { time, values: accepted, order }) <= 1.0
  }

  // If it takes any variable across zero, it was checked for a false crossing, and had none.
  claim before Solution.accept(_, time, accepted, _) {
    spec latest = earlier[earlier.size - 1]
    zero.keeps_signs(latest.values, accepted)
      or (last zero.is_falsely_crossed(from, to, step, variables, _, _) returned false
        and identical(from, latest.values)
        and (last Newton.solve returned :converged(answer) and identical(to, answer))
        and identical(step, time - latest.time)
        and identical(variables, old @variables))
  }

  // A failed solve leaves no trace in the trajectory, and nor does any other rejected step.
  claim if Newton.solve returned :failed { identical(@solution.points, earlier) }
  claim if fails or result is not none { identical(@solution.points, earlier) }

  // No step passes the next set time, or looks back past the last event.
  claim before Solution.accept(_, time, _, _) {
    time <= ((old @timetable).next_time() else old @problem.to)
  }

  claim before bdf.equation(history, _) { history.size <= earlier.size - old @origin.position }

  claim before Stretch.times_to_ask(used, _) { identical(used, stretch) }

  // A step only wants the rates at its own time, whether for the solve, the slopes, the probe or a
  // crossing.
  claim before Stretch.rates_at(_, time, _, _) {
    last bdf.equation(_, end) returned _ and identical(time, end)
  }

  claim before Stretch.slopes_at(_, time, _, _) {
    last bdf.equation(_, end) returned _ and identical(time, end)
  }

  // The order that's chosen is the one that's used, and the one that's recorded.
  claim before bdf.equation(history, _) { history.size == old @control.order }
  claim before Solution.accept(_, _, _, recorded) { recorded == old @control.order }
  claim (@control.order - old @control.order).abs() <= 1
  claim identical(@problem, old @problem)
  claim identical(@solution.finished_by, old @solution.finished_by)

  claim if succeeds {
    @solution.effort.attempted_steps == old @solution.effort.attempted_steps + 1
      and @solution.effort.failed_solves
        == old @solution.effort.failed_solves + failed_solves_so_far()
      and @newton.has_counted_work_since(old @newton)
  }

  now = @solution.last().time
  order = @control.order
  limit = @latest_end(order)
  until = if @levels.is_halting() { min(control.moment_after(now), limit) } else { limit }
  time = @control.next_time(now, until, @problem)
  equation = bdf.equation(@solution.points.last_items(order), time)
  prediction = @predict(order, time)
  guess = zero.guess(@solution.last().values, prediction.values, @variables)
  inside = @region.guess(@solution.last().values, guess)
  outcome = @newton.solve(
    equation,
    inside,
    @variables,
    (asked, trial) => {
      @region.rates_at(trial, @variables, y => stretch.rates_at(asked, y, rates))
    },
    (asked, trial) => stretch.slopes_at(asked, trial, given_slopes),
  )

  :converged(solved) = outcome else {
    @solution.reject(:solve_failed)
    @control.after_failed_solve(time - now)
    return :rejected(:solve_failed)
  }

  matrix = @newton.slopes else panic("a solve that converges keeps its slopes")
  fitted = fit.within(@region, solved, matrix, @variables)
  verdict = @judge_bounds(
    equation,
    order,
    prediction,
    solved,
    fitted,
    (asked, y) => stretch.rates_at(asked, y, rates),
  )
  values = take fitted.values
  overshoot = if verdict is some(:too_far(found)) { found } else { none }

  // No error is small enough if it leaves a variable on the wrong side of zero for good. That's
  // judged as the step was solved, since a bound that holds another variable back would hide it.
  is_astray = zero.is_crossed(@solution.last().values, values)
    and zero.is_falsely_crossed(
      @solution.last().values,
      solved,
      time - now,
      @variables,
      trial => @region.rates_at(trial, @variables, y => stretch.rates_at(time, y, rates)),
      results => @newton.settling(@variables).rates(results),
    )
  error = if is_astray { F64.infinity() } else { prediction.error_of(values, @variables) }
  prove is_astray or identical(error, @estimated_error(Point { time, values, order }))

  // A step that would do but for a bound shows where a level is too, and the level may come first.
  reached = if overshoot is none { values[..] } else { solved[..] }
  if not is_astray and @overrun(time, reached, prediction) is some(found) {
    @solution.reject(:error_too_large)
    @aim_for(found)
    return :overran_level
  }

  blur = @blur_at(time, values)
  if overshoot is not none or not (error <= 1.0) {
    // Rejections in a row mustn't take the order more than one below the last accepted step's.
    may_lower = order > 1 and order >= @solution.last().order
    lower = if may_lower { @error_at(order - 1, time, values) } else { none }
    @solution.reject(:error_too_large)
    if overshoot is some(found) {
      @control.after_overshoot(
        time - now,
        Errors { own: max(error, found.tolerances), lower },
        blur,
      )
      return :overshot(found.breach)
    }

    @control.after_large_error(time - now, Errors { own: error, lower }, blur)
    return :rejected(:error_too_large)
  }

  var errors = Errors { own: error }
  if @control.may_change_order(blur) {
    if order > 1 { errors.lower = @error_at(order - 1, time, values) }
    has_room =
      order + 2 <= @solution.points.size - @origin.position and time < @latest_end(order + 1)
    if order < @problem.max_order and has_room {
      errors.higher = @error_at(order + 1, time, values)
    }
  }

  @solution.accept(time, values, order)
  is_at_set_time = time == limit and @timetable.next_time() is not none
  @follow_levels(is_at_set_time)
  if is_at_set_time or @levels.is_halting() {
    @control.wind_down()
  } else {
    @control.after_accepted(time - now, errors, blur)
  }

  if verdict is some(:bearable(strained)) {
    @control.shorten_to(strained.longest_step)
    @strain = strained
  }

  none
}

// Lists the levels that the latest step passed, or leaves them due.
fn Stepper.follow_levels(edit self, is_at_set_time: Bool) {
  claim identical(self, Stepper { ..old self, levels: @levels, solution: @solution })
  claim identical(@solution.points, old @solution.points)
  claim identical(@solution.effort, old @solution.effort)
  claim identical(@solution.finished_by, old @solution.finished_by)

  points = @solution.points.last_items(@solution.last().order + 1)
  for passage in @levels.follow(points, is_at_set_time) {
    @solution.note(passage.event, passage.time)
  }
}

// Whether a step that's accurate enough goes too far past a level that the run has to halt for.
fn Stepper.overrun(self, time: F64, values: [F64], prediction: Prediction) -> Overrun? {
  if not @levels.may_halt() or @levels.is_halting() { return none }
  if not (prediction.error_of(values, @variables) <= 1.0) { return none }
  order = @control.order
  @levels.overrun(@solution.points.last_items(order) + [Point { time, values, order }])
}

// Has the next step end at the level. If there's no time for one, the run is there already.
fn Stepper.aim_for(edit self, overrun: Overrun) {
  claim identical(self, Stepper { ..old self, levels: @levels, control: @control })
  claim old @control.order - 1 <= @control.order <= old @control.order

  there = @predict(@control.order, overrun.time).values
  if @control.aim_for(overrun.time, @solution.last(), @blur_at(overrun.time, there)) { return }
  @levels.make_due(overrun.events, @solution.last().values)
  if @control.order >= @solution.last().order { @control.wind_down() }
}

fn Stepper.blur_at(self, time: F64, values: [F64]) -> Blur {
  blurs.judge(@solution.points[@origin.position..], time, values, @variables)
}

// Judges the step that was just solved against the bounds, if there are any.
fn Stepper.judge_bounds<E>(
  self,
  equation: bdf.Equation,
  order: Order,
  prediction: Prediction,
  solved: [F64],
  fitted: Fit,
  rates: fn(F64, [F64]) -> List<F64> fails E,
) -> Verdict? fails E {
  if not @region.has_bounds { return none }
  end = Point { time: equation.time, values: fitted.values, order }
  points = @solution.points.last_items(order) + [end]
  errors = List.filled_by(solved.size, i => {
    prediction.error_share * (end.values[i] - prediction.values[i]).abs()
  })

  @strain.judge(
    Step {
      solved,
      points,
      offsets: fitted.offsets,
      gamma: equation.gamma,
      settling: @newton.settling(@variables),
      errors,
      time_left: @timetable.stretch.to - end.time,
      run_left: @problem.to - end.time,
    },
    @region,
    @variables,
    trial => @region.rates_at(trial, @variables, y => rates(equation.time, y)),
  )
}

// In tolerances. A step is measured against the polynomial through one more point than its order,
// or the first from the origin against the tangent.
spec fn Stepper.estimated_error(self, end: Point) -> F64 {
  points = @solution.points
  if points.size == @origin.position + 1 {
    tangent = start.along(
      points[@origin.position].values,
      @origin.rates,
      end.time - points[@origin.position].time,
    )
    return 0.5 * @variables.distance(tangent, end.values)
  }

  history = points.last_items(end.order + 1)
  bdf.error_share(history, end.time)
    * @variables.distance(bdf.polynomial(history, end.time), end.values)
}

// The error that a step of this order would have had, in tolerances.
fn Stepper.error_at(self, order: Order, time: F64, values: [F64]) -> F64 {
  @predict(order, time).error_of(values, @variables)
}

fn Stepper.predict(self, order: Order, time: F64) -> Prediction {
  @origin.predict(@solution.points, order, time)
}
