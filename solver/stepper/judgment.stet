// Decides whether a step whose inner solve has converged is accepted. Nothing here changes the run.

part of stepper

// `end` has the step's values once they're within the bounds, and `error` is in tolerances.
data Judgment { end: Point, error: F64, finding: Finding }

// A step that's acceptable comes with the strain after it, if there are bounds.
type Finding = acceptable(Strain?) | past_level(Overrun) | beyond_bound(Overshoot) | inaccurate

// A step is accepted unless it goes too far past a level, goes too far beyond a bound or has too
// large an error. Of those, the first that applies is the reason.
fn Stepper.judge<E>(
  self,
  equation: bdf.Equation,
  prediction: Prediction,
  solved: [F64],
  rates: fn([F64]) -> List<F64> fails E,
) -> Judgment fails E {
  proved require not (prediction.error_share <= 0.0)
  claim if succeeds and result.finding is :acceptable(_) {
    has_every_value(result.end, @problem)
      and @region.has(result.end.values)
      and identical(result.end.time, equation.time)
      and result.end.order == @control.order
  }

  matrix = @newton.slopes else panic("a solve that converges keeps its slopes")
  fitted = fit.within(@region, solved, matrix, @variables)
  at_bounds = @judge_bounds(equation, prediction, solved, fitted, rates)
  end = Point { time: equation.time, values: take fitted.values, order: @control.order }

  // No error is small enough if it leaves a variable on the wrong side of zero for good.
  is_astray = @is_astray(end, solved, rates)
  error = if is_astray { F64.infinity() } else { prediction.error_of(end.values, @variables) }

  // A step that would do but for a bound shows where a level is too, and the level may come first.
  reached = if at_bounds is some(:too_far(_)) { solved } else { end.values[..] }
  if not is_astray and @overrun(end.time, reached, prediction) is some(overrun) {
    return Judgment { end, error, finding: :past_level(overrun) }
  }

  finding: Finding = match take at_bounds {
    some(:too_far(overshoot)) => :beyond_bound(overshoot)
    _ if not (error <= 1.0) => :inaccurate
    some(:bearable(strain)) => :acceptable(strain)
    none => :acceptable(none)
  }

  Judgment { end, error, finding }
}

// It's none if there are no bounds.
fn Stepper.judge_bounds<E>(
  self,
  equation: bdf.Equation,
  prediction: Prediction,
  solved: [F64],
  fitted: Fit,
  rates: fn([F64]) -> List<F64> fails E,
) -> Verdict? fails E {
  if not @region.has_bounds { return none }
  end = Point { time: equation.time, values: fitted.values, order: @control.order }
  points = @solution.points.last_items(end.order) + [end]
  errors = List.filled_by(solved.size, i => {
    prediction.error_share * (fitted.values[i] - prediction.values[i]).abs()
  })

  step = Step {
    solved,
    points,
    offsets: fitted.offsets,
    gamma: equation.gamma,
    settling: @newton.settling(@variables),
    errors,
    time_left: @timetable.stretch.to - equation.time,
    run_left: @problem.to - equation.time,
  }

  @strain.judge(step, @region, @variables, rates)
}

// Whether the step takes a variable across zero falsely. That's judged as it was solved, since a
// bound that holds another variable back would hide it.
fn Stepper.is_astray<E>(
  self,
  end: Point,
  solved: [F64],
  rates: fn([F64]) -> List<F64> fails E,
) -> Bool fails E {
  Point { time: now, values: before, .. } = @solution.last()
  if not zero.is_crossed(before, end.values) { return false }
  settling = @newton.settling(@variables)
  zero.is_falsely_crossed(before, solved, end.time - now, @variables, rates, results => {
    settling.rates(results)
  })
}

// Whether a step that's accurate enough goes too far past a level that the run has to halt for.
fn Stepper.overrun(self, time: F64, values: [F64], prediction: Prediction) -> Overrun? {
  if not @levels.may_halt() or @levels.is_halting() { return none }
  if not (prediction.error_of(values, @variables) <= 1.0) { return none }
  order = @control.order
  @levels.overrun(@solution.points.last_items(order) + [Point { time, values, order }])
}

// In tolerances. A step is measured against the polynomial through one more point than its order,
// or the first from the origin against the tangent.
spec fn Stepper.estimated_error(self, end: Point) -> F64 {
  points = @solution.points
  if points.size == @origin.position + 1 {
    tangent = start.along(
      points[@origin.position].values,
      @origin.rates,
      end.time - points[@origin.position].time,
    )
    return 0.5 * @variables.distance(tangent, end.values)
  }

  history = points.last_items(end.order + 1)
  bdf.error_share(history, end.time)
    * @variables.distance(bdf.polynomial(history, end.time), end.values)
}
