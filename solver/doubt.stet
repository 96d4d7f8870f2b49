// How far each variable may have strayed through the run's own errors. Those add up to many
// tolerances, so they can take a variable beyond a bound that its true solution only touches. It's
// excused if it's slowing down, and will have turned back within that distance.

import ./problem { Variables }

// A step's estimated error is counted this many times over, since it can be too small.
const error_margin = 1.5

// In tolerances at the variable's own size. Errors that cancel would otherwise excuse anything in a
// long run.
const max_doubt = 50.0

// In tolerances at the bound, over the whole run. Each takes about a step.
const max_excused = 1e4

// People write numbers with at most this many digits. One that has the run's errors in it has 16.
const round_digits = 9.0

// One step's push beyond a bound. `pace` is the variable's rate outward at the bound.
pub data Push { amount: F64, pace: F64, tolerance: F64, step: F64, time_left: F64 }

pub type Doubt {
  amounts: List<F64>,
  excused: List<F64>,
  // Each variable's pace in the latest step and in the one before, or 0 if it wasn't pushed.
  paces: List<F64>,
  paces_before: List<F64>,
}

pub fn Doubt.new(size: Size) -> Doubt {
  zeros = List.filled(size, 0.0)
  Doubt { amounts: zeros, excused: zeros, paces: zeros, paces_before: zeros }
}

// The doubt after a step to `values` with these errors. `carried` says what a small change comes to
// in the step, since equations that forget one forget the old errors too.
pub fn Doubt.after(
  self,
  values: [F64],
  errors: [F64],
  variables: Variables,
  carried: fn([F64]) -> List<F64>,
) -> Doubt {
  var amounts = carried(@amounts)
  for i, edit amount in amounts {
    kept = amount.max_ignoring_nan(0.0).min_ignoring_nan(@amounts[i])
    room = max_doubt * variables.tolerance(i, values[i]) - kept
    amount = kept + (error_margin * errors[i]).clamp(0.0, room)
  }

  Doubt { amounts, excused: @excused, paces: List.filled(values.size, 0.0), paces_before: @paces }
}

// An event's rule has changed the values from `before` to `after`.
pub fn Doubt.follow_change(edit self, before: [F64], after: [F64]) {
  for i, edit amount in @amounts { amount *= kept_share(before[i], after[i]) }
}

// How much of a value's error outlasts a change. One that's set outright has none, and the rule
// can't be asked again to see if it was. So it's taken to be, unless it has plainly been moved or
// scaled by a round number. Keeping too little can stop a run, but too much would hide a breach.
fn kept_share(before: F64, after: F64) -> F64 {
  if after == before { return 1.0 }
  if is_round(after, after.abs()) { return 0.0 }
  if is_round(after - before, max(before.abs(), after.abs())) { return 1.0 }
  ratio = (after / before).abs()
  if is_round(ratio, ratio) { ratio } else { 0.0 }
}

// Whether a number only has a few digits, apart from the rounding in numbers of this size.
fn is_round(number: F64, size: F64) -> Bool {
  unit = 10.0.pow(number.abs().log10().ceil() - round_digits)
  number == 0.0 or (number - unit * (number / unit).round()).abs() <= 4.0 * F64.epsilon() * size
}

// Uses up some of the doubt in variable i to excuse a push, if there's enough for that and for all
// that's still to come.
pub fn Doubt.excuse(edit self, i: Int, push: Push) -> Bool {
  Push { amount, pace, tolerance, step, time_left } = push
  @paces[i] = pace

  // It takes two steps to see how fast it's slowing.
  slowing = max(@paces_before[i] - pace, 0.0) / step
  to_come = if @paces_before[i] > 0.0 { pace * min(time_left, 0.5 * pace / slowing) } else { 0.0 }
  room = min(@amounts[i], max_excused * tolerance - @excused[i])
  if not (amount + to_come <= room) { return false }
  @amounts[i] -= amount
  @excused[i] += amount
  true
}
