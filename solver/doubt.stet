// How far each variable may have strayed through the run's own errors. Those add up to many
// tolerances, so they can take a variable beyond a bound that its true solution only touches. It's
// excused if it's slowing down, and will have turned back within that distance. strain.stet
// says how this fits in.

import ./region { Region }
import ./response { Response, lasting }

// A step's estimated error is counted this many times over, since it can be too small.
const error_margin = 1.5

// In tolerances at the variable's own size. Errors that cancel would otherwise excuse anything in a
// long run.
const max_doubt = 50.0

// In tolerances at the bound, over the whole run. Each takes about a step.
const max_excused = 1e4

// People write numbers with at most this many digits. One that has the run's errors in it has 16.
const round_digits = 9.0

// Doubt that's under this share of the way to a bound is left to fade as the slopes say.
const usual_share = 1e-3

// A variable at its bound keeps the doubt of one of that size, and this many times what it needs to
// go on at its pace.
const lingering_margin = 2.0

// How far the rates took a variable beyond its bound in one step. `pace` is its rate outward at the
// bound.
pub data Thrust { amount: F64, pace: F64, tolerance: F64, step: F64, time_left: F64 }

pub type Doubt {
  amounts: List<F64>,
  // How much each variable has been excused in the whole run.
  excused: List<F64>,
  // Each variable's pace in the latest step and in the one before, or 0 if it had no thrust.
  paces: List<F64>,
  paces_before: List<F64>,
}

pub fn Doubt.new(size: Size) -> Doubt {
  zeros = List.filled(size, 0.0)
  Doubt { amounts: zeros, excused: zeros, paces: zeros, paces_before: zeros }
}

// The doubt after a step of this length, with these errors. Equations that forget a small change
// forget the old errors too. The step has no paces until they're noted.
pub fn Doubt.after<E>(
  self,
  length: F64,
  errors: [F64],
  edit in_step: Response,
  region: Region,
  rates: fn([F64]) -> List<F64> fails E,
) -> Doubt fails E {
  watched = @outsized(in_step, region)
  var amounts = in_step.carry(lasting(@amounts, in_step.variables), watched, rates)
  Response { values, settling, variables, .. } = in_step
  for i, edit amount in amounts {
    var kept = amount.max_ignoring_nan(0.0).min_ignoring_nan(@amounts[i])

    // That's what is left after gamma, which at a high order is less than half of the step.
    if kept < @amounts[i] {
      kept = @amounts[i] * (kept / @amounts[i]).pow(length / settling.gamma)
    }

    room = max_doubt * variables.tolerance(i, values[i]) - kept
    amount = kept + (error_margin * errors[i]).clamp(0.0, room)
  }

  Doubt { amounts, excused: @excused, paces: List.filled(values.size, 0.0), paces_before: @paces }
}

// The variables that have neared their bounds without their doubt fading, as they would seem to if
// the slopes left out a pull.
fn Doubt.outsized(self, in_step: Response, region: Region) -> List<Int> {
  Response { values, variables, .. } = in_step
  var found = List<Int>()
  for i, amount in @amounts {
    usual =
      max(max_doubt * variables.tolerance(i, values[i]), usual_share * region.room(i, values[i]))
    if amount > usual and not variables.is_algebraic[i] { found.push(i) }
  }

  found
}

// Old errors may explain how a variable arrives at its bound, but not a new thrust once it has come
// to rest within them of it. Variable i has just spent a step within `room` of one, at this pace.
pub fn Doubt.linger(edit self, i: Int, room: F64, pace: F64, time_left: F64, tolerance: F64) {
  if room > @amounts[i] { return }
  to_come = max(pace, @paces_before[i]) * time_left
  @amounts[i] = @amounts[i].min_ignoring_nan(max_doubt * tolerance + lingering_margin * to_come)
}

// An event's rule has changed the values from `before` to `after`.
pub fn Doubt.follow_change(edit self, before: [F64], after: [F64]) {
  for i, edit amount in @amounts { amount *= kept_share(before[i], after[i]) }
}

// How much of a value's error outlasts a change. One that's set outright has none, and the rule
// can't be asked again to see if it was. So it's taken to be, unless it has plainly been moved or
// scaled by a round number. Keeping too little can stop a run, but too much would hide a breach.
fn kept_share(before: F64, after: F64) -> F64 {
  if after == before { return 1.0 }
  if is_round(after, after.abs()) { return 0.0 }
  if is_round(after - before, max(before.abs(), after.abs())) { return 1.0 }
  ratio = (after / before).abs()
  if is_round(ratio, ratio) { ratio } else { 0.0 }
}

// Whether a number only has a few digits, apart from the rounding in numbers of this size.
fn is_round(number: F64, size: F64) -> Bool {
  unit = 10.0.pow(number.abs().log10().ceil() - round_digits)
  number == 0.0 or (number - unit * (number / unit).round()).abs() <= 4.0 * F64.epsilon() * size
}

// Variable i had a thrust at this pace in the latest step. Whether or not that's excused, the next
// step needs it to see whether the variable is slowing down, or has come to rest.
pub fn Doubt.note_pace(edit self, i: Int, pace: F64) { @paces[i] = pace }

// Uses up some of the doubt in variable i to excuse a thrust, if there's enough for that and for
// all that's still to come.
pub fn Doubt.excuse(edit self, i: Int, thrust: Thrust) -> Bool {
  Thrust { amount, pace, tolerance, step, time_left } = thrust

  // It takes two steps to see how fast it's slowing.
  slowing = max(@paces_before[i] - pace, 0.0) / step
  to_come = if @paces_before[i] > 0.0 { pace * min(time_left, 0.5 * pace / slowing) } else { 0.0 }
  room = min(@amounts[i], max_excused * tolerance - @excused[i])
  if not (amount + to_come <= room) { return false }
  @amounts[i] -= amount
  @excused[i] += amount
  true
}
