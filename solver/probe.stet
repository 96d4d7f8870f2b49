// Finds out whether an answer that looks converged really is.
//
// Slopes that are far too steep, as after a fast process has ended, give tiny corrections that look
// like convergence. A large residual doesn't give that away, since a stiff equation has one even
// very near its answer. But such slopes can't undo a push either. So the values are pushed, and
// either all the equations are met at one place on the way, or Newton's method has to bring every
// value back. Meeting each equation at a place of its own shows nothing.

import random
import ./lu
import ./residuals { Residuals, Round }
import ./uneven

// Both are in tolerances. A push has to reach well past the round's own correction, since that may
// cross a kink, and yet stay within the tolerance.
pub const largest_correction = 0.02
const largest_push = 0.5

// Short of that, a push is this many corrections, so it disturbs the other variables little more
// than the solve did. It's at least this share of the value, to stand clear of its rounding.
const corrections_per_push = 30.0
const smallest_relative_push = 1e-11

// In tolerances. A variable that didn't come back gets a push like this, in case the first one was
// lost in rounding, or among the effects of the others' pushes.
const second_push = 30.0

// A variable has come back if no more than this share of its push is left after these rounds.
const allowed_share = 1e-3
const max_rounds = 5

const max_drift_rounds = 12

// How far the round's own change is followed, in search of a change of sign. The first is in
// tolerances, and the second in changes.
const extension = 0.1
const least_extension = 4.0

type Probe { residuals: Residuals, round: read Round, factors: read lu.Factors }

// Whether the round's small change can be believed. The factors have to be for the gamma of these
// residuals.
pub fn confirm<E>(
  residuals: Residuals,
  round: Round,
  factors: lu.Factors,
  rates: fn(F64, [F64]) -> List<F64> fails E,
) -> Bool fails E {
  Probe { residuals, round, factors }.straddles_answer(rates)
    or undoes_pushes(residuals, round, factors, rates)
}

// Whether the factors' slopes are true at the round's values, which needn't be next to the answer.
pub fn undoes_pushes<E>(
  residuals: Residuals,
  round: Round,
  factors: lu.Factors,
  rates: fn(F64, [F64]) -> List<F64> fails E,
) -> Bool fails E {
  probe = Probe { residuals, round, factors }

  // The same time gives the same pushes.
  var rng = random.new(residuals.equation.time.bits())
  shares = round.left.map(left => uneven.share(edit rng).copysign(left))

  // Slopes may be true on just one side of a kink.
  probe.passes(shares, rates) and probe.passes(shares.map(share => -share), rates)
}

// Whether extending the change passes a place where all the equations are met. This doesn't rely
// on slopes, so it also serves where there are none, as at a jump or at the tip of a square root.
fn Probe.straddles_answer<E>(self, rates: fn(F64, [F64]) -> List<F64> fails E) -> Bool fails E {
  var times = 1.0 / F64.epsilon()
  for i, change in @round.change {
    // A trace would be swamped by a share of its tolerance.
    room = min(extension * @tolerance(i), 0.5 * @round.values[i].abs())
    if change != 0.0 { times = min(times, room / change.abs()) }
  }

  values = @round.moved(max(times, least_extension))
  (near, far) = (@round.left, @residuals.at(values, rates(@residuals.equation.time, values)))
  slight = List.filled_by(near.size, i => @residuals.slight_size(@round, i))

  // The equation that's furthest from being met says where that place has to be.
  excess =
    List.filled_by(near.size, i => if near[i] == 0.0 { 0.0 } else { near[i].abs() / slight[i] })
  worst = excess.find_max_by(ratio => ratio) else panic("there's at least one variable")
  way = near[worst] / (near[worst] - far[worst])
  if not (0.0 < way <= 1.0) { return false }
  for i, left in near {
    if i != worst and not ((left + way * (far[i] - left)).abs() <= slight[i]) { return false }
  }

  true
}

// Tries one side. Each variable gets its share of a full push.
fn Probe.passes<E>(self, shares: [F64], rates: fn(F64, [F64]) -> List<F64> fails E) -> Bool
    fails E {
  var push = List.filled_by(shares.size, i => {
    wanted = max(
      corrections_per_push * @round.change[i].abs(),
      smallest_relative_push * @round.values[i].abs(),
    )

    shares[i] * min(wanted, largest_push * @tolerance(i))
  })

  stuck = @stuck_after(push, push.map(distance => distance.abs()), rates)
  if stuck.is_empty() { return true }

  // Just past a kink, as when a valve is barely open, the values still drift toward the answer,
  // however slowly. So it's enough that the slopes are true in the direction of that drift.
  drift = @drift_after(push, rates)
  for i in stuck {
    // Where the rates aren't finite, away from zero is the likeliest way out.
    direction = if drift[i].is_finite() { drift[i] } else { @round.values[i] }
    push[i] = (shares[i] * second_push * @tolerance(i)).copysign(direction)
  }

  // The rest have already shown that they come back, and these pushes may move them a long way.
  scales = List.filled_by(push.size, i => max(push[i].abs(), @tolerance(i)))
  @stuck_after(push, scales, rates).is_empty()
}

// The variables that Newton's method doesn't bring back from this push, each judged by its scale.
fn Probe.stuck_after<E>(
  self,
  push: [F64],
  scales: [F64],
  rates: fn(F64, [F64]) -> List<F64> fails E,
) -> List<Int> fails E {
  var values = @pushed(push), stuck = List<Int>()
  for _ in 0..max_rounds {
    stuck.clear()
    for i, change in @change_at(values, rates) {
      // Without the round's own change, the way back leads to exactly the values that were pushed.
      values[i] += change - @round.change[i]
      distance = (values[i] - @round.values[i]).abs()
      rounding = 4.0 * F64.epsilon() * @round.values[i].abs() + F64.smallest_normal()
      if not (distance <= allowed_share * scales[i] + rounding) { stuck.push(i) }
    }

    if stuck.is_empty() { break }
  }

  stuck
}

// The change that Newton's method goes on making after this push, once the rest has died away.
fn Probe.drift_after<E>(self, push: [F64], rates: fn(F64, [F64]) -> List<F64> fails E) -> List<F64>
    fails E {
  variables = @residuals.variables
  var values = @pushed(push), drift = copy push
  for _ in 0..max_drift_rounds {
    change = @change_at(values, rates)
    wobble = variables.size_of(values, List.filled_by(change.size, i => change[i] - drift[i]))
    drift = change
    if wobble <= 0.1 * variables.size_of(values, drift) { break }
    for i, amount in drift { values[i] += amount }
  }

  drift
}

fn Probe.pushed(self, push: [F64]) -> List<F64> {
  List.filled_by(push.size, i => @round.values[i] + push[i])
}

fn Probe.change_at<E>(self, values: [F64], rates: fn(F64, [F64]) -> List<F64> fails E) -> List<F64>
    fails E {
  @factors.solve(@residuals.at(values, rates(@residuals.equation.time, values)))
}

fn Probe.tolerance(self, i: Int) -> F64 { @residuals.variables.tolerance(i, @round.values[i]) }
