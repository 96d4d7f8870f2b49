# stiff

Integrates equations that mix very fast and very slow changes, such as reaction networks and thermal models. It uses implicit backward differences of order 1 to 5, adjusts its step size and order as it goes, and keeps its slope matrix for as long as that works. Some variables can be fixed by constraints.

Add it to a Stet program with `stet add PATH/TO/THIS/FOLDER local/stiff`. Then:

```stet
import local/stiff

// A probe follows a block a million times faster than the block cools.
fn rates(_time: F64, y: [F64]) -> List<F64> {
  (block, probe, heat_loss) = (y[0], y[1], y[2])
  [
    -heat_loss,
    1e6 * (block - probe),
    heat_loss - 0.5 * (block - 20.0),  // A constraint: this has to be zero.
  ]
}

fn main() {
  problem = stiff.Problem { start: [100.0, 20.0, 0.0], to: 10.0, algebraic: [2] }
  solution = stiff.solve(problem, rates)
  for correction in solution.corrections { Console.print("corrected {correction}") }
  if solution.at(2.0) is some(y) { Console.print("probe at time 2: {y[1].to_fixed(2)}") }
  Console.print("{solution.effort}")
}
```

The rate function returns one number for each variable: its rate of change or, for a variable that's listed in `algebraic`, an amount that has to be zero. It can be a closure, and it can fail. demo/main.stet solves a reaction network.

## The problem
| Field | Default | What it is |
|-|-|-|
| `start` | | The starting values. An algebraic variable's can be a guess. |
| `from`, `to` | 0, and none | The span of time, which runs forward. |
| `algebraic` | `[]` | The positions of the variables that constraints fix. |
| `bad_start` | `:correct` | Or `:refuse`, to fail if the start breaks a constraint. |
| `relative_tolerance` | `1e-6` | At least 1e-13, and less than 1. |
| `absolute_tolerance` | `:all(1e-9)` | Or `:per_variable([…])`. Set it below the smallest value that matters, or that can grow to matter. |
| `max_step` | none | Set it below the briefest pulse or cycle of an input that begins later in the run, since a step can't see one that it jumps over. |
| `max_order` | 5 | Use 2 if a fast oscillation that's barely damped, at a ratio under about 0.01, holds the steps back. |
| `max_attempts` | 1,000,000 | Stops the run after this many steps, since a rate that chatters, as an on/off thermostat's does, would take billions. A long, sound run may need a higher limit, or `none` to lift it. |

Each step's estimated error in each variable `y` is held within `absolute + relative * |y|`. Those errors add up, so the error of a whole run is often tens of times that, and more if the system never forgets them.

## The solution
| | |
|-|-|
| `points` | The start and each accepted step, with its `time`, `values` and `order`. |
| `last()` | The last of those. |
| `at(time)` | The values at any time in the run, or none outside it. |
| `corrections` | Each starting value that was changed, as `variable`, `given` and `corrected`. |
| `effort` | `attempted_steps`, `accepted_steps`, `rejected_steps`, `failed_solves`, `rate_calls`, `slope_matrices` and `factorizations`. |

`solve` can fail with:
- `Refusal`, before any step, if the problem makes no sense or its start can't be made to meet the constraints.
- `Stopped`, if the end can't be reached, as when the solution blows up. It has the `reason`, and the solution so far as `partial`.
- `WrongRateCount`, or the rate function's own failure.

## Limits
- The constraints have to fix the algebraic variables directly (index 1). If one of those would jump, the run stops there. Solve each side of the jump as its own problem, and the second start will be corrected.
- A constraint that only jumps across zero can't be told from a very steep one. So a start is reported as corrected to the jump, though the constraint isn't met there. The run then usually stops at once, but an empty span succeeds.
- A step can't be shorter than about 1e-15 times the current time. That can stop a run as early as time 10, if an input jumps and sets a variable at zero moving at 1e6. If something very sudden happens, begin a new problem there with its time counted from 0.
- The answers can't be better than your rates. Adding a slow rate to a huge flow, and then taking off the reverse flow, rounds the slow one away, and a long run may then crawl, or succeed without that rate. Work out a fast equilibrium's net flow first, as in `(forward - back) + slow`.
- A power below 1 takes its reagent all the way to zero, so give it a value beyond there, as in `max(y, 0.0).sqrt()`. Otherwise the run stops at that point.
- A reagent that reacts with itself blows up if it gets below zero. Steps that would take it there are rejected, but a rare one gets through and the run stops, more often at a loose absolute tolerance. Only zero is watched, so a conversion whose rate is `k * (1 - x)²` blows up once it's within a tolerance of 1. To be safe from both, write the square as `y * y.abs()`.
- The slope matrix is dense. A rod of 1,000 cells takes about half a second, and one of 2,000 about two seconds. A system of two variables takes over a million steps a second.

## What's proved, and what's only tested
These are proved for stopped runs as well as finished ones, in the floating-point arithmetic that really runs. Each says where its proof stops.

**A step is only accepted if all of these hold,** and a rejected one leaves the trajectory as it was.
- Its values are the ones that its inner solve converged to, and they're finite. That solve was of the equation through the latest points, for the time and the order that are recorded. That the equation's coefficients are those of backward differences is only tested.
- Those values are one correction, of at most a tolerance, from a trial at which that same equation passed a check. Either no equation had more than a tenth of a tolerance left and no constraint had anything, or the correction was at most a fiftieth of a tolerance and a probe of the rates nearby confirmed it. That the probe is right, and so that the step is within the tolerances of its equation's exact solution, is only tested.
- Its error, as estimated for the recorded time and order, is within your tolerances in every variable. That the estimate is close to the true error is only tested.
- The check for a false crossing of zero was made on that very step, and found none. That it recognizes one is only tested.

**The run**
- It begins at `from`. A finished run ends exactly at `to`, and a stopped one before it.
- The order changes by at most one from each attempt to the next, and from each accepted step to the next. It stays between 1 and `max_order`.
- No point's time is more than `max_step` after the one before.
- There are never more than `max_attempts` attempts, and a run is only out of attempts when it has had them all. Otherwise it only stops after a rejection of a step that was judged to be the shortest, and it gives that rejection's reason. That the step really was the shortest is only tested.
- Your rate function is only called at times within the span, with finite values, and during a step only at that step's time. That its results reach the solver unchanged is only tested.

**The account**
- Attempted steps equal accepted plus rejected steps, and there's one point for each accepted step, after the start.
- `attempted_steps` and `failed_solves` are the numbers of steps that were really tried and of inner solves that really failed. `slope_matrices` and `factorizations` are the numbers of times that the steps really set out to estimate slopes and to factor them. The total of `rate_calls` is only tested, against the real calls in nearly every test of a whole run.

**The start**
- The first point has your starting values, apart from the corrections that are listed. Each of those is to an algebraic variable, and gives its true old and new values. With `:refuse` there are none.
- Every algebraic variable begins within its tolerance of the value that the search for a consistent start found. Those values passed a check that the constraints decide them. That the check is right, that they meet the constraints, and that they're found when they exist, is only tested.
- A problem's own fields are refused just when they make no sense, such as a backward span or a tolerance of zero. Which `Refusal` you get is only tested.

Checked on every step, with a panic if it's false: time moves forward, and not past `to`. Indexes and counts are guarded, and it isn't proved that a run never panics, that it ends, or that a step which could be accepted is.

Everything else that's numerical is only tested, including accuracy, `at`, the choice of step sizes, and when slopes are reused or replaced. The tests compare with exact answers, with published ones (Robertson, Van der Pol, the Oregonator, HIRES and Akzo Nobel), and with an explicit method on generated reaction networks. In generated systems whose fast processes end, they solve every accepted step again with exact slopes, and estimate its error again.
