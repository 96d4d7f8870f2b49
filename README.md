# stiff

This is a Stet package that works out how a system changes over time, when some of its processes are far faster than others. Such equations are called stiff. They're common in reaction networks and thermal models, and they make ordinary solvers crawl.

You give it the starting values, and a function that says how fast each is changing. It returns the values through time, and an account of the work that took. A variable can also be fixed by a constraint or kept within bounds, and a run can have events, such as doses and switches. Inside, it uses implicit backward differences of order 1 to 5, and chooses its own steps.

It's proved that a step is only accepted once the search for its values has converged and its estimated error is within your tolerances, that no value is outside your bounds, and that the steps are counted truly. The accuracy of the answers is only tested. [The last section](#whats-proved-and-whats-only-tested) has the details, and [Limits](#limits) says what to do if a run stops or crawls.

## A first run
Make a program, and add this package to it:

```sh
stet new cooling tool empty
cd cooling
stet add PATH/TO/THIS/FOLDER local/stiff
```

Put this in src/main.stet, and run it with `stet run src/main.stet`.

```stet
import local/stiff

// A probe follows a block a million times faster than the block cools.
fn rates(_time: F64, y: [F64]) -> List<F64> {
  (block, probe, heat_loss) = (y[0], y[1], y[2])
  [
    -heat_loss,
    1e6 * (block - probe),
    heat_loss - 0.5 * (block - 20.0),  // A constraint: this has to be zero.
  ]
}

fn main() {
  problem = stiff.Problem { start: [100.0, 20.0, 0.0], to: 10.0, algebraic: [2] }
  solution = stiff.solve(problem, rates)
  for correction in solution.corrections { Console.print("corrected {correction}") }
  if solution.at(2.0) is some(y) { Console.print("probe at time 2: {y[1].to_fixed(2)}") }
  Console.print("{solution.effort}")
}
```

It prints:

```text
corrected variable 2 from 0 to 40
probe at time 2: 49.43
attempted steps: 184 (181 accepted, 3 rejected), failed solves: 0, rate calls: 481, slope matrices: 1, factorizations: 35
```

The rate function returns one number for each variable. That's usually its rate of change. But a variable that's listed in `algebraic` is fixed by a constraint, and its number is an amount that has to be zero. Here the heat loss began as a guess of 0, so it was corrected to 40 before the first step. The function can be a closure, and it can fail.

In this folder, `stet run demo/main.stet` solves a reaction network, and `stet test` runs the tests.

## The problem
A `Problem` has these fields, of which you only have to give `start` and `to`.

| Field | Default | What it is |
|-|-|-|
| `start` | | The starting values. An algebraic variable's can be a guess. |
| `from`, `to` | 0, and none | The span of time, which runs forward. |
| `algebraic` | `[]` | The positions of the variables that constraints fix. |
| `bad_start` | `:correct` | A start that breaks a constraint is corrected, by moving only the algebraic variables. Use `:refuse` to fail instead. |
| `lower_bounds`, `upper_bounds` | none | Give `:all(0.0)`, or `:per_variable([0.0, none, …])` with a place for each variable. **For amounts that can't be negative, set `lower_bounds: :all(0.0)`.** |
| `relative_tolerance` | `1e-6` | It has to be at least 1e-13, and less than 1. |
| `absolute_tolerance` | `:all(1e-9)` | It can also be `:per_variable([…])`. Set it below the smallest value that matters, or that can grow to matter. |
| `max_step` | none | Set it below the briefest pulse or cycle of an input that begins later in the run and has no event, since a step can't see one that it jumps over. |
| `max_order` | 5 | Use 2 if a fast oscillation that's barely damped, at a ratio under about 0.01, holds the steps back. |
| `max_attempts` | 1,000,000 | The run stops after this many steps, since a rate that chatters, as a thermostat's does if it has no events, would take billions. A long, sound run may need a higher limit, or `none` to lift it. |
| `events` | `[]` | See [Events](#events). |

Each step's estimated error in each variable `y` is held within `absolute + relative * |y|`, which this page calls a tolerance. Those errors add up, so the error of a whole run is often tens of times that, and more if the system never forgets them.

## Bounds
Give bounds wherever you know them. An error that's well within the tolerances can take an amount below zero, where a reagent that reacts with itself blows up. Without bounds, that stops about 7% of runs in which radicals are made slowly and pair off (29,573 of 400,000 that were drawn). With them it stopped none. A conversion whose rate is `k * (1 - x)²` needs an upper bound of 1 in the same way.

- No value that you get back is outside its bounds, though it may equal one. **Your rate function may still be asked about values outside them.** If it isn't finite there, its results at the bounds are used.
- A variable may rest on its bound, and leave it again. A step that ends less than a tolerance beyond is brought back, and one that ends further out is tried again shorter.
- If the equations lead beyond a bound by about a tolerance, in one step or over many, the run stops there. Its reason is `:out_of_bounds(Breach { variable, bound })`.
- A start or a guess outside its bounds is refused, and so is one for which no correction is found inside them, or within a tolerance of them.

## Events
An event happens at a set time, or when a variable reaches a level. It can be noted, change the values or finish the run. This thermostat has two.

```stet
import local/stiff { Event, Problem }

// A room, and its heater's switch, which is a variable that stays still.
fn rates(_time: F64, y: [F64]) -> List<F64> { [2.0 * y[1] - 0.1 * (y[0] - 10.0), 0.0] }

fn main() {
  thermostat: List<Event> = [
    Event { when: :rises(0, 21.0), action: :change },  // Event 0: variable 0 rises to 21.
    Event { when: :falls(0, 19.0), action: :change },
  ]

  problem = Problem { start: [15.0, 1.0], to: 100.0, events: thermostat }
  solution = stiff.solve(problem, rates, (event, _time, y) => {
    [y[0], if event == 0 { 0.0 } else { 1.0 }]
  })

  for happened in solution.events {
    Console.print("at {happened.time.to_fixed(2)} the switch went to {happened.after[1]}")
  }
}
```

| `when` | It happens |
|-|-|
| `:time(t)` | At exactly that time, if it's from `from` up to but not at `to`. The rates may jump there, and the instant itself can be on either side, since they're never asked about it. One that's at `to`, or outside either end only by rounding, allows for a jump at that end, but doesn't happen. |
| `:rises(variable, level)`, `:falls(variable, level)` | When the variable reaches the level, to within its tolerance, or an event makes it jump to or over it. The level may be its bound. Passing and returning within one step counts, and starting at or beyond the level doesn't. It can only happen again once the variable has been more than a tolerance back. |

| `action` | What it does |
|-|-|
| `:note`, the default | It's only listed. Noting a level changes no point of the run. |
| `:change` | The third argument of `solve` is given the event's position in the list, the time and the values, and returns new ones. It may fail, as the rates may. |
| `:finish` | The run succeeds there, and no later event happens. |

- Events at one time go in the order listed, except that a level which a jump sets off comes next. Each sees the values that the last one left.
- After a set time or a change, algebraic variables are corrected as at the start, whatever `bad_start` is.
- The run stops with `:event_failed(EventFailure { event, fault })` if new values are the wrong number, aren't finite, are outside the bounds, can't be made to meet the constraints or have rates that aren't finite. So it does if an event would happen twice at one time.
- A time or a level that isn't finite is refused, and so is a variable that doesn't exist. So are a rising and a falling event on one variable, both changing values, whose levels are within two tolerances.

## Your own slopes
Each step is solved with a slope matrix (a Jacobian), which says how each rate depends on each variable. Estimating one takes two calls of your rates for each variable. If you know the slopes, call `solve_with_slopes` in place of `solve`. A rod of 500 cells then takes about 200 calls, and not 1,196.

```stet
import local/stiff

// Robertson's three reactions.
fn rates(_time: F64, y: [F64]) -> List<F64> {
  (slow, back, fast) = (0.04 * y[0], 1e4 * y[1] * y[2], 3e7 * y[1] * y[1])
  [back - slow, slow - back - fast, fast]
}

// There's a row for each rate or constraint, with that one's slope in each variable.
fn slopes(_time: F64, y: [F64]) -> List<List<F64>> {
  [
    [-0.04, 1e4 * y[2], 1e4 * y[1]],
    [0.04, -1e4 * y[2] - 6e7 * y[1], -1e4 * y[1]],
    [0.0, 6e7 * y[1], 0.0],
  ]
}

fn main() {
  problem = stiff.Problem { start: [1.0, 0.0, 0.0], to: 40.0 }
  solution = stiff.solve_with_slopes(problem, rates, slopes)
  Console.print("A is {solution.last().values[0].to_fixed(4)}")
  Console.print("the slopes were called {solution.effort.slope_calls} times")
}
```

- When a step needs a new matrix, it asks yours first, and that's reused while it works. Corrections, at the start and at events, still estimate their own.
- **Yours needn't be exact.** You can leave out weak terms, or hold a coefficient constant. Each matrix is probed with a few calls of the rates. One is estimated instead if yours fails that, doesn't lead to an answer, or has an entry that isn't finite. If `slope_matrices` is well above `slope_calls`, yours are often being replaced.
- They never make a species appear that's exactly zero, and that nothing makes. A run with bounds only uses slopes that are nearly exact. [Limits](#limits) has more on both.
- Your slopes are only asked about finite values, at times when your rates could be. So they're never asked outside the span, or at a set time.
- The wrong number of rows, or of entries in a row, fails the run with `WrongSlopeCount { expected, found, row }`, where `row` is none if it's the rows that were counted. Your function can be a closure, and it can fail.
- A rule for events goes last, as the fourth argument.

## The solution
A run that succeeds returns a `Solution`.

| Field or method | What it is |
|-|-|
| `points` | The start and each accepted step, with its `time`, `values` and `order`. A point at an event's time has the values afterward, and the first event there has the step's own as `before`. |
| `last()` | The last of those. |
| `at(time)` | The values at any time in the run, or none outside it. At an event's time they're those afterward, and the two sides are never blended. |
| `corrections` | Each starting value that was changed, as `variable`, `given` and `corrected`. |
| `events` | What happened, in order: the `event`'s position in your list, its `time`, the values `before` and `after`, and its own `corrections`. |
| `finished_by` | The position of the event that finished the run, if one did. |
| `effort` | `attempted_steps`, `accepted_steps`, `rejected_steps`, `failed_solves`, `rate_calls`, `slope_calls`, `slope_matrices` (given or estimated) and `factorizations`. Its text leaves out `slope_calls` if there were none. |

`solve` can fail in these ways:
- It fails with a `Refusal` before any step, if the problem makes no sense or its start can't be made to meet the constraints within the bounds.
- It fails with `Stopped` if the end can't be reached, as when the solution blows up, it's led beyond a bound or an event fails. That has the `reason`, and the solution so far as `partial`.
- It fails with `WrongRateCount` if your rates don't give one number for each variable, and it passes on any failure of your own rates or rule.

`solve_with_slopes` can also fail with `WrongSlopeCount`, or the failure of your slopes.

## Limits
The subjects that you're likeliest to meet come first, and so do the likeliest limits in each.

### Bounds, and amounts that run out
- A power below 1 takes its reagent all the way to zero, so give it a lower bound, or a value beyond there as in `max(y, 0.0).sqrt()`. Otherwise the run stops at that point.
- A fast drain that's shut off outright at its bound, as by `if y > 0`, can stop or crawl just short of it. That happens to about 1% of runs that drain at 1 to 1,000 near time 10. Let it taper, as `y / (1e-7 + y)` does.
- Square-root flows are fragile at zero. A row of 150 tanks that are linked by them crawls for minutes, and a start with a valve at rest is refused if its law is written as `q |q| = h`. Smooth the root, so that a difference `d` gives a flow of `d / (d.abs() + 1e-9).sqrt()`.
- A species that falls below its absolute tolerance may be set to a bound of zero, and one that only grows from itself then never comes back. Set that tolerance below the least amount that matters.
- A run can't tell its own errors from a breach of a bound that's no bigger. A variable that's turning back within its estimated errors is held at the bound, at about a step for each tolerance there, and by no more than 10,000 of them in the whole run. So `y' = sin(t)` from 0, with a lower bound of 0, stops at its second touch. Once it has come to rest there, its old errors excuse at most 50. A variable that's algebraic, or that arrives at full speed just as its rate is switched off, with no set time there, gets no such allowance. For either, raise its absolute tolerance to the run's real error, or leave its bound out.
- A value that an event changes counts as set outright, with no error, unless it was either moved or scaled by a number of at most nine digits. Only later errors can then excuse a touch of a bound, so one may stop the run. That's so after a dose of 1/3, which you can round to 0.333333333. It's also so for a value that's both scaled and moved, as by `2 y + 0.001`, which you can do in two events at one time.

### Events
- Each event that halts the run adds error, and every kind does so but a noted level. 10,000 noted set times made an oscillator 100 times less accurate, and it took tolerances 100 times smaller to make up for that. To read the values at many times, use `at` in place of events.
- After each halt, the steps start again, tiny and at order 1. That costs 25 to 50 attempts and about half as many factorizations, so a run with over 20,000 events may need a higher `max_attempts`. Watching levels makes a small system's steps two or three times slower.
- A tank whose rate is switched off at empty, as by `if y > 0`, can stop just short of its level's event. Put the level a little above empty, such as at 1e-6, or leave the rate on and let the event end the drain.
- A ball whose bounces fall below a tolerance goes through its floor, since it's never far enough back. Make the floor a bound too, and the run stops there.
- A level is judged by the run's own values, whose error is often tens of tolerances. So one that the true solution only just reaches, or only nears, may or may not happen. A variable that creeps to within a tenth of a tolerance has reached it.
- If a constraint jumps at a set time that's at the start, the start is judged by the rates after the jump. So it's the start that's corrected, or refused.

### Sudden changes at late times
- A step can't usually be shorter than about 1e-15 times the current time. That can stop a run as early as time 10, if an input jumps and sets a variable at zero moving at 1e6. An event at the jump mends that.
- A late dose into a fast reaction can stop the run even with its event. With `A' = -1e6 A` and `B' = 1e6 A - 1e-5 B`, adding 100 to A at time 86,400 does so. Raise the absolute tolerance, to 1e-4 in that case, or begin a new problem at the dose with its time counted from 0.
- A variable may move by over its tolerance between one float of time and the next, as one moving at 1 does at a level of 0 after time 1e7. Its event still happens once, but only within that much of the level.
- A run can't halt where the rounding in your rates moves a variable by more than about 1.4 tolerances. With `325 sin(100 π t)` as a constraint, events at its zeros work until time 104, and a longer run needs a larger absolute tolerance. From about half a tolerance of rounding, a level's event may be up to two from its level.

### Constraints
- The constraints have to fix the algebraic variables directly (index 1). Others, such as a pendulum's length, are refused.
- An algebraic variable can jump at a set time or by an event's change, but not merely at a level. Any other jump that's well over its tolerance stops the run. To have one at a level, put a switch in the constraint, which is a variable that stays still, and have the level's event change that.
- The search for a correction inside the bounds tries your guess and nine others. It can miss a solution that's next to a pole, so multiply a constraint out where you can.
- A chain of linear constraints from 1e5 to -1e5, with a cell at zero, can be refused from guesses of 0. Raise the absolute tolerance, which at 1e-6 was enough for 101 cells. Guesses of 1e5 only help a short chain.
- A constraint that only jumps across zero can't be told from a very steep one. So a start is reported as corrected to the jump, though the constraint isn't met there. The run then usually stops at once, but an empty span succeeds.
- A species only counts as absent while it and its rate are exactly zero. So give an algebraic variable that feeds it a guess of 0, and not a trace that's too small to be corrected. Where there are several constraints, return that variable's in its own place, or false slopes may pair it with another.

### Speed and rounding
- The slope matrix is dense. A rod of 1,000 cells takes about half a second, and one of 2,000 about two seconds. A system of two variables takes over a million steps a second, and about half as many with bounds.
- The answers can't be better than your rates. Adding a slow rate to a huge flow, and then taking off the reverse flow, rounds the slow one away, and a long run may then crawl, or succeed without that rate. Work out a fast equilibrium's net flow first, as in `(forward - back) + slow`.
- A stiff spring that follows an input crawls for a few hundred attempts before its steps grow, at the start and after each event. Its speed can't be known better than the rounding in its position times its frequency, which is 1e-8 at a position of 100 and a frequency of 1e6. Set the speed's absolute tolerance above that, or the run may crawl where the speed is near zero.

### Slopes that you give
- In a run with bounds, your slopes are only used where each row is true to about a thousandth, since they say how the run's errors fade. So rougher ones save it nothing. A false term that's weaker than that can still stop a run that only touches a bound.
- Rough slopes don't keep a total, such as the sum of a network's amounts, as exactly as true ones do. It can drift within the run's error, and so can a trace that's below its absolute tolerance.

## What's proved, and what's only tested
The proofs are about the floating-point arithmetic that really runs, and they cover stopped runs as well as finished ones. **They don't show that your answers are accurate, or that a problem which can be solved will be.** Those are only tested. Nor is it proved that a run always ends, or never panics.

### Each step
It's proved that a rejected step leaves the trajectory as it was, and that a step is only accepted if all of these hold:
- Its inner solve, which searches for the step's new values, converged on the equation for the time and the order that are recorded.
- That answer passed a check. Either the equation was already met, to a tenth of a tolerance and with any constraints exact, or a probe of your rates nearby confirmed it. One last correction, of at most a tolerance, follows the check. A variable that's at zero may skip it, but one with a rate only does so if its own equation was exactly met.
- Its values are finite, and they're that answer if it's within the bounds. If it isn't, each value that was outside has moved by at most 0.9 of its tolerance, and each other by at most a tenth.
- Its estimated error is within your tolerances, in every variable.
- If a variable crosses zero, the step passed a check that the crossing is real.

It's only tested that the formulas and the judgments in these are right: the backward differences, the probe, the error estimate and the check of a crossing.

### The run
It's proved that:
- It begins at `from`. A finished run ends exactly at `to`, or at the finishing event that `finished_by` names, which is the last in `events`. A stopped run ends before `to`, unless an event failed there.
- The order changes by at most one from each attempt to the next, and from each accepted step to the next, across events too. Every step's order is between 1 and `max_order`.
- No step is longer than `max_step`.
- There are never more than `max_attempts` attempts, and a run is only out of attempts when it has had them all.
- A run that stops because a step is too small, or because of a bound, has just had a step rejected for that reason. That no shorter step would have done is only tested.

### Your rates and slopes
It's proved that they're only asked about finite values, and never about a time outside the span, with events or without. In a run with no events, a step only asks them about its own time. It's only tested that they're never asked about a set time, and that their results reach the solver as they should.

### Bounds
It's proved that no value you get back is below its lower bound or above its upper one, whether it's in a point, a correction to the start or an event, or comes from `at`. It's only tested that a run stops when its equations lead beyond a bound, that it names the right variable, and that it goes on when they only reach one. [Limits](#limits) has the exceptions.

### The account
- It's proved that attempted steps equal accepted plus rejected steps, and that there's one point for each accepted step, after the start.
- It's proved that `attempted_steps` and `failed_solves` are the true counts.
- It's proved that `slope_matrices` and `factorizations` are true too, and they include any that came to nothing. In a run with events, that's proved of each attempt, and the totals are only tested.
- The totals of `rate_calls` and `slope_calls` are only tested, against the real calls in nearly every test of a whole run.

### The start
- It's proved that the run begins with your starting values, apart from those in `corrections`. Each of those is an algebraic variable's, and is listed with its true old and new values. With `:refuse` there are none.
- It's proved that each algebraic variable begins within its tolerance of the answer that a search found for the constraints. It's only tested that this answer meets them, that they allow no other nearby, and that one is found when it exists.
- The checks of a problem are proved to refuse just what makes no sense, such as a backward span, a tolerance of zero, a start outside its bounds or an event on a variable that doesn't exist. That `solve` makes every one of those checks, and which `Refusal` you get, is only tested.

### Events
- It's proved that only an event changes a point's values, and that it's then listed with the true ones before and after, at a time within the run.
- It's proved that an event whose new values are turned down isn't listed, and changes nothing. But if the run stops because the rates afterward aren't finite, the event may already be listed, with its values in the last point.
- It's proved that an event which isn't a `:change` alters only algebraic variables, and lists each in its `corrections`.
- The rest is only tested: that a change gives your rule's values, that no event is missed or happens twice, that each is at its set time or its level, and their order at one time. So is that neither a later step nor `at` blends the two sides of an event, and that noting a level changes no point. The tests read drawn runs back, and count their events again.

### Checked as it runs
The solver checks a few things on every run, and panics if one is false. They are that each step moves time forward and not past `to`, that events are listed in order of time, and that the order has come down to 1 before the steps start again after an event. Indexes and counts are guarded too.

### Only tested
Everything else is only tested, including accuracy at and between the points, the choice of step sizes, that an absent species stays so, and when slopes are reused or replaced. The tests compare with exact answers, with published ones (Robertson, Van der Pol, the Oregonator, HIRES and Akzo Nobel), and with an explicit method on generated reaction networks. In generated systems whose fast processes end, with bounds, with events and with neither, they solve every accepted step again with exact slopes, and estimate its error again. They do the same for networks whose slopes are given, exactly or with four kinds of flaw.
