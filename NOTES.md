# Notes

## Rules that must always hold
1. Every accepted step solves its implicit equation to within my tolerances, in every variable, and its estimated error is within them too. A step whose inner solve failed never gets into my trajectory. Nothing excuses a step from this: not a bound, a sudden change, rounding in my rates or what the rates were earlier in the run. A run that has no such step to take fails.
2. My rates and my slopes are only asked about finite values, at times in the span. My slopes are only asked at times when my rates could be, and never at a set time, where they may jump.
3. The order changes by at most one from each attempt to the next, and from each accepted step to the next, across events too. It stays between 1 and the highest that I allow.
4. Attempted steps equal accepted plus rejected steps, and the account tells me what was really done, including the true number of calls of my rates and of my slopes.
5. Starting values that break a constraint are corrected and reported, or refused. Nothing changes my values without my being told, at the start or at an event.
6. A run that succeeds goes forward in time from my start to exactly my end, or to a finishing event. One that can't get there fails, and never passes for a finished one.
7. My answers are about as accurate as I asked. Once a fast process is over, the slow ones go on at their true rates, and what should stay still does, however long the span.
8. Fast processes that have died away don't make the solver crawl or cost me accuracy, with bounds or without, even if they follow an input that's written in terms of time. The slope matrix is reused while it works. The exceptions are an oscillation that's barely damped, for which I lower `max_order` myself, and rounding in my rates that's over my tolerances.
9. No step is longer than my `max_step`, even by rounding, and no more steps are attempted than my `max_attempts`, which is 1,000,000 unless I set or lift it.
10. No value that I get back is outside the bounds that I gave, even by rounding.
11. A species that's exactly zero, and that nothing makes, stays absent.
12. If my equations really lead beyond a bound, by more than the tolerances, the run stops promptly where they reach it and names the variable, whatever came earlier. It's never held there and passed off as a success. A variable that only comes near its bound, or rests on it, neither stops the run nor makes it crawl. There are two exceptions:
    - The run's own error may really be thousands of tolerances at the bound, though a value that my event sets outright has none. With such an error, a touch may take thousands of steps or stop the run, as `y' = sin(t)` from 0 does at a lower bound of 0, and a breach that's smaller than that error may pass.
    - A fast drain that's shut off outright at its bound, as by `if y > 0`, may stop or crawl just short of it, in about one run in a hundred. The step that would get there has no solution, so rule 1 keeps it out.
13. No event is missed or happens twice. Each set time in the run has its event once, and so does each passage from over a tolerance short of a level to over a tolerance beyond.
14. Values at an event's own time are those afterward, and no value between points blends the two sides.
15. Noting a level changes no point of the run. The exception is a noted level that jumps set off twice at one time, which stops the run there, as any event would.
16. The slopes that I give needn't be exact. They may change what a run costs, but all of these rules still hold. If I give none, my code needn't allow for their failures.

## Other rules
### The start and the constraints
- A starting value breaks a constraint when it's more than its own tolerance from the value that meets it. A closer one is left as it is, and isn't reported.
- Where a constraint has several solutions, the correction is whichever one Newton's method reaches from the guess. If that's none, or is outside the bounds, it's sought inside them, first from the guess and then from others that are spread between the bounds. A guess where the constraint is flat may be refused.
- Constraints count as met where Newton's method converges and comes back to after a push, or where they all change sign together within a tolerance. They count as fixing their variables if searches from a tolerance away, or from a thousand, come back to the same answer. So a start may be refused where another solution is within a tolerance of it, or where rounding in a constraint is larger than the tolerance.
- A span whose `to` equals its `from` takes no steps, but its start is still corrected.

### Steps
- A result from the rate function that isn't finite is refused at the start. Later it fails that inner solve, and a shorter step is tried.
- The first step is about 1e-16 of the span, or the shortest there is at that time. So is the first after any event but a noted level. So an input that builds up from there is seen without a `max_step`, unless it's over by then.
- Where one float of time moves a variable by 0.02 to 10 tolerances, the shortest step is one float, and the order comes down until the steps are through.
- A step counts as having too large an error, however small its estimate, if it takes a variable across zero to where the rates aren't finite, or to where its rate leads further away although it couldn't have carried it across. A rate at zero counts as unable to if it points back or is zero, or if it's both less than half the rate beyond and too slow to cover half the way to zero in the step. One variable's crossing only excuses another's if it was itself carried over, and really carries that one. A crossing has to pass both by the rates as they are, and by what they come to once fast and algebraic variables have settled. But where the rates are straight beyond zero, a crossing is only false if the variables that are leaving do so with no help from the rest, since spent ones die away on either side.
- A variable only leaves exactly zero once the rates show that it's made. A correction that's within the error of its own last move of zero is to exactly zero.

### Bounds
- An infinite bound on its own side is the same as none.
- A rate that points outward at a bound is taken from just past it, so `if y < 0` switches it off there as `if y <= 0` would.
- A step may end 0.9 of a tolerance outside the bounds, and pass a whole one beyond between its ends. A correction that's up to a whole one outside is to the bound, so such a start may be taken, and the run then stop.
- What the rates take beyond a bound is added up from step to step, and fades as the equations would make it. Unless it's under 1e-7 of a tolerance, that's found by calls of the rates, and not from the slopes alone. The run stops as it nears 0.9 of a tolerance. It's forgotten once the variables have moved a tolerance clear.
- None of that is counted for a variable with a rate that will have turned back, or the run ended, within its estimated errors so far. Those count for at most 50 tolerances at the variable's own size.
- While an algebraic variable is at a bound, another variable may be moved by up to a tenth of its tolerance in a step, so that the constraints still hold when values are brought back to their bounds.

### Slopes
- The slopes are probed once in 32 solves, and replaced if they're no longer true. So a slow process may stand still for that many steps after a fast one ends.
- Slopes of the wrong shape fail the run even if an entry isn't finite too. The number of rows is reported first, and then the first row that's wrong.

### Set times
- The rates aren't asked about within about 1e-15 of a set time, relative to its size, so a jump may be off it by rounding. They're extended in a straight line from further off. For a set time outside the span, rounding is about 1e-15 of the larger end.
- Between set times that only differ by rounding, the rates are taken from the first later time that isn't a set one. In a span so short that every time in it is a set one, they're taken from its start, and the slopes are estimated.
- A set time that finishes the run is corrected too.
- A `:change` event with no rule passed to `solve` stops the run, as one that gave no values.

### Levels
- A level's tolerance is its variable's at that level. A level outside the bounds is never reached, and one that's reached just at the end happens.
- A variable that starts short of a level by however little has yet to reach it. The start's own correction sets off no level, even if it's for a jump at a set time there.
- If no float of time has a variable at its level, an event that halts the run happens on the near side.
- Levels that a run is at when it halts for an event count as simultaneous with that event. Once an event is due it happens, even if an earlier one at that time takes its variable away again.
- The levels that one jump sets off go in the order listed, and each is followed at once by any that it sets off itself. An event's correction counts as a jump.

### The points and the account
- The start's `order` is 0, and the first step's is 1. Before a set time, or a level that changes the values or finishes, the order comes down in up to three steps of the least time there is.
- A step that goes too far past a bound, or past such a level, counts as rejected, and not as a failed solve.
- `slope_matrices` and `factorizations` count only the steps' own. The work of checking and correcting values, at the start or at an event, shows in `rate_calls`. Slopes of mine that are finite count as a matrix even if they're replaced, and the estimate as another.
