# Notes

## Open questions about the spec
Each says what happens today, and then what could be done instead.
1. **Should I be able to say which values my event sets outright?** Those have no error, and one that's only topped up keeps its own. My rule is only called once for each event, so the run judges by the numbers: a changed value keeps its error only if it was moved or scaled by a number of at most nine digits, and isn't such a number itself. That never hides a breach by more than chance, but a touch after a dose of 1/3 may stop the run. An event could instead list what it sets.
2. **May a step be over my tolerances where my rates' own rounding is?** After time 104, `325 sin(100 π t)` comes in steps of over two absolute tolerances, so a run that halts where it's zero stops there, by rule 1. With no events it leaps over those places. Likewise a spring at a position of 100 and a frequency of 1e6 can crawl where its speed is near zero. The tolerance could instead be widened to that rounding.
3. **May a step whose equation has no solution end on a bound?** With a fast drain that `if y > 0` shuts off, about one run in a hundred comes nearer to a lower bound of 0 than its shortest step, and then stops or crawls there, against rule 12. It could instead be put on the bound, as an exception to rule 1.

## Rules that must always hold
1. A step whose inner solve failed never gets into my trajectory, and nor does one whose estimated error is over my tolerances.
2. Every accepted step solves its implicit equation to within my tolerances, in every variable, whatever the rates were earlier in the run.
3. The order changes by at most one at a time, across events too, and stays between 1 and the highest that I allow.
4. Attempted steps equal accepted plus rejected steps, and the account tells me what was really done.
5. Starting values that break a constraint are corrected and reported, or refused. Nothing changes my values without my being told, at the start or at an event.
6. A run that succeeds goes forward in time from my start to exactly my end, or to a finishing event. One that can't get there fails, and never passes for a finished one.
7. My answers are about as accurate as I asked. Once a fast process is over, the slow ones go on at their true rates, and what should stay still does, however long the span.
8. Fast processes that have died away don't make the solver crawl or cost me accuracy, with bounds or without, even if they follow an input that's written in terms of time. No step over my tolerances is accepted to achieve that, and the slope matrix is reused while it works. The exceptions are an oscillation that's barely damped, for which I lower `max_order` myself, and rounding in my rates that's over my tolerances.
9. No step is longer than my `max_step`, even by rounding, and no more steps are attempted than my `max_attempts`, which is 1,000,000 unless I set or lift it.
10. No value that I get back is outside the bounds that I gave, even by rounding.
11. Bounds excuse nothing: every accepted step still solves its equation, and keeps its error, within my tolerances. A run that can't do that inside them fails.
12. If my equations really lead beyond a bound, by more than the tolerances, the run stops promptly where they reach it and names the variable, whatever came earlier and whatever slopes I give. It's never held there and passed off as a success. A variable that only comes near its bound, or rests on it, neither stops the run nor makes it crawl. The exception is where the run's own error really is thousands of tolerances at the bound. A value that my event sets outright has none. With such an error, a touch may take thousands of steps or stop the run, as `y' = sin(t)` from 0 does at a lower bound of 0, and a breach that's smaller than that error may pass.
13. No event is missed or happens twice. Each set time in the run has its event once, and so does each passage from over a tolerance short of a level to over a tolerance beyond.
14. Values at an event's own time are those afterward, and no value between points blends the two sides.
15. Noting a level changes no point of the run.
16. My rates are only asked about finite values, at times in the span. My slopes are only asked about finite values too, at times when my rates could be, so never at a set time where they may jump.
17. The account gives the true number of calls of my rates and of my slopes.
18. If I pass no slopes, my code needn't allow for them, and they change no point of my run. If I do, they needn't be exact, and all of these rules still hold.
19. A species that's exactly zero, and that nothing makes, stays absent. The slopes that I give may change what a run costs, but they never make it appear.

## Other rules
The owner has settled the first five. The rest of those about events come last.
- The caller lists the variables that constraints fix, and the rate function returns, in each one's place, an amount that has to be zero. The constraints have to fix those variables directly (index 1). Others, such as a pendulum's length, are refused.
- A bad start is corrected if that can be done by moving only the constrained variables, and the caller hasn't asked for a refusal. Otherwise it's refused.
- The order changes by at most one both from one attempt to the next, and from one accepted step to the next.
- A start at a set time is judged by the rates that follow it. So a constraint's jump there is reported as the start's correction and not the event's, sets off no level, and is refused with `bad_start: :refuse`.
- A variable may move by over its tolerance from one float of time to the next, so that no time has it at its level. Its event still happens once, within that much of the level, and one that halts the run happens on the near side.
- A starting value counts as breaking a constraint when it's more than its own tolerance from the value that meets it. A closer one is left as it is, and isn't reported.
- Where a constraint has several solutions, the correction is whichever one Newton's method reaches from the guess. If that's none, or is outside the bounds, it's sought inside them, first from the guess and then from others that are spread between the bounds. A guess where the constraint is flat may be refused.
- Constraints count as met where Newton's method settles and comes back to after a push, or where they all change sign together within a tolerance. So one that jumps across zero can be corrected to its jump, and the run then usually stops at its first step.
- The constraints count as fixing their variables at the start if searches from a tolerance away, or from a thousand, come back to the same answer. So a start may be refused where another solution is within a tolerance of it, or where rounding in a constraint is larger than the tolerance.
- A span whose `to` equals its `from` takes no steps, but its start is still corrected.
- A result from the rate function that isn't finite is refused at the start. Later it fails that inner solve, and a shorter step is tried. But outside the bounds, the results at the nearest values inside are used if those are finite.
- A rate that points outward at a bound is taken from just past it, so `if y < 0` switches it off there as `if y <= 0` would.
- An infinite bound on its own side is the same as none. A list of bounds is refused unless it has one place for each variable.
- A correction that's at most a tolerance outside the bounds is to the bound. A step may only be 0.9 of a tolerance outside, so a start beyond that is taken, and the run then stops.
- What the rates push beyond a bound is added up from step to step, and fades as the equations would make it. Unless it's under 1e-7 of a tolerance, that's found by calls of the rates, and not from the slopes alone. The run stops as it nears 0.9 of a tolerance. It's forgotten once the variables have moved a tolerance clear.
- A push isn't counted if the variable isn't algebraic, and will have turned back, or the run ended, within its estimated errors so far. Those count for at most 50 tolerances at the variable's own size, and a whole run excuses at most 10,000 at the bound. Once a variable has come to rest within its errors of a bound, they count for at most 50 tolerances there.
- A step that passes more than a tolerance beyond a bound between its ends is rejected. A step that overshoots a bound counts as rejected, and not as a failed solve.
- While an algebraic variable is at a bound, another variable may be moved by up to a tenth of its tolerance in a step, so that the constraints still hold when values are brought back to their bounds.
- A step counts as having too large an error, however small its estimate, if it takes a variable across zero to where the rates aren't finite, or to where its rate leads further away although it couldn't have carried it across. A rate at zero counts as unable to if it points back or is zero, or if it's both less than half the rate beyond and too slow to cover half the way to zero in the step. One variable's crossing only excuses another's if it was itself carried over, and really carries that one. A crossing has to pass both by the rates as they are, and by what they come to once fast and algebraic variables have settled. But where the rates are straight beyond zero, a crossing is only false if the variables that are leaving do so with no help from the rest, since spent ones die away on either side.
- The slopes are probed once in 32 solves, and replaced if they're no longer true. So a slow process may stand still for that many steps after a fast one ends.
- An inner solve that needs a new matrix asks the caller's rule first. It only estimates if an entry isn't finite, or the caller's slopes fail a probe or don't lead to an answer. Finite ones count as a matrix even then, and the estimate as another.
- In a run with bounds, the caller's slopes are only used where two to four calls of the rates show that each row is true to a thousandth.
- A variable only leaves exactly zero once the rates show that it's made. A correction that's within the error of its own last move of zero is to exactly zero.
- Slopes with the wrong number of rows, or of entries in any row, fail the run, even if an entry isn't finite too. The number of rows is reported first, and then the first row that's wrong.
- A step that's rejected at the shortest size stops the run. Not even a sudden change is crossed by a step that's over the tolerances.
- The shortest step is about 1e-15 of the time. But where one float of time moves a variable by 0.02 to 10 tolerances, it's one float, and the order comes down until the steps are through.
- The first step is about 1e-16 of the span, or the shortest there is at that time. So is the first after any event but a noted level. So an input that builds up from there is seen without a `max_step`, unless it's over by then.
- The start's `order` is 0, and the first step's is 1.
- `slope_matrices` and `factorizations` count only the steps' own, including any that came to nothing, as when the matrix was singular. The work of checking and correcting values, at the start or at an event, shows in `rate_calls`.
- A set time in an empty span doesn't happen, since it's at the end. A level that's reached just at the end does.
- The rates may jump at a set time that's at the end, though its event doesn't happen. The same goes for one that's outside either end by rounding, which is about 1e-15 of the larger end.
- The rates aren't asked about within about 1e-15 of a set time, relative to its size, so a jump may be off it by rounding. They're extended in a straight line from further off. Between set times that only differ by rounding, they're taken from the first later time that isn't a set one.
- In a span so short that every time in it is a set one, the rates are taken from its start, and the slopes are estimated.
- A `:change` event with no rule passed to `solve` stops the run, as one that gave no values.
- A level's tolerance is its variable's at that level. A level outside the bounds is never reached.
- A variable that starts short of a level by however little has yet to reach it. One that creeps or comes to rest within a tenth of a tolerance of a level has reached it.
- Levels that a run is at when it halts for an event count as simultaneous with that event. Once an event is due it happens, even if an earlier one at that time takes its variable away again.
- The levels that one jump sets off go in the order listed, and each is followed at once by any that it sets off itself. A correction counts as a jump.
- A set time that finishes the run is corrected too. An event that stops the run isn't listed, and changes nothing, unless it's only the rates afterward that aren't finite.
- A step that goes too far past a level that changes the values or finishes counts as rejected, and not as a failed solve. The order then comes down in up to three steps of the least time there is, as it does before a set time.
