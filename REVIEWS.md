# Reviews

## 2027-01-07, at 8655208
Options are the defaults unless given.

### Bugs, worst first
1. **Rough slopes pass off a leak through a bound as a success.**
   - Input: `start: [0, 300, 300]`, `to: 1000`, `lower_bounds: :all(0.0)` and `max_step: 0.1`. The rates are `[-1e-10 + 1e4 * (y[1] - y[2]), 0, 0]`. The slopes are `[[-1, 1e4, -1e4], [0, 0, 0], [0, 0, 0]]`, in which the -1 should be 0.
   - Right answer: a stop near time 9 that names variable 0, since that's 100 tolerances beyond its bound by the end. See rules 12 and 18 of NOTES.md, and README.md's "your slopes are only used where they're exact". Plain `solve` stops at 8.95.
   - Seen: `solve_with_slopes` succeeds at time 1,000, with `[0, 300, 300]`. So it does with 1e6 in place of 1e4, but with 100 it stops as it should.
2. **A set time that's just outside the span, by rounding, stops a sound run.**
   - Input: `start: [0, 0]`, `algebraic: [1]` and `to: 0.3`, with noted events at `k * 0.1` for k = 1, 2 and 3. The rates are `[y[1], y[1] - (10 * t).floor()]`.
   - Right answer: success, with variable 0 at 0.3. Every jump has its event, and NOTES.md lets a jump be off its set time by rounding, and be at the end. With `to: 3 * 0.1` or `to: 0.35` the run succeeds.
   - Seen: "stopped at time 0.29999999999999977: the error is too large even for the shortest step". With more such events, spans to 0.6 and 0.7 stop too.
   - The start has the same fault. Take `from: 3 * 0.1`, `to: 1`, one event at 0.3 and the constraint `y[1] - (if t <= 3 * 0.1 { 0 } else { 1 })`. Variable 0 should end at 0.7, as it does with `from: 0.3`, but the run stops at its first step.

### For the owner to decide
These are named in README.md or NOTES.md, or follow from what is, but could hurt a user. The first four succeed with a wrong answer.
- **A slow leak through a bound can be hidden without slopes too** (open question 1), and by far more than ten tolerances. `y' = -5e-10 - k y`, with k at 1 until time 1 and then 0, a lower bound of 0 and `max_step: 0.1`, succeeds at time 10,000. It's then 5,000 tolerances beyond.
- **A ball goes through its floor.** Dropped from 10 m, and keeping 0.8 of its speed at each `:falls(0, 0.0)`, it succeeds at time 20 with a height of -250.7, unless the floor is a bound too.
- **A bound can wipe out a species.** `y' = -y` until time 50 and `y' = y` until 100, from 1 with a lower bound of 0, ends at 0 and not at 1.
- **A correction may not meet its constraint.** With `if y < 1 { y - 2 } else { y }` and an empty span, the start is reported as corrected to 0.99999999.
- **A late dose into a fast reaction stops the run, even with an event.** `A' = -1e6 A` and `B' = 1e6 A - 1e-5 B` stop when 100 is added to A at time 86,400, which is a day in seconds. Likewise `y' = 100 (1 - y)` from 0 can't begin at `from: 1.8e9`, which is today's Unix time.
- **Noting a level can stop a run,** against rule 15, by the rule that no event happens twice at one time. With rates of 0, three changes at time 1 that add 10, -10 and 10 succeed. With a noted `:rises(0, 5.0)` as well, the run stops there.
- **A touch of a bound can stop a run.** `y' = sin(t)` from 0, with a lower bound of 0, stops at 12.56 after 11,463 attempts. `y' = -exp(-t)` from 1 stops at 14.68 if its slope is given as -1 (open question 2).
- **A valve's law, `q |q| = h`, is fragile where the flow is zero.** Without bounds, a start of `[0, 0]` is refused though it meets the law. A tank with `h' = -q`, from `[1, 1]` with lower bounds of 0, comes to rest at time 2, and most runs go on from there. But it stops at a relative tolerance of 1e-9 with set times every 0.05, and at 1e-12 with one at time 1.

### Tried, with nothing wrong
- 3,000 drawn reaction networks with bounds, doses and `max_step`, against tight runs, and 1,500 of fractions between 0 and 1, with and without a constraint on their total. Each was run with no slopes, exact ones, and three or four kinds of rough ones.
- A battery, a pump, a rectifier, spiking neurons, a flame, an ignition, an enzyme and an epidemic. Simultaneous events, levels at the end, and constraints at tolerances from 1e-3 to 1e-12.
- Rods, pipes and fronts of up to 1,000 cells, spans from 1e-300 to 1e300, and values up to 1.7e308.

## 2027-01-08, at 9ae5f8d
The code is the same as at the last review, and what that found isn't repeated. Options are the defaults unless given.

### Bugs, worst first
1. **After an event empties a variable, a leak through its bound passes as a success.**
   - Input: `start: [1000]`, `to: 20` and `lower_bounds: :all(0.0)`, with a `:change` at time 10 that gives `[0]`. The rate is `100 sin(t)` before time 10, and `-5e-7` afterward. No slopes are given.
   - Right answer: a stop just after time 10 that names variable 0, which is 5,000 tolerances beyond by the end (rule 12). The exception for a run's own error doesn't apply, since the event's 0 is exact. A run from `[0]` at time 10 stops at 10.0018.
   - Seen: success at time 20, with `[0]`. So it is with a leak of 1e-6. `y' = -0.1 y - 1e-7` from 1,000, emptied at time 1, also succeeds at time 10, when it's 590 tolerances beyond.
2. **A stiff, well-damped spring that follows a slow input crawls, and runs out of attempts.**
   - Input: `start: [0, 0]` and `to: 100`, with rates of `[y[1], 1e12 * (t.sin() - y[0]) - 2e6 * y[1]]`. It's critically damped, and a million times faster than its input.
   - Right answer: about `[sin(100), cos(100)]`, in a few thousand steps. That's the job in SPEC.md, and rule 8 only excepts an oscillation that's barely damped. With the sine made by two more variables, in place of `t.sin()`, it takes 1,398 attempts.
   - Seen: "stopped at time 7.735681354882745: max_attempts steps have been attempted". It also stops with `max_order: 2`, from `[0, 1]`, at damping ratios from 0.05 to 5, and with a spring that's ten times slower. One that's 1,000 times slower succeeds, but in 32,722 attempts against 1,423.
3. **An event that changes nothing stops a sound run with a constraint.**
   - Input: `start: [0]`, `algebraic: [0]` and `to: 20`, with the mains as the constraint, `y[0] - 325 * (100 * pi * t).sin()`. There's a `:change` at `:rises(0, 0.0)`, whose rule returns the values as they are.
   - Right answer: success, with an event in each cycle. Nothing jumps, and rounding in the constraint is under a third of a tolerance where it stops. With `:note`, or with no event, the run succeeds, even to time 100.
   - Seen: "stopped at time 13.699999999999998: the error is too large even for the shortest step". Noted set times every 0.01, with `to: 100`, stop it too, at 53.67.
4. **Linear constraints with one plain solution are refused.**
   - Input: a chain of pressures, with `start` as 1e5 and then eleven zeros, `algebraic` as 1 to 11, and `to: 1`. The rate of variable 0 is `-y[0]`. Constraint i is `y[i-1] - 2 y[i] + y[i+1]`, with `-y[0]` in place of `y[12]`.
   - Right answer: the start is corrected to `y[i] = 1e5 (6 - i) / 6`, and the run succeeds, as it does from guesses of 1e5. NOTES.md allows a refusal where rounding in a constraint is over the tolerance, but here it's about 3e-11 against 1e-9.
   - Seen: "no starting values were found that meet the constraints to within the tolerances". Chains of 51 and 101 are refused too. Those of 10 and 20, which have no cell at zero, succeed.
5. **A row of tanks with square-root flows takes minutes.**
   - Input: 150 tanks, of which the first holds 10 and the rest 0, with `to: 1e4`. The flow from each to the next is `d.abs().sqrt().copysign(d)`, where d is the difference in their levels. The two ends are closed.
   - Right answer: 1/15 in each, within seconds. With `d / (d.abs() + 1e-9).sqrt()`, which only differs where d is near the tolerance, it takes 400 attempts and 0.06 s.
   - Seen: that answer, after 92 s, 153,198 attempts and 114 million rate calls. Four fifths of the points come before time 0.23. With 200 tanks and `max_attempts: 200000`, it had only reached time 0.23 after 322 s.
6. **An algebraic variable that jumps at a level stops the run, though an event is listed for it.**
   - Input: `start: [0, 0]`, `algebraic: [1]` and `to: 2`, with rates of `[1, y[1] - (if y[0] >= 1 { 1 } else { 0 })]`. There's an event at `:rises(0, 1.0)`, either noted or a `:change` that returns the values as they are.
   - Right answer: success with `[2, 1]`, since README.md says that such a jump stops the run "unless you list an event for it". The same jump by time, with a set time, succeeds. If only a set time is meant, or a switch that the rule changes, README.md should say so.
   - Seen: the event is listed, and then "stopped at time 0.9999999999999998: the error is too large even for the shortest step".

### For the owner to decide
- **Noted set times can make an answer 100 times less accurate, with no warning.** `y'' = -y` from `[1, 0]` to time 100 ends 7e-5 from the truth. With a noted event every 0.01 it ends 7e-3 away, at a relative tolerance of 1e-6. `y' = -y` from 1 to time 1 is off by one part in a million with no events, and by 150 with 300 of them. README.md says that errors add up, but gives the cost of an event only in attempts.

### Tried, with nothing wrong
- 1,000 drawn circuits with algebraic nodes, half of them with diodes. Each was run to time 0.1 with no events, with set times and with halting levels, and the answers compared.
- 1,500 coupled systems built from a known answer, with constraints, levels and set times, half with bounds, and most at negative or late times. Each had eight kinds of slopes, including transposed, negated, zero and 1e300. `at` and the count of a level's events were checked.
- Chains of up to 150 masses with nonlinear springs or contacts, the equations of Burgers, Allen-Cahn and Lorenz, a pendulum, a top and smoothed friction. These were only checked for stops and crawls.
- Blow-ups and a fold in a constraint at loose tolerances, growth that begins late or from near an unstable balance, a set time at 0 inside the span, and 600 constraints with 100 set times.
