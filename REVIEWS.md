# Reviews

## 2027-01-07, at 8655208
Options are the defaults unless given.

### Bugs, worst first
1. **Rough slopes pass off a leak through a bound as a success.**
   - Input: `start: [0, 300, 300]`, `to: 1000`, `lower_bounds: :all(0.0)` and `max_step: 0.1`. The rates are `[-1e-10 + 1e4 * (y[1] - y[2]), 0, 0]`. The slopes are `[[-1, 1e4, -1e4], [0, 0, 0], [0, 0, 0]]`, in which the -1 should be 0.
   - Right answer: a stop near time 9 that names variable 0, since that's 100 tolerances beyond its bound by the end. See rules 12 and 18 of NOTES.md, and README.md's "your slopes are only used where they're exact". Plain `solve` stops at 8.95.
   - Seen: `solve_with_slopes` succeeds at time 1,000, with `[0, 300, 300]`. So it does with 1e6 in place of 1e4, but with 100 it stops as it should.
2. **A set time that's just outside the span, by rounding, stops a sound run.**
   - Input: `start: [0, 0]`, `algebraic: [1]` and `to: 0.3`, with noted events at `k * 0.1` for k = 1, 2 and 3. The rates are `[y[1], y[1] - (10 * t).floor()]`.
   - Right answer: success, with variable 0 at 0.3. Every jump has its event, and NOTES.md lets a jump be off its set time by rounding, and be at the end. With `to: 3 * 0.1` or `to: 0.35` the run succeeds.
   - Seen: "stopped at time 0.29999999999999977: the error is too large even for the shortest step". With more such events, spans to 0.6 and 0.7 stop too.
   - The start has the same fault. Take `from: 3 * 0.1`, `to: 1`, one event at 0.3 and the constraint `y[1] - (if t <= 3 * 0.1 { 0 } else { 1 })`. Variable 0 should end at 0.7, as it does with `from: 0.3`, but the run stops at its first step.

### For the owner to decide
These are named in README.md or NOTES.md, or follow from what is, but could hurt a user. The first four succeed with a wrong answer.
- **A slow leak through a bound can be hidden without slopes too** (open question 1), and by far more than ten tolerances. `y' = -5e-10 - k y`, with k at 1 until time 1 and then 0, a lower bound of 0 and `max_step: 0.1`, succeeds at time 10,000. It's then 5,000 tolerances beyond.
- **A ball goes through its floor.** Dropped from 10 m, and keeping 0.8 of its speed at each `:falls(0, 0.0)`, it succeeds at time 20 with a height of -250.7, unless the floor is a bound too.
- **A bound can wipe out a species.** `y' = -y` until time 50 and `y' = y` until 100, from 1 with a lower bound of 0, ends at 0 and not at 1.
- **A correction may not meet its constraint.** With `if y < 1 { y - 2 } else { y }` and an empty span, the start is reported as corrected to 0.99999999.
- **A late dose into a fast reaction stops the run, even with an event.** `A' = -1e6 A` and `B' = 1e6 A - 1e-5 B` stop when 100 is added to A at time 86,400, which is a day in seconds. Likewise `y' = 100 (1 - y)` from 0 can't begin at `from: 1.8e9`, which is today's Unix time.
- **Noting a level can stop a run,** against rule 15, by the rule that no event happens twice at one time. With rates of 0, three changes at time 1 that add 10, -10 and 10 succeed. With a noted `:rises(0, 5.0)` as well, the run stops there.
- **A touch of a bound can stop a run.** `y' = sin(t)` from 0, with a lower bound of 0, stops at 12.56 after 11,463 attempts. `y' = -exp(-t)` from 1 stops at 14.68 if its slope is given as -1 (open question 2).
- **A valve's law, `q |q| = h`, is fragile where the flow is zero.** Without bounds, a start of `[0, 0]` is refused though it meets the law. A tank with `h' = -q`, from `[1, 1]` with lower bounds of 0, comes to rest at time 2, and most runs go on from there. But it stops at a relative tolerance of 1e-9 with set times every 0.05, and at 1e-12 with one at time 1.

### Tried, with nothing wrong
- 3,000 drawn reaction networks with bounds, doses and `max_step`, against tight runs, and 1,500 of fractions between 0 and 1, with and without a constraint on their total. Each was run with no slopes, exact ones, and three or four kinds of rough ones.
- A battery, a pump, a rectifier, spiking neurons, a flame, an ignition, an enzyme and an epidemic. Simultaneous events, levels at the end, and constraints at tolerances from 1e-3 to 1e-12.
- Rods, pipes and fronts of up to 1,000 cells, spans from 1e-300 to 1e300, and values up to 1.7e308.
