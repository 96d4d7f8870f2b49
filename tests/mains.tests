// Runs that halt where a fast variable crosses zero, so that rounding the time moves it by much of
// its tolerance.

import math { pi }
import stiff { Event, Problem }
import ./helpers { solved }

fn mains(time: F64, y: [F64]) -> List<F64> { [y[0] - 325.0 * (100.0 * pi * time).sin()] }

// These two are the ends of runs that test/large.stet has in full.

test "a level that changes nothing doesn't stop the mains" {
  events: List<Event> = [Event { when: :rises(0, 0.0), action: :change }]
  solution =
    solved(Problem { start: [325.0], from: 13.005, to: 20.005, algebraic: [0], events }, mains)
  expect solution.events.size == 350 and solution.last().values[0].is_near(325.0, 0.001)
}

test "nor do set times at each crossing" {
  events = List.filled_by(699, k => Event { when: :time(F64(5301 + k) * 0.01) })
  solution =
    solved(Problem { start: [325.0], from: 53.005, to: 60.0, algebraic: [0], events }, mains)
  expect solution.events.size == 699
}
