// Watches for the levels that events wait for, along each step's own polynomial.

import ./bdf { Point }
import ./bernstein
import ./problem { Problem, Variables }
import ./region { Region }

// Both are in tolerances. A variable is at a level from this far short of it to this far beyond.
// The first is for one that can't cross, as when its rate is switched off or has no value there.
const allowed_shortfall = 0.1
const allowed_excess = 0.5

// A level is `due` once it's been reached, until its event happens. It's then `spent` until its
// variable has been more than a tolerance back.
type State = waiting | due | spent

type Watch {
  event: Int,
  variable: Int,
  level: F64,
  // This is 1 for rising to the level, and -1 for falling to it.
  direction: F64,
  tolerance: F64,
  // The heights that count as being at the level, and as being far enough back.
  near: F64,
  back: F64,
  state: State,
}

// In the order listed.
pub type Levels { watches: List<Watch> }

pub data Passage { event: Int, time: F64 }

pub fn Levels.new(problem: Problem, variables: Variables, region: Region, start: [F64]) -> Levels {
  var watches = List<Watch>()
  for event, listed in problem.events {
    (variable, level, direction) = match listed.when {
      :time(_) => continue
      :rises(variable, level) => (variable, level, 1.0)
      :falls(variable, level) => (variable, level, -1.0)
    }

    // A polynomial may stray beyond a bound, but the values never do.
    if region.excludes(variable, level) { continue }
    tolerance = variables.tolerance(variable, level)
    has_room = not region.excludes(variable, level - direction * tolerance)
    back = if has_room { (-tolerance).nextafter(-F64.infinity()) } else { -F64.infinity() }

    // One that begins close to its level isn't there yet.
    gap = direction * (level - start[variable])
    near = -min(allowed_shortfall * tolerance, if gap > 0.0 { gap / 2.0 } else { F64.infinity() })
    state: State = if gap > 0.0 { :waiting } else { :spent }
    watches.push(Watch { event, variable, level, direction, tolerance, near, back, state })
  }

  Levels { watches }
}

// How far the variable is beyond the level. It's negative short of it.
fn Watch.height(self, values: [F64]) -> F64 { @direction * (values[@variable] - @level) }

// The polynomial of one step, which passes through these points and ends at the last.
type Curve { from: read Point, to: read Point, hull: List<List<F64>> }

fn Curve.new(points: [Point]) -> Curve {
  Curve { from: points[points.size - 2], to: points[points.size - 1], hull: bdf.hull(points) }
}

// Its Bernstein coefficients. The first is made exact, so that it agrees with the step before.
fn Curve.heights(self, watch: Watch) -> List<F64> {
  var heights = @hull.map(values => watch.height(values))
  heights[0] = watch.height(@from.values)
  heights
}

// The time at a share of the way, which is never rounded back to the step before.
fn Curve.time_at(self, share: F64) -> F64 {
  if share == 1.0 { return @to.time }
  (@from.time + share * (@to.time - @from.time)).clamp(@from.time.nextafter(@to.time), @to.time)
}

// Each share of the way at which a step with these heights reaches the level anew.
fn Watch.pass_along(edit self, heights: [F64]) -> List<F64> {
  var shares = List<F64>(), share = 0.0
  while @state is not :due {
    if @state is :spent {
      share = bernstein.first_reach(heights.map(height => -height), -@back, share) else break
      @state = :waiting
    }

    share = bernstein.first_reach(heights, 0.0, share) else break
    shares.push(share)
    @state = :spent
  }

  if @state is :waiting and @near <= heights[0] <= heights[heights.size - 1] {
    shares.push(1.0)
    @state = :spent
  }

  shares
}

// Follows an accepted step, and returns the levels that it passed, in order. If the run is about to
// halt for an event, those that it ends at are due instead, so that they take their turn.
pub fn Levels.follow(edit self, points: [Point], is_halting: Bool) -> List<Passage> {
  var passages = List<Passage>()
  if @watches.is_empty() { return passages }

  curve = Curve(points)
  for edit watch in @watches {
    heights = curve.heights(watch)
    var shares = watch.pass_along(heights)
    end = watch.height(curve.to.values)
    if is_halting and watch.near <= end <= allowed_excess * watch.tolerance {
      is_arriving = watch.state is :waiting and end >= heights[0]
      if is_arriving or shares.pop() is not none { watch.state = :due }
    }

    for share in shares {
      passages.push(Passage { event: watch.event, time: curve.time_at(share) })
    }
  }

  passages.sort_with((a, b) => a.time < b.time)
  passages
}

// The events whose levels have been reached, and that have yet to happen.
pub fn Levels.due(self) -> List<Int> {
  @watches.filter(watch => watch.state is :due).map(watch => watch.event)
}

// Sees the values that an event left, and returns the events that they set off, in the order
// listed.
pub fn Levels.after_event(edit self, event: Int, values: [F64]) -> List<Int> {
  var set_off = List<Int>()
  for edit watch in @watches {
    if watch.event == event { watch.state = :spent }
    height = watch.height(values)
    if watch.state is :spent and height <= watch.back { watch.state = :waiting }
    if watch.state is :waiting and height >= 0.0 {
      watch.state = :due
      set_off.push(watch.event)
    }
  }

  set_off
}
