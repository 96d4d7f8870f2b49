// Watches for the levels that events wait for, along each step's own polynomial.

import ./bdf { Point }
import ./bernstein
import ./control
import ./problem { Problem, Variables }
import ./region { Region }

// Both are in tolerances. A variable is at a level from this far short of it to this far beyond.
// The first is for one that can't cross, as when its rate is switched off or has no value there.
const allowed_shortfall = 0.1
const allowed_excess = 0.5

// In tolerances. A step that's to land on a level aims this far beyond, so as not to fall short.
const aimed_excess = 0.1

// A level is `due` once it's been reached, until its event happens. It's then `spent` until its
// variable has been more than a tolerance back.
type State = waiting | due | spent

type Watch {
  event: Int,
  // Whether the run has to halt for it, since it changes the values or finishes.
  halts: Bool,
  variable: Int,
  level: F64,
  // This is 1 for rising to the level, and -1 for falling to it.
  direction: F64,
  tolerance: F64,
  // The heights that count as being at the level, and as being far enough back.
  near: F64,
  back: F64,
  state: State,
  // How far short the variable was, if it moves too fast for any time to have it at the level.
  // Until it does get there, going back is counted from that place.
  early_by: F64 = 0.0,
}

// In the order listed.
pub type Levels { watches: List<Watch> }

pub data Passage { event: Int, time: F64 }

// A step that goes too far past a level that the run has to halt for. `time` is where it should
// have ended, and `events` has those whose levels it reaches by then.
pub data Overrun { time: F64, events: List<Int> }

pub fn Levels.new(problem: Problem, variables: Variables, region: Region, start: [F64]) -> Levels {
  var watches = List<Watch>()
  for event, listed in problem.events {
    (variable, level, direction) = match listed.when {
      :time(_) => continue
      :rises(variable, level) => (variable, level, 1.0)
      :falls(variable, level) => (variable, level, -1.0)
    }

    // A polynomial may stray beyond a bound, but the values never do.
    if region.excludes(variable, level) { continue }
    tolerance = variables.tolerance(variable, level)
    has_room = not region.excludes(variable, level - direction * tolerance)
    back = if has_room { (-tolerance).nextafter(-F64.infinity()) } else { -F64.infinity() }

    // One that begins close to its level isn't there yet.
    gap = direction * (level - start[variable])
    near = -min(allowed_shortfall * tolerance, if gap > 0.0 { gap / 2.0 } else { F64.infinity() })
    state: State = if gap > 0.0 { :waiting } else { :spent }
    halts = listed.action is not :note
    watches.push(Watch { event, halts, variable, level, direction, tolerance, near, back, state })
  }

  Levels { watches }
}

// How far the variable is beyond the level. It's negative short of it.
fn Watch.height(self, values: [F64]) -> F64 { @direction * (values[@variable] - @level) }

// The polynomial of one step, which passes through these points and ends at the last.
type Curve { from: read Point, to: read Point, hull: List<List<F64>> }

fn Curve.new(points: [Point]) -> Curve {
  Curve { from: points[points.size - 2], to: points[points.size - 1], hull: bdf.hull(points) }
}

// Its Bernstein coefficients. The first is made exact, so that it agrees with the step before.
fn Curve.heights(self, watch: Watch) -> List<F64> {
  var heights = @hull.map(values => watch.height(values))
  heights[0] = watch.height(@from.values)
  heights
}

// How much further these heights go after the step, in the moments that bring its order down.
fn Curve.run_on(self, heights: [F64]) -> F64 {
  [.., before, end] = heights else panic("a step has two ends")
  moments = @to.time - control.latest_end(@to.time, @to.order)
  F64(@to.order) * (end - before) * (moments / (@to.time - @from.time))
}

// The time at a share of the way, which is never rounded back to the step before.
fn Curve.time_at(self, share: F64) -> F64 {
  if share == 1.0 { return @to.time }
  (@from.time + share * (@to.time - @from.time)).clamp(@from.time.nextafter(@to.time), @to.time)
}

// The last time that's short of a share of the way.
fn Curve.time_before(self, share: F64) -> F64 {
  elapsed = (share - F64.epsilon()) * (@to.time - @from.time)
  time = @from.time + elapsed
  if time - @from.time > elapsed or time >= @to.time {
    min(time, @to.time).nextafter(@from.time)
  } else {
    time
  }
}

// Each share of the way at which a step with these heights reaches the level anew.
fn Watch.pass_along(edit self, heights: [F64]) -> List<F64> {
  if heights[0] >= @near { @early_by = 0.0 }
  var shares = List<F64>(), share = 0.0
  while @state is not :due {
    if @state is :spent {
      share =
        bernstein.first_reach(heights.map(height => -height), @early_by - @back, share) else break
      @state = :waiting
    }

    share = bernstein.first_reach(heights, 0.0, share) else break
    shares.push(share)
    @state = :spent
  }

  if @state is :waiting and @near <= heights[0] <= heights[heights.size - 1] {
    shares.push(1.0)
    @state = :spent
  }

  shares
}

// Looks along a step that hasn't been accepted yet.
pub fn Levels.overrun(self, points: [Point]) -> Overrun? {
  curve = Curve(points)
  var reached = List<(Int, F64)>(), aim: F64? = none
  for watch in @watches {
    heights = curve.heights(watch)
    var trial = copy watch
    share = trial.pass_along(heights).first() else continue
    reached.push((watch.event, share))
    if watch.halts and watch.better_end(heights, share, curve.run_on(heights)) is some(better) {
      aim = min(aim else 1.0, better)
    }
  }

  share = try aim
  Overrun {
    time: curve.time_before(share),
    events: reached.filter(((_, when)) => when <= share).map(((event, _)) => event),
  }
}

// Where a step that reaches the level at this share of the way should end, unless it already stays
// at the level from there on, and will when it has run on by this much.
fn Watch.better_end(self, heights: [F64], share: F64, run_on: F64) -> F64? {
  just_before = share - F64.epsilon()
  leaves =
    bernstein.first_reach(heights.map(height => -height), allowed_shortfall * @tolerance, share)
  is_over = bernstein.first_reach(heights, allowed_excess * @tolerance, just_before) is not none
    or heights[heights.size - 1] + run_on > allowed_excess * @tolerance
  if leaves is none and not is_over { return none }

  // It may only graze the level before it leaves.
  aim = bernstein.first_reach(heights, aimed_excess * @tolerance, just_before) else share
  if leaves is some(when) and when < aim { share } else { aim }
}

// Takes the levels of these events as reached, at these values.
pub fn Levels.make_due(edit self, events: [Int], values: [F64]) {
  for edit watch in @watches {
    if not events.has(watch.event) { continue }
    watch.state = :due
    if watch.height(values) <= watch.back { watch.early_by = -watch.height(values) }
  }
}

// Whether there's a level to halt for, and whether one has been reached.
pub fn Levels.may_halt(self) -> Bool { @watches.any(watch => watch.halts) }

pub fn Levels.is_halting(self) -> Bool {
  @watches.any(watch => watch.halts and watch.state is :due)
}

// Follows an accepted step, and returns the levels that it passed and that are only noted, in
// order. If the run is to halt, for a level or a set time, those that it ends at are due instead,
// so that they take their turn.
pub fn Levels.follow(edit self, points: [Point], is_at_set_time: Bool) -> List<Passage> {
  var passages = List<Passage>()
  if @watches.is_empty() { return passages }

  curve = Curve(points)
  var passed = List<List<F64>>()
  for edit watch in @watches {
    shares = watch.pass_along(curve.heights(watch))
    if watch.halts and not shares.is_empty() { watch.state = :due }
    passed.push(if watch.halts { [] } else { shares })
  }

  is_halting = is_at_set_time or @is_halting()
  for k, edit watch in @watches {
    (start, end) = (watch.height(curve.from.values), watch.height(curve.to.values))
    if is_halting and watch.near <= end <= allowed_excess * watch.tolerance {
      is_arriving = watch.state is :waiting and end >= start
      if is_arriving or passed[k].pop() is not none { watch.state = :due }
    }

    for share in passed[k] {
      passages.push(Passage { event: watch.event, time: curve.time_at(share) })
    }
  }

  passages.sort_with((a, b) => a.time < b.time)
  passages
}

// The events whose levels have been reached, and that have yet to happen.
pub fn Levels.due(self) -> List<Int> {
  @watches.filter(watch => watch.state is :due).map(watch => watch.event)
}

// Sees the values that an event left, and returns the events that they set off, in the order
// listed.
pub fn Levels.after_event(edit self, event: Int, values: [F64]) -> List<Int> {
  var set_off = List<Int>()
  for edit watch in @watches {
    if watch.event == event { watch.state = :spent }
    height = watch.height(values)
    if watch.state is :spent and height <= watch.back - watch.early_by { watch.state = :waiting }
    if watch.state is :waiting and height >= 0.0 {
      watch.state = :due
      set_off.push(watch.event)
    }
  }

  set_off
}
