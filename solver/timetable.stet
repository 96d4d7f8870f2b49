// The set times that a run has yet to reach, and which side of each its rates are taken from.

import ./lu { Matrix }
import ./problem { Problem, shortest_step }

data Entry { time: F64, event: Int }

pub type Timetable {
  // The soonest is last, and of those at one time, the first that was listed.
  entries: List<Entry>,
  end: F64,
  pub readonly stretch: Stretch,
}

// The part of the span between two set times, or between one and an end. The rates may jump at a
// set time, or within rounding of it, so they're only asked about from `earliest` to `latest`.
pub type Stretch {
  pub readonly to: F64,
  earliest: F64,
  latest: F64,
  // A span may be so short that every time in it is a set one. The rates then have to be taken from
  // its start all the same.
  is_at_set_time: Bool = false,
}
  claim @earliest <= @latest

pub spec fn Stretch.covers(self, time: F64) -> Bool { @earliest <= time <= @latest }

pub spec fn Stretch.is_in_span(self, problem: Problem) -> Bool {
  claim every time: F64 {
    if result and @covers(time) { problem.from <= time <= problem.to }
  }

  problem.from <= @earliest <= @latest <= problem.to
}

// The rates are only asked about times in the problem's span.
pub spec fn keeps_to_span(timetable: Timetable, problem: Problem) -> Bool {
  identical(timetable.end, problem.to) and timetable.stretch.is_in_span(problem)
}

// With no events, they're asked about any of those just as it is.
pub spec fn is_whole_span(timetable: Timetable, problem: Problem) -> Bool {
  timetable.stretch.earliest == problem.from and timetable.stretch.latest == problem.to
}

pub fn Timetable.new(problem: Problem) -> Timetable {
  proved require problem.from <= problem.to and problem.from.is_finite() and problem.to.is_finite()
  claim keeps_to_span(result, problem)
  claim if problem.events.is_empty() { is_whole_span(result, problem) }

  // An event at the end doesn't happen, and nor does one that's outside the span by rounding. But
  // the rates may still jump at that end.
  rounding = shortest_step(max(problem.from.abs(), problem.to.abs()))
  var entries = List<Entry>(), is_set = false
  for event, listed in problem.events {
    :time(time) = listed.when else continue
    if problem.from - rounding <= time <= problem.from { is_set = true }
    if problem.from <= time <= problem.to + rounding {
      entries.push(Entry { time: min(time, problem.to), event })
    }
  }

  entries.sort_with((a, b) => a.time < b.time)
  entries.reverse()

  is_at_set_time = problem.events.any(event => event.when == :time(problem.from))
  start = Stretch { to: problem.from, earliest: problem.from, latest: problem.from, is_at_set_time }
  Timetable {
    entries,
    end: problem.to,
    stretch: stretch_from(problem.from, is_set, entries, problem.to, start),
  }
}

// The next time at which an event is to happen.
pub fn Timetable.next_time(self) -> F64? {
  claim if result is some(time) { time < @end }

  time = (try @entries.last()).time
  if time < @end { time } else { none }
}

// Takes off the events that are set for now, and returns them in the order listed.
pub fn Timetable.take_due(edit self, now: F64) -> List<Int> {
  var due = List<Int>()
  while @next_time() == now and @entries.pop() is some(entry) { due.push(entry.event) }
  due
}

// From now on, the rates are those after this set time.
pub fn Timetable.pass(edit self, now: F64) {
  require now <= @end and now.is_finite() and @end.is_finite()

  @stretch = stretch_from(now, true, @entries, @end, @stretch)
}

// If only set times are left, the rates go on being taken from the last time of `earlier`.
fn stretch_from(from: F64, is_set: Bool, entries: [Entry], end: F64, earlier: Stretch) -> Stretch {
  proved require from <= end and from.is_finite() and end.is_finite()
  claim from <= result.earliest <= result.latest <= end
    or (identical(result.earliest, earlier.latest) and identical(result.latest, earlier.latest))
  claim if entries.is_empty() and not is_set { result.earliest == from and result.latest == end }

  next = entries.last_where(entry => from < entry.time <= end)?.time
  to = next else end
  earliest = if is_set { from + shortest_step(from) } else { from }
  latest = if next is none { end } else { to - shortest_step(to) }
  if earliest <= latest { return Stretch { to, earliest, latest } }

  // The ends only differ by rounding, so the first time that isn't a set one stands for it all.
  var clear = if is_set { from.nextafter(F64.infinity()) } else { from }
  for entry in reverse entries {
    if entry.time > clear { break }
    if entry.time == clear { clear = clear.nextafter(F64.infinity()) }
  }

  if clear > end { return Stretch { ..earlier, to, earliest: earlier.latest } }
  Stretch { to, earliest: clear, latest: clear }
}

// The rates at a time in the stretch. Next to a set time they're extended in a straight line from
// further in. Just holding them would put a kink in a fast input, at a time that's late enough.
pub inline fn Stretch.rates_at<E>(
  self,
  time: F64,
  values: [F64],
  rates: fn(F64, [F64]) -> List<F64> fails E,
) -> List<F64> fails E {
  (near, far) = @times_to_ask(time)
  var results = rates(near, values)
  if far == near { return results }
  reach = (time - near) / (near - far)
  for i, further in rates(far, values) { results[i] += reach * (results[i] - further) }
  results
}

// The caller's slopes at a time in the stretch. They needn't be exact, so next to a set time
// they're just held. They can be estimated too, so they're never asked about a set time itself.
pub inline fn Stretch.slopes_at<E>(
  self,
  time: F64,
  values: [F64],
  given_slopes: fn(F64, [F64]) -> Matrix? fails E,
) -> Matrix? fails E {
  if @is_at_set_time { return none }
  (near, _) = @times_to_ask(time)
  given_slopes(near, values)
}

// The nearest time that's clear of a set one, and if that isn't this time, another that's further
// in.
inline fn Stretch.times_to_ask(self, time: F64) -> (F64, F64) {
  claim @covers(result.0) and @covers(result.1)
  claim if @earliest <= time <= @latest { identical(result, (time, time)) }

  if @earliest <= time <= @latest { return (time, time) }
  (near, inward) = if time < @earliest { (@earliest, 1.0) } else { (@latest, -1.0) }
  far = near + inward * shortest_step(near)
  (near, if @earliest <= far <= @latest { far } else { near })
}
