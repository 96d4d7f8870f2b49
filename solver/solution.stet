// A trajectory, with the account of how it was made. Only this module can add to either.

import ./bdf { Point }
import ./problem { Correction, Order, highest_order }
import ./region { Region }

pub data Effort {
  attempted_steps: Int = 0,
  accepted_steps: Int = 0,
  rejected_steps: Int = 0,
  // The rejected steps whose inner solve failed. The rest had too large an error, or went too far
  // past a bound or a level.
  failed_solves: Int = 0,
  // Every call of the rate function, including those that estimate slopes.
  rate_calls: Int = 0,
  // Every call of the caller's slope function, if there is one.
  slope_calls: Int = 0,
  // How often the steps took a new slope matrix, given or estimated, and how often they factored
  // one.
  slope_matrices: Int = 0,
  factorizations: Int = 0,
}

pub Effort is Shown {
  fn text(self) -> Text {
    steps = "{@accepted_steps} accepted, {@rejected_steps} rejected"
    given = if @slope_calls > 0 { "slope calls: {@slope_calls}, " } else { "" }
    "attempted steps: {@attempted_steps} ({steps}), failed solves: {@failed_solves}, "
      + "rate calls: {@rate_calls}, {given}slope matrices: {@slope_matrices}, "
      + "factorizations: {@factorizations}"
  }
}

// Why a step was rejected.
pub type Rejection = solve_failed | error_too_large

// An event that happened, by its position in the problem's list.
pub data Occurrence {
  event: Int,
  time: F64,
  before: List<F64>,
  after: List<F64>,
  // The algebraic variables that then had to be changed to meet the constraints. `after` has these.
  corrections: List<Correction> = [],
}

pub type Solution {
  // The start, and then the end of each accepted step. One at an event's time has the values
  // afterward.
  pub readonly points: List<Point>,
  pub readonly effort: Effort,
  // The starting values that had to be changed to meet the constraints.
  pub readonly corrections: List<Correction>,
  // What happened, in order.
  pub readonly events: List<Occurrence> = [],
  // The event that finished the run, if one did.
  pub readonly finished_by: Int? = none,
  region: Region,
}
  claim @effort.attempted_steps == @effort.accepted_steps + @effort.rejected_steps
  claim 0 <= @effort.failed_solves <= @effort.rejected_steps
  claim @points.size == @effort.accepted_steps + 1 and @points.size > 0
  claim @points[0].order == 0 and not @points[0].time.is_nan()
  claim every i in 1..@points.size { follows(@points[i - 1], @points[i]) }
  claim every i in 1..@points.size { @points[0].time < @points[i].time }
  claim every point in @points { @region.has(point.values) }
  claim every happened in @events { @region.has(happened.before) and @region.has(happened.after) }
  claim @points.size > 0 and every happened in @events {
    @points[0].time <= happened.time <= @points[@points.size - 1].time
  }
  claim every k in 1..@events.size { @events[k - 1].time <= @events[k].time }

pub Solution is Equal

// Time moves forward, and the order changes by at most one.
pub spec fn follows(before: Point, after: Point) -> Bool {
  before.time < after.time
    and 1 <= after.order <= highest_order
    and before.order - 1 <= after.order <= before.order + 1
}

// The bounds that its points and `at` keep to.
pub spec fn bounds(solution: Solution) -> Region { solution.region }

// The values that the run began with, before any event at its start.
pub spec fn first_values(solution: Solution) -> [F64] {
  first = solution.points[0]
  if solution.events.size > 0 and solution.events[0].time == first.time {
    solution.events[0].before
  } else {
    first.values
  }
}

// The latest point. In a finished run, it's at the problem's `to` or at the finishing event.
pub fn Solution.last(self) -> read Point {
  claim identical(result, @points[@points.size - 1])

  @points[@points.size - 1]
}

// The values at any time that the run covered, from the polynomial of the step that crossed it.
// Where that strays beyond a bound, they're at the bound. At an event's own time they're those
// afterward.
pub fn Solution.at(self, time: F64) -> List<F64>? {
  claim if result is some(values) { bounds(self).has(values) }

  if not (@points[0].time <= time <= @last().time) { return none }
  end = @points.partition_point(point => point.time < time)
  if @points[end].time == time { return @points[end].values }
  points = @points[end - @points[end].order..end + 1]

  // The step itself ended at the values before any event there.
  if @events_from(@points[end].time).first() is some(happened)
      and happened.time == @points[end].time {
    arrival = Point { ..@points[end], values: happened.before }
    return @region.nearest(bdf.polynomial(points[..points.size - 1] + [arrival], time))
  }

  @region.nearest(bdf.polynomial(points, time))
}

fn Solution.events_from(self, time: F64) -> [Occurrence] {
  @events[@events.partition_point(happened => happened.time < time)..]
}

internal fn begin(time: F64, values: [F64], corrections: [Correction], region: Region) -> Solution {
  proved require region.has(values) and not time.is_nan()

  Solution { points: [Point { time, values, order: 0 }], effort: Effort {}, corrections, region }
}

internal fn Solution.accept(edit self, time: F64, take values: List<F64>, order: Order) {
  proved require follows(@last(), Point { time, values, order })
  proved require bounds(self).has(values)
  claim identical(bounds(self), bounds(old self))
  claim identical(@points, old @points + [Point { time, values: old values, order }])

  @points.push(Point { time, values, order })
  @effort.attempted_steps += 1
  @effort.accepted_steps += 1
}

// Lists an event that changed nothing, at a time in the latest step.
internal fn Solution.note(edit self, event: Int, time: F64) {
  require @points[0].time < time, (@events.last()?.time else time) <= time
  claim identical(self, Solution { ..old self, events: @events })
  claim identical(first_values(self), first_values(old self))

  values = @at(time) else panic("the time is in the run")
  @events.push(Occurrence { event, time, before: values, after: values })
}

// Whether an event has already happened at the latest point.
internal fn Solution.has_just_had(self, event: Int) -> Bool {
  @events_from(@last().time).any(happened => happened.event == event)
}

// Lists an event at the latest point, which then has its values.
internal fn Solution.jump(edit self, event: Int, values: [F64], corrections: [Correction]) {
  spec arrival = old @points[old @points.size - 1]

  proved require bounds(self).has(values)
  claim identical(self, Solution { ..old self, points: @points, events: @events })
  claim identical(first_values(self), first_values(old self))

  // The values only change along with a true report of the old and the new ones.
  claim identical(@points, old @points[..old @points.size - 1] + [Point { ..arrival, values }])
  claim identical(
    @events,
    old @events + [
      Occurrence { event, time: arrival.time, before: arrival.values, after: values, corrections },
    ],
  )

  edit last = @points[@points.size - 1]
  before = replace(edit last.values, values)
  @events.push(Occurrence { event, time: last.time, before, after: values, corrections })
}

internal fn Solution.finish(edit self, event: Int) { @finished_by = event }

internal fn Solution.reject(edit self, why: Rejection) {
  @effort.attempted_steps += 1
  @effort.rejected_steps += 1
  if why is :solve_failed { @effort.failed_solves += 1 }
}

internal fn Solution.record_work(
  edit self,
  rate_calls: Int,
  slope_calls: Int,
  slope_matrices: Int,
  factorizations: Int,
) {
  @effort = Effort { ..@effort, rate_calls, slope_calls, slope_matrices, factorizations }
}
