// Halts the run for the events that are due, and sets out again.

part of stepper

// A level's event waits for the order to come down, unless no step is to follow.
fn Stepper.are_events_due(self) -> Bool {
  if @problem.events.is_empty() { return false }
  now = @solution.last().time
  @timetable.next_time() == now
    or (@levels.is_halting() and (@control.order == 1 or now == @problem.to))
}

// Has every event happen that's due at the latest point, and gets ready to go on from there.
fn Stepper.carry_out_events<E>(
  edit self,
  rates: fn(F64, [F64]) -> List<F64> fails E,
  change: fn(Int, F64, [F64]) -> List<F64> fails E,
) -> EventFailure? fails E {
  proved require @solution.finished_by is none
  claim before Stretch.times_to_ask(used, _) { used.is_in_span(old @problem) }
  claim @has_only_had_events_since(old self)
  claim if succeeds and @solution.finished_by is some(event) {
    result is none and ending.is_finished_by(event, @solution, @problem)
  }

  now = @solution.last().time

  // The next to happen is last.
  var queue = (@timetable.take_due(now) + @levels.due()).sorted().reversed(), latest = 0
  while queue.pop() is some(event) {
    invariant @has_only_had_events_since(old self) and @solution.finished_by is none

    @happen(event, rates, change) catch EventFault(fault) { return EventFailure { event, fault } }
    if @problem.events[event].action is :finish {
      @solution.finish(event)
      return none
    }

    if @problem.events[event].is_upsetting() { latest = event }
    queue.append(@levels.after_event(event, @solution.last().values).reversed())
  }

  if now == @problem.to { return none }
  @set_out_again(rates) catch Refusal(why) {
    return EventFailure { event: latest, fault: events.fault_of(why) }
  }

  none
}

// Events take no steps, and the order goes on from where it was.
spec fn Stepper.has_only_had_events_since(self, before: Stepper) -> Bool {
  identical(@problem, before.problem)
    and identical(@solution.effort, before.solution.effort)
    and identical(@newton, before.newton)
    and @control.order == before.control.order
}

fn Stepper.happen<E>(
  edit self,
  event: Int,
  rates: fn(F64, [F64]) -> List<F64> fails E,
  change: fn(Int, F64, [F64]) -> List<F64> fails E,
) fails EventFault | E {
  claim before Stretch.times_to_ask(used, _) { used.is_in_span(old @problem) }
  claim @has_only_had_events_since(old self)
  claim identical(@solution.finished_by, old @solution.finished_by)

  // An event that happens is listed once, and one that fails leaves no trace.
  claim if succeeds {
    @solution.events.size == old @solution.events.size + 1
      and @solution.events.last() is some(happened)
      and happened.event == event
      and happened.time == @solution.last().time
  }

  claim if fails { identical(@solution, old @solution) }

  // Only a change brings new values. Any other difference is a correction that's reported.
  claim before events.corrected(_, _, _, _, given, _) {
    (old @problem.events.get(event) is some(listed) and listed.action is :change)
      or identical(given, (old @solution).last().values)
  }

  claim before Solution.jump(_, _, values, corrections) {
    identical(values, (old @solution).last().values)
      or (last events.corrected returned after
        and identical(values, after.values)
        and identical(corrections, after.corrections))
  }

  Point { time: now, values: before, .. } = @solution.last()
  listed = @problem.events[event]
  if listed.when is :time(_) {
    @timetable.pass(now)
  } else if @solution.has_just_had(event) {
    fail EventFault.repeated
  }

  if not listed.is_upsetting() { return @solution.jump(event, before, []) }
  stretch = @timetable.stretch
  given = if listed.action is :change { change(event, now, before) } else { before }
  after = events.corrected(@problem, @variables, @region, now, given, (time, y) => {
    stretch.rates_at(time, y, rates)
  })

  @strain.follow_change(before, after.values)
  @solution.jump(event, after.values, after.corrections)
}

// Goes on from the latest point as from a start. The slopes are kept for as long as they work, and
// what the bounds have held back still counts.
fn Stepper.set_out_again<E>(edit self, rates: fn(F64, [F64]) -> List<F64> fails E)
    fails Refusal | E {
  require @control.order == 1
  claim before Stretch.times_to_ask(used, _) { used.is_in_span(old @problem) }
  claim @has_only_had_events_since(old self) and identical(@solution, old @solution)
  claim if succeeds { @origin.position == @solution.points.size - 1 }

  (@origin, @control) = set_out(@solution.points, @timetable.stretch, @problem, @variables, rates)
}
