// How a run ends: at its end, at a finishing event, or by stopping short.

import ./events { EventFailure }
import ./problem { Problem }
import ./region { Breach }
import ./solution { Rejection, Solution }

// A run that couldn't reach its end. `partial` has the trajectory and the effort up to there.
pub data Stopped { reason: StopReason, partial: Solution }

// `step_too_small` says why the last and shortest step was rejected.
pub type StopReason =
  | step_too_small(Rejection)
  | out_of_attempts
  | out_of_bounds(Breach)
  | event_failed(EventFailure)

pub Stopped is Shown {
  fn text(self) -> Text {
    why = match @reason {
      :step_too_small(:solve_failed) => "the inner solve fails even for the shortest step"
      :step_too_small(:error_too_large) => "the error is too large even for the shortest step"
      :out_of_attempts => "max_attempts steps have been attempted"
      :out_of_bounds(Breach { variable, bound }) =>
        "variable {variable} is led beyond its bound of {bound}"
      :event_failed(failure) => "{failure}"
    }

    "stopped at time {@partial.last().time}: {why}"
  }
}

// The last thing to happen was a finishing event, at the latest point.
pub spec fn is_finished_by(event: Int, found: Solution, problem: Problem) -> Bool {
  problem.events.get(event) is some(listed)
    and listed.action is :finish
    and found.events.last() is some(happened)
    and happened.event == event
    and happened.time == found.points[found.points.size - 1].time
}

pub spec fn is_complete(found: Solution, problem: Problem) -> Bool {
  match found.finished_by {
    some(event) => is_finished_by(event, found, problem)
    none => found.points[found.points.size - 1].time == problem.to
  }
}

// Only an event that fails there can stop a run at its very end.
pub spec fn is_cut_short(found: Solution, reason: StopReason, problem: Problem) -> Bool {
  found.finished_by is none
    and (found.points[found.points.size - 1].time < problem.to or reason is :event_failed(_))
}
