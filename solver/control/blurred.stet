// The way of choosing a step in a blur, which ../blur.stet recognizes. An error that's only blur is
// no guide, and a high order just magnifies it. So the order comes down, and the steps press on.

import ../blur { Blur }
import ../problem { Order, shortest_step }
import ./choice { Choice, Errors }

// Steps of order 1 grow by the first, and rejected ones shrink by the second, whatever their errors
// are.
const growth = 2.0
const shrink = 0.7

// A blur that the steps haven't left after this many attempts is too wide to cross at order 1.
const max_attempts = 100

// In shortest steps. Slowing down this long before a level leaves room for one of each order.
const approach = 8.0

// The attempts in a row that have been in a blur, and how the latest of them was judged.
pub type Streak { attempts: Int = 0, latest: Blur = :clear }

pub fn Streak.new() -> Streak { Streak {} }

pub fn Streak.count(edit self, blur: Blur) {
  (@attempts, @latest) = (if blur is :clear { 0 } else { @attempts + 1 }, blur)
}

pub fn Streak.is_under_way(self) -> Bool { @attempts > 0 }

// Whether the latest attempt's errors are only blur, so that the next step is chosen in this way.
pub fn Streak.explains(self, errors: Errors) -> Bool {
  @latest is :straight and errors.own.is_finite() and @attempts <= max_attempts
}

pub fn after_accepted(order: Order, errors: Errors) -> Choice {
  claim result.is_offered(order, errors)

  :change(lowered(order, errors), if order == 1 { growth } else { 1.0 })
}

pub fn after_large_error(order: Order, errors: Errors) -> Choice {
  claim result.is_offered(order, errors)

  :change(lowered(order, errors), shrink)
}

fn lowered(order: Order, errors: Errors) -> Order {
  if order > 1 and errors.lower is not none { order - 1 } else { order }
}

// A blurred level may come a few moments early, so a high order has to come down on the way there.
// This is where to stop first, if anywhere.
pub fn stop_before_level(now: F64, level_time: F64, order: Order, blur: Blur) -> F64? {
  if blur is :clear or order <= 2 { return none }
  max(level_time - approach * shortest_step(level_time), now + (level_time - now) / 4.0)
}
