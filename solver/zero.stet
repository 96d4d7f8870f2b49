// A reagent that's nearly used up can be taken below zero by an error that's well within its
// tolerance. Usually its rate brings it back. But a reaction such as A + A → B would drive it on
// down until it blew up, and a fractional power isn't defined there at all.

import ./problem { Variables }

// In absolute tolerances. A predicted change this small may cross zero by its error alone.
const doubtful_crossing = 100.0

// A rate at zero doesn't explain a crossing if, in the whole step, it would cover less than this
// share of the way to zero, and it's less than this share of the rate beyond. The error that's left
// in a spent reagent gives its products such rates.
const feeble_share = 0.5

// The rates count as straight beyond zero if, in the whole step, their curve would move no value by
// more than this share of itself.
const straight_share = 1e-6

// Which of the variables that crossed zero have to be explained, before they may explain others.
type Suspects = all_that_crossed | those_leaving

// Where a step's inner solve begins. It isn't led across zero by a prediction that's too small to
// trust, because the step's equation may have a second, false solution there.
pub fn guess(before: [F64], predicted: [F64], variables: Variables) -> List<F64> {
  List.filled_by(before.size, i => {
    is_small = (predicted[i] - before[i]).abs() <= doubtful_crossing * variables.absolute[i]
    if is_small and predicted[i].sign() != before[i].sign() { before[i] } else { predicted[i] }
  })
}

// Whether a step takes a variable across zero, where it wouldn't have gone and can't come back
// from. Another variable may lag behind and seem to carry it, so it's also judged by the
// `settled` rates, which are as for `Settling.rates`. Those go by old slopes, so they can't excuse
// a crossing.
pub fn is_falsely_crossed<E>(
  before: [F64],
  after: [F64],
  step: F64,
  variables: Variables,
  rates: fn([F64]) -> List<F64> fails E,
  settled: fn([F64]) -> List<F64>,
) -> Bool fails E {
  is_unexplained = is_false_by(before, after, step, variables, rates)
    or is_false_by(before, after, step, variables, values => settled(rates(values)))
  if not is_unexplained { return false }

  // What a solve leaves of spent variables is on either side of zero by chance, and at any moment
  // one may be taking another further away. Where the rates are straight, they still die away
  // together, as they would on the near side, unless some are leaving with no help from the rest.
  is_curved(before, after, step, rates, settled)
    or is_false_by(before, after, step, variables, rates, :those_leaving)
}

pub spec fn keeps_signs(before: [F64], after: [F64]) -> Bool {
  every i, value in after {
    before.get(i) is some(earlier) and not (value * earlier.sign() < 0.0)
  }
}

pub fn is_crossed(before: [F64], after: [F64]) -> Bool {
  claim result or keeps_signs(before, after)

  not crossings(before, after).is_empty()
}

// The variables that are on the other side of zero afterward.
fn crossings(before: [F64], after: [F64]) -> List<Int> {
  var crossed = List<Int>()
  for i, value in after {
    if value * before[i].sign() < 0.0 { crossed.push(i) }
  }

  crossed
}

// Whether the rates bend, between zero and the values that crossed it, by enough to matter to
// those.
fn is_curved<E>(
  before: [F64],
  after: [F64],
  step: F64,
  rates: fn([F64]) -> List<F64> fails E,
  settled: fn([F64]) -> List<F64>,
) -> Bool fails E {
  var at_zero = copy after, halfway = copy after
  crossed = crossings(before, after)
  for i in crossed { (at_zero[i], halfway[i]) = (0.0, after[i] / 2.0) }

  (near, middle, far) = (rates(at_zero), rates(halfway), rates(after))
  bend = settled(List.filled_by(after.size, i => (far[i] - middle[i]) - (middle[i] - near[i])))
  crossed.any(i => not (step * bend[i].abs() <= straight_share * after[i].abs()))
}

fn is_false_by<E>(
  before: [F64],
  after: [F64],
  step: F64,
  variables: Variables,
  rates: fn([F64]) -> List<F64> fails E,
  suspects: Suspects = :all_that_crossed,
) -> Bool fails E {
  crossed = crossings(before, after)
  if crossed.is_empty() { return false }
  beyond = rates(after)
  if not beyond.all(rate => rate.is_finite()) { return true }

  // A value that's next to nothing isn't solved for closely enough to trust its rate's sign.
  is_leaving = List.filled_by(after.size, i => {
    after[i].abs() > F64.epsilon() * variables.absolute[i] and beyond[i] * after[i].sign() > 0.0
  })

  // A variable can only get past zero if its rate there carries it over. Only one that does may
  // take others with it, so the rest are asked again with it on the far side.
  var unexplained = crossed.filter(i => not variables.is_algebraic[i])
  if suspects is :those_leaving { unexplained.retain(i => is_leaving[i]) }
  while unexplained.any(i => is_leaving[i]) {
    var at_zero = copy after
    for i in unexplained { at_zero[i] = 0.0 }
    there = rates(at_zero)
    held = unexplained.filter(i => {
      onward = there[i] * after[i].sign()
      is_feeble =
        onward * step < feeble_share * before[i].abs() and onward < feeble_share * beyond[i].abs()
      onward <= 0.0 or is_feeble
    })

    if held.size == unexplained.size { return true }
    unexplained = held
  }

  false
}
