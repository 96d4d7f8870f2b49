// Brings the values that a step was solved for within their bounds.
//
// That upsets any constraint that they're in, as by adding to a total. An algebraic variable
// usually takes it up. But one that's at a bound itself would be driven beyond, and can't be
// brought back by its own value alone. So then some variable that has room is moved, by enough to
// make up for it.

import ./lu { Matrix }
import ./problem { Variables }
import ./region { Region }

// In tolerances.
const largest_offset = 0.1

// `offsets` has how far each variable was held back on behalf of algebraic ones, if any was.
pub data Fit { values: List<F64>, offsets: List<F64> = [] }

// Values that are all inside are left alone. Otherwise each ends within a tenth of a tolerance of
// the nearest that's inside.
pub spec fn is_next_to(values: [F64], solved: [F64], region: Region, variables: Variables) -> Bool {
  (identical(values, region.nearest(solved))
      or variables.distance(region.nearest(solved), values) <= 0.1)
    and if region.has(solved) and every value in solved { value.is_finite() } {
      identical(values, solved)
    }
}

pub fn within(region: Region, solved: [F64], slopes: Matrix, variables: Variables) -> Fit {
  claim region.has(result.values) and is_next_to(result.values, solved, region, variables)

  nearest = region.nearest(solved)
  if nearest != solved and has_cramped_algebraic(region, nearest, variables) {
    fit = offset(region, solved, slopes, variables)
    if variables.distance(nearest, fit.values) <= largest_offset { return fit }
  }

  Fit { values: nearest }
}

fn offset(region: Region, solved: [F64], slopes: Matrix, variables: Variables) -> Fit {
  var values = region.nearest(solved), offsets = List.filled(solved.size, 0.0)
  for k, row in slopes {
    if not variables.is_algebraic[k] { continue }
    var upset = 0.0, by_algebraic = 0.0, roomiest = 0, reach = 0.0
    for j, value in values {
      upset += row[j] * (value - solved[j])
      if variables.is_algebraic[j] {
        by_algebraic += row[j] * (value - solved[j])
      } else if value != 0.0 {
        // A species that's absent has to stay so.
        room = min(largest_offset * variables.tolerance(j, value), region.room(j, value))
        if row[j].abs() * room > reach { (roomiest, reach) = (j, row[j].abs() * room) }
      }
    }

    if upset.abs() < reach {
      values[roomiest] -= upset / row[roomiest]
      offsets[roomiest] += by_algebraic / row[roomiest]
    }
  }

  Fit { values: region.nearest(values), offsets }
}

fn has_cramped_algebraic(region: Region, values: [F64], variables: Variables) -> Bool {
  for i, value in values {
    if variables.is_algebraic[i] and region.room(i, value) <= variables.tolerance(i, value) {
      return true
    }
  }

  false
}
