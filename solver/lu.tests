import random

fn solved(matrix: Matrix, right: [F64]) -> List<F64>? { (try factor(matrix)).solve(right) }

test "a zero on the diagonal is pivoted away" {
  expect solved([[0.0, 2.0], [4.0, 0.0]], [6.0, 8.0]) == [2.0, 3.0]
}

test "a row in huge units isn't taken for a good pivot" {
  x = solved([[10.0, 1e21], [1.0, 1.0]], [1e21, 2.0]) else panic("it's regular")
  expect x[0].is_near(1.0, 1e-12) and x[1].is_near(1.0, 1e-12)
}

test "a singular matrix has no factors" {
  expect factor([[1.0, 2.0], [2.0, 4.0]]) is none
  expect factor([[1.0, 2.0], [0.0, 0.0]]) is none
  expect factor([[0.0, 2.0], [0.0, 1.0]]) is none
}

test "a matrix with an entry that isn't finite has no factors" {
  expect factor([[1.0, each(F64.nan(), F64.infinity())], [0.0, 1.0]]) is none
}

test "solving undoes multiplying, whatever the zeros and the order of the rows" (seed: u32) {
  var rng = random.new(seed)
  size = 1 + rng.below(12)
  density = rng.float()
  var matrix = List.filled_by(size, i => List.filled_by(size, j => {
    if i == j { 13.0 } else if rng.float() < density { 2.0 * rng.float() - 1.0 } else { 0.0 }
  }))

  rng.shuffle(edit matrix)
  wanted = List.filled_by(size, _ => rng.float())
  found = solved(matrix, matrix.map(row => math.dot(row, wanted))) else panic("it's regular")
  for i in 0..size { expect found[i].is_near(wanted[i], 1e-13) }
}
