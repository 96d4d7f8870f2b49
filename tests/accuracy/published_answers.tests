// The field's standard stiff problems, against their published answers (the Bari test set for
// initial value problem solvers).

import stiff { Problem, Solution }
import ../helpers { robertson, solved }

fn expect_end(solution: Solution, published: [F64], relative_error: F64) {
  for i, value in published {
    expect solution.last().values[i].is_near(value, relative_error * value.abs())
  }
}

fn tight(start: [F64], to: F64) -> Problem {
  Problem { start, to, relative_tolerance: 1e-8, absolute_tolerance: :all(1e-12) }
}

const robertson_end = [0.2083340149701255e-7, 0.8333360770334713e-13, 0.9999999791665050]

test "Robertson's reactions, over eleven decades" {
  problem = Problem { ..tight([1.0, 0.0, 0.0], 1e11), absolute_tolerance: :all(1e-18) }
  solution = solved(problem, robertson)
  expect_end(solution, robertson_end, 1e-6)
  expect solution.points.all(point => point.values.sum().is_near(1.0, 1e-10))

  effort = solution.effort
  expect effort.attempted_steps < 2500
  expect effort.slope_matrices < effort.attempted_steps / 20
  expect effort.factorizations < effort.attempted_steps / 4
}

test "Robertson's reactions, with one concentration far below its tolerance" {
  solution = solved(Problem { start: [1.0, 0.0, 0.0], to: 1e11 }, robertson)
  expect solution.last().values[0].is_near(robertson_end[0], 3e-9)
  expect solution.effort.attempted_steps < 1000
}

test "Robertson's reactions need few steps and few slope matrices at the default tolerances" {
  solution = solved(Problem { start: [1.0, 0.0, 0.0], to: 4e10 }, robertson)
  expect solution.last().values[0].is_near(5.2083e-8, 3e-9)

  effort = solution.effort
  expect effort.attempted_steps < 1000 and 10 * effort.slope_matrices <= effort.attempted_steps
}

test "Van der Pol's oscillator" {
  solution = solved(tight([2.0, 0.0], 2000.0), (_, y) => {
    [y[1], 1000.0 * (1.0 - y[0] * y[0]) * y[1] - y[0]]
  })

  expect_end(solution, [1.706167732170469, -0.8928097010248125e-3], 1e-6)
  expect solution.effort.attempted_steps < 4000
}

test "the Oregonator" {
  solution = solved(tight([1.0, 2.0, 3.0], 360.0), (_, y) => [
    77.27 * (y[1] + y[0] * (1.0 - 8.375e-6 * y[0] - y[1])),
    (y[2] - (1.0 + y[0]) * y[1]) / 77.27,
    0.161 * (y[0] - y[2]),
  ])

  expect_end(solution, [1.000814870318523, 1228.178521549917, 132.0554942846706], 2e-6)
  expect solution.effort.attempted_steps < 5000
}

test "HIRES, a plant's response to light" {
  start = [1.0, 0.0, 0.0, 0.0, 0.0, 0.0, 0.0, 0.0057]
  solution = solved(tight(start, 321.8122), (_, y) => {
    binding = 280.0 * y[5] * y[7]
    [
      -1.71 * y[0] + 0.43 * y[1] + 8.32 * y[2] + 0.0007,
      1.71 * y[0] - 8.75 * y[1],
      -10.03 * y[2] + 0.43 * y[3] + 0.035 * y[4],
      8.32 * y[1] + 1.71 * y[2] - 1.12 * y[3],
      -1.745 * y[4] + 0.43 * y[5] + 0.43 * y[6],
      -binding + 0.69 * y[3] + 1.71 * y[4] - 0.43 * y[5] + 0.69 * y[6],
      binding - 1.81 * y[6],
      -binding + 1.81 * y[6],
    ]
  })

  published = [
    0.7371312573325668e-3, 0.1442485726316185e-3, 0.5888729740967575e-4, 0.1175651343283149e-2,
    0.2386356198831331e-2, 0.6238968252742796e-2, 0.2849998395185769e-2, 0.2850001604814231e-2,
  ]

  expect_end(solution, published, 1e-6)
  expect solution.effort.attempted_steps < 1200
}

test "Robertson's reactions, with the total as a constraint" {
  problem = Problem {
    ..tight([1.0, 0.0, 0.0], 1e11),
    algebraic: [2],
    absolute_tolerance: :per_variable([1e-18, 1e-18, 1e-12]),
  }

  solution = solved(problem, (t, y) => robertson(t, y)[..2] + [y.sum() - 1.0])
  expect_end(solution, robertson_end, 1e-6)
  expect solution.effort.attempted_steps < 2500

  // The inner solve meets a constraint to within a tenth of its variable's tolerance.
  for point in solution.points {
    expect point.values.sum().is_near(1.0, 0.1 * (1e-12 + 1e-8 * point.values[2]))
  }
}

test "Akzo Nobel's reactor, which has an equilibrium and a square root" {
  start = [0.444, 0.00123, 0.0, 0.007, 0.0, 115.83 * 0.444 * 0.007]
  solution = solved(Problem { ..tight(start, 180.0), algebraic: [5] }, (_, y) => {
    r1 = 18.7 * y[0].powi(4) * y[1].sqrt()
    r2 = 0.58 * y[2] * y[3]
    r3 = 0.58 / 34.4 * y[0] * y[4]
    r4 = 0.09 * y[0] * y[3] * y[3]
    r5 = 0.42 * y[5] * y[5] * y[1].sqrt()
    inflow = 3.3 * (0.9 / 737.0 - y[1])
    [
      -2.0 * r1 + r2 - r3 - r4,
      -0.5 * r1 - r4 - 0.5 * r5 + inflow,
      r1 - r2 + r3,
      -r2 + r3 - 2.0 * r4,
      r2 - r3 + r5,
      115.83 * y[0] * y[3] - y[5],
    ]
  })

  published = [
    0.1150794920661702, 0.1203831471567715e-2, 0.1611562887407974,
    0.3656156421249283e-3, 0.1708010885264404e-1, 0.4873531310307455e-2,
  ]

  expect_end(solution, published, 1e-6)
  expect solution.effort.attempted_steps < 800
}
