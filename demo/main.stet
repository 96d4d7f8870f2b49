// Robertson's three reactions, whose rates span nine orders of magnitude. The third concentration
// is fixed by the constraint that they add up to 1, and its starting value is wrong on purpose.

import stiff

fn reactions(_time: F64, y: [F64]) -> List<F64> {
  slow = 0.04 * y[0]
  back = 1e4 * y[1] * y[2]
  fast = 3e7 * y[1] * y[1]
  [back - slow, slow - back - fast, y[0] + y[1] + y[2] - 1.0]
}

fn main() {
  problem = stiff.Problem {
    start: [0.9, 0.0, 0.0],
    to: 1e6,
    algebraic: [2],
    absolute_tolerance: :per_variable([1e-9, 1e-13, 1e-9]),
  }

  solution = stiff.solve(problem, reactions)
  for correction in solution.corrections {
    Console.print(
      "Corrected variable {correction.variable} from {correction.given} to {correction.corrected.to_fixed(4)}\n"
    )
  }

  print_row("time", ["A", "B (ppm)", "C"])
  for time in [0.0, 0.01, 1.0, 100.0, 1e4, 1e6] {
    y = solution.at(time) else panic("{time} is within the span")
    print_row("{time}", [y[0], 1e6 * y[1], y[2]].map(value => value.to_fixed(4)))
  }

  Console.print("\n{solution.effort}")
}

fn print_row(time: Str, cells: [Text]) {
  Console.print(time.pad_start(8) + cells.map(cell => cell.pad_start(10)).join(""))
}
