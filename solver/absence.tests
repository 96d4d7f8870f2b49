import ./bdf { Equation }
import ./problem { Problem }

test "a variable at zero only skips a correction if its own equation is exactly met" {
  (source, is_other_algebraic) = (each(0.0, 1e-200, -1e-30, 1e-12), each(false, true))
  algebraic: List<Int> = if is_other_algebraic { [0] } else { [] }
  variables = problem.check(Problem { start: [1.0, 0.0], to: 1.0, algebraic })
  equation = Equation { time: 1.0, base: [1.0, 0.0], gamma: 1.0 }

  // The slopes say that variable 1 moves with variable 0, but only the source makes it.
  moved = after_round(
    Round { values: [1.0, 0.0], left: [0.0, source], change: [0.0, 1e-11] },
    Residuals { equation, variables },
    [[-1.0, 1.0], [1.0, 0.0]],
    y => [1.0 - y[0], source],
  )

  expect moved == [1.0, if source == 0.0 { 0.0 } else { 1e-11 }]
}
