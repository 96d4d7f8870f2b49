// This is 4 s (1 - s), which peaks at 1 halfway.
const arch: List<F64> = [0.0, 2.0, 0.0]

test "a height is found between two ends that are both below it" {
  expect first_reach(arch, 0.75, 0.0) == 0.25
  expect first_reach(arch, 1.0, 0.0) is some(share) and share.is_near(0.5, 1e-7)
  expect first_reach(arch, 1.000001, 0.0) is none
}

test "a search can go on from where another ended" {
  expect first_reach(arch.map(height => -height), -0.75, 0.5) == 0.75
  expect first_reach(arch, 0.75, 0.75) is none
}

test "a height that's reached at the end is found, whatever comes before" (middle: F64) {
  expect first_reach([-1.0, middle, 0.0], 0.0, 0.0) is some(share) and 0.0 < share <= 1.0
}
