import system { FakeLog, FakeStdout }

test "the demo reports its correction, and turns A into C" {
  var stdout = FakeStdout.new()
  code = with Console = edit stdout, Log = FakeLog.new() { main() }
  expect code == 0

  printed = stdout.out.utf8_lossy()
  expect printed.starts_with("Corrected variable 2 from 0 to 0.1000\n")
  expect printed.contains(" 1000000    0.0020    0.0081    0.9980\n")
}
