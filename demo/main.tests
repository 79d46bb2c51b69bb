import system { FakeLog, FakeStdout }

test "the tour runs, and its tiling surrounds a 0 with each of the other remainders" {
  var stdout = FakeStdout.new()
  code = with Console = edit stdout, Log = FakeLog.new() { main() }
  printed = stdout.out.utf8_lossy()
  expect code == 0
  expect printed.starts_with("27 - 23i = (3 - 3i)(8 + i) + (-2i)\n")
  expect printed.contains("1105 = 4² + 33² = 9² + 32² = 12² + 31² = 23² + 24²\n")
  expect printed.contains("  1 2 3 4 5 6 0 1\n 3 4 5 6 0 1 2 3 4\n  6 0 1 2 3 4 5 6\n")
}
