import system { FakeLog, FakeStdout }

test "the tour runs, and its tiling surrounds a 0 with each of the other remainders" {
  var stdout = FakeStdout.new()
  code = with Console = edit stdout, Log = FakeLog.new() { main() }
  printed = stdout.out.utf8_lossy()
  expect code == 0
  expect printed.starts_with("27 - 23i = (3 - 3i)(8 + i) + (-2i)\n")
  expect printed.contains("1105 = 4² + 33² = 9² + 32² = 12² + 31² = 23² + 24²\n")
  expect printed.contains("  1 2 3 4 5 6 0 1\n 3 4 5 6 0 1 2 3 4\n  6 0 1 2 3 4 5 6\n")
}

test "the tour shows the two divisions side by side" {
  var stdout = FakeStdout.new()
  _ = with Console = edit stdout, Log = FakeLog.new() { main() }
  expect stdout.out.utf8_lossy().contains("""
    Dividing by 10:
      19 to the nearest is 2, with -1 left
      19 inward is 1, with 9 left
      47 + 16i to the nearest is 5 + 2i, with -3 - 4i left
      47 + 16i inward is 4 + 2i, with 7 - 4i left
      5 + 19i to the nearest is 2i, with 5 - i left
      5 + 19i inward is 2i, with 5 - i left
      That overshoots, since no quotient farther in leaves less than 10

    """)
}

test "the tour calculates modulo a point, and draws its tiling with labels" {
  var stdout = FakeStdout.new()
  _ = with Console = edit stdout, Log = FakeLog.new() { main() }
  expect stdout.out.utf8_lossy().ends_with("""
    Modulo 7, the inverse of 2 + i is -1 - 3i
    Modulo 7, 2 + i to the power -2 is -1 - i
    Modulo 5 it has no inverse, since both are multiples of 2 + i
    2 + i = (-1 - i)(11 + 3i) + (2 - i)(1 + 8i)
    lcm(11 + 3i, 1 + 8i) = 13 + 39i
    x ≡ 1 (mod 4) and x ≡ 3 + 2i (mod 6): x ≡ -3 - 4i (mod 12)
    x ≡ 1 (mod 4) and x ≡ 2 (mod 6): no solution

    The remainders modulo 3 + ω are 0, 1, -1 - ω, -ω, ω, 1 + ω, -1

         2 3 4 5 6
        4 5 6 0 1 2
       6 0 1 2 3 4 5
      1 2 3 4 5 6 0 1
     3 4 5 6 0 1 2 3 4
      6 0 1 2 3 4 5 6
       2 3 4 5 6 0 1
        5 6 0 1 2 3
         1 2 3 4 5

    """)
}
