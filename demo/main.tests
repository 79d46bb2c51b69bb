import system { FakeLog, FakeStdout }

test "the tour prints its examples, and a tiling that surrounds a 0 with each other label" {
  var stdout = FakeStdout.new()
  code = with Console = edit stdout, Log = FakeLog.new() { main() }
  expect code == 0
  expect stdout.out.utf8_lossy() == """
    27 - 23i = (3 - 3i)(8 + i) + (-2i)
    gcd(11 + 3i, 1 + 8i) = 2 + i
    The standard rotation of 27 - 23i is 23 + 27i

    Dividing by 10:
      19 to the nearest is 2, with -1 left
      19 inward is 1, with 9 left
      47 + 16i to the nearest is 5 + 2i, with -3 - 4i left
      47 + 16i inward is 4 + 2i, with 7 - 4i left
      5 + 19i to the nearest is 2i, with 5 - i left
      5 + 19i inward is 2i, with 5 - i left
      That overshoots, since no quotient farther in leaves less than 10

    On the square lattice:
      30 = (-1)(1 + i)^2(2 + i)(1 + 2i)(3)
      At squared distance 13: 3 + 2i, 2 + 3i, -2 + 3i, -3 + 2i, -3 - 2i, -2 - 3i, 2 - 3i, 3 - 2i

    On the triangular lattice:
      30 = (-ω)(2 + ω)^2(2)(5)
      At squared distance 13: 4 + ω, 4 + 3ω, 3 + 4ω, 1 + 4ω, -1 + 3ω, -3 + ω, -4 - ω, -4 - 3ω, -3 - 4ω, -1 - 4ω, 1 - 3ω, 3 - ω

    1105 = 4² + 33² = 9² + 32² = 12² + 31² = 23² + 24²

    Modulo 7, the inverse of 2 + i is -1 - 3i
    Modulo 7, 2 + i to the power -2 is -1 - i
    Modulo 5 it has no inverse, since both are multiples of 2 + i
    2 + i = (-1 - i)(11 + 3i) + (2 - i)(1 + 8i)
    lcm(11 + 3i, 1 + 8i) = 13 + 39i
    x ≡ 1 (mod 4) and x ≡ 3 + 2i (mod 6): x ≡ -3 - 4i (mod 12)
    x ≡ 1 (mod 4) and x ≡ 2 (mod 6): no solution

    The remainders modulo 3 + ω are 0, 1, -1 - ω, -ω, ω, 1 + ω, -1

         2 3 4 5 6
        4 5 6 0 1 2
       6 0 1 2 3 4 5
      1 2 3 4 5 6 0 1
     3 4 5 6 0 1 2 3 4
      6 0 1 2 3 4 5 6
       2 3 4 5 6 0 1
        5 6 0 1 2 3
         1 2 3 4 5

    """
}
