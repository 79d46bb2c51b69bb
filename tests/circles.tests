import big { Integer }
import math { tau }
import plane { Lattice, Point, gaussian, two_squares, two_squares_big }
import ./model { grid, spot }

expect two_squares(325) == [(1, 18), (6, 17), (10, 15)]
expect two_squares(Int.min_value()) == []
expect two_squares(Int.max_value()) == []
expect two_squares(1 << 62) == [(0, 1 << 31)]

expect Lattice.square.points_at(2)
  == [gaussian(1, 1), gaussian(-1, 1), gaussian(-1, -1), gaussian(1, -1)]

fn angle(point: Point) -> F64 {
  stretch = if point.lattice == :square { 1.0 } else { F64(3).sqrt() }
  radians = (F64(spot(point).y) * stretch).atan2(F64(spot(point).x))
  if radians < 0.0 { radians + tau } else { radians }
}

test "each circle has the points that a search finds, counterclockwise" {
  lattice = each(Lattice.all)

  // No point whose norm is up to 2,500 has a coordinate beyond 58.
  circles = grid(lattice, 58).group_by(point => spot(point).norm())
  for n in -3..=2500 {
    found = (circles.get(n) else []).sorted_by(angle)
    expect lattice.points_at(n) == found
  }
}

test "a number's two squares are those that a search finds" {
  start = each(-3, 1_221_000)
  for n in start..start + 1200 {
    var found = List<(Int, Int)>(), a = 0
    while 2 * a * a <= n {
      b = (n - a * a).isqrt()
      if a * a + b * b == n { found.push((a, b)) }
      a += 1
    }

    expect two_squares(n) == found
  }
}

test "a point is on its own circle, once" (lattice: Lattice, a: i32, b: i32) {
  point = lattice.point(a, b)
  circle = lattice.points_at_big(point.norm())
  expect circle.has(point) and Set.of(circle).size == circle.size
  expect circle.all(other => other.norm() == point.norm())
}

test "a googol is a sum of two squares in 51 ways" {
  googol = Integer.from_int(10).pow(100)
  ways = two_squares_big(googol)
  expect Set.of(ways).size == 51 and ways.size == 51
  expect ways.all(((a, b)) => a.mul(a).add(b.mul(b)) == googol)
}

test "one prime that rules out every point is noticed before the others are multiplied out" {
  var n = Integer.from_int(1019)
  for prime in [5, 13, 17, 29, 37, 41, 53, 61, 73, 89] {
    n = n.mul(Integer.from_int(prime).pow(20))
  }

  expect Lattice.square.points_at_big(n) == []
}
