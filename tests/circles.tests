import big { Integer }
import math { tau }
import plane { Lattice, Point, gaussian, two_squares, two_squares_big }
import ./inputs { grid }
import ./known { integer, ordinary_primes }
import ./model { is_counterclockwise, spot }
import ./ordinary { splitting_modulus, splitting_primes_below }

expect two_squares(325) == [(1, 18), (6, 17), (10, 15)]
expect two_squares(Int.min_value()) == []
expect two_squares(Int.max_value()) == []
expect two_squares(1 << 62) == [(0, 1 << 31)]

// This is the prime 27! + 1.
expect two_squares_big(integer("10888869450418352160768000001"))
  == [(integer("36561206426201"), integer("97735089067740"))]

expect Lattice.square.points_at(2)
  == [gaussian(1, 1), gaussian(-1, 1), gaussian(-1, -1), gaussian(1, -1)]

test "an odd power of a prime that stays prime empties a circle, and an even one doesn't" {
  expect Lattice.square.points_at(3000) == [] and two_squares(3000) == []
  expect Lattice.square.points_at(9000).size == 16 and two_squares(9000) == [(30, 90), (54, 78)]
  expect Lattice.triangular.points_at(686) == []
  expect Lattice.triangular.points_at(1372).size == 24
}

fn angle(point: Point) -> F64 {
  stretch = if point.lattice == :square { 1.0 } else { F64(3).sqrt() }
  radians = (F64(spot(point).y) * stretch).atan2(F64(spot(point).x))
  if radians < 0.0 { radians + tau } else { radians }
}

test "each circle has the points that a search finds, counterclockwise" {
  lattice = each(Lattice.all)

  // No point whose norm is up to 2,500 has a coordinate beyond 58.
  circles = grid(lattice, 58).group_by(point => spot(point).norm())
  for n in -3..=2500 {
    found = (circles.get(n) else []).sorted_by(angle)
    expect lattice.points_at(n) == found
  }
}

test "a number's two squares are those that a search finds" {
  start = each(-3, 1_221_000)
  for n in start..start + 1200 {
    var found = List<(Int, Int)>(), a = 0
    while 2 * a * a <= n {
      b = (n - a * a).isqrt()
      if a * a + b * b == n { found.push((a, b)) }
      a += 1
    }

    expect two_squares(n) == found
  }
}

test "a point is on its own circle, once" (lattice: Lattice, a: i32, b: i32) {
  point = lattice.point(a, b)
  circle = lattice.points_at_big(point.norm())
  expect circle.has(point) and Set.of(circle).size == circle.size
  expect circle.all(other => other.norm() == point.norm())
}

test "a googol is a sum of two squares in 51 ways" {
  googol = Integer.from_int(10).pow(100)
  ways = two_squares_big(googol)
  expect Set.of(ways).size == 51 and ways.size == 51
  expect ways.all(((a, b)) => a.mul(a).add(b.mul(b)) == googol)
}

test "one prime that rules out every point is noticed before the others are multiplied out" {
  var n = Integer.from_int(1019)
  for prime in [5, 13, 17, 29, 37, 41, 53, 61, 73, 89] {
    n = n.mul(Integer.from_int(prime).pow(20))
  }

  expect Lattice.square.points_at_big(n) == []
}

// By theorems of Jacobi and Dirichlet, a circle's size is the number of units times a sum over the
// divisors of n. Modulo 4 (square) or 3, a divisor that leaves 1 counts for it, and -1 against.
fn circle_size(lattice: Lattice, powers: [(Integer, Size)]) -> Int {
  modulus = splitting_modulus(lattice)
  var divisors: List<Int> = [1]
  for (prime, exponent) in powers {
    division = prime.div_rem_floor(Integer.from_int(modulus)) else never
    left = division.remainder.to_int() else never
    divisors = divisors.flat_map(d => List.filled_by(exponent + 1, k => d * left.pow(k) % modulus))
  }

  surplus = divisors.count(d => d == 1) - divisors.count(d => d == modulus - 1)
  surplus * if lattice == :square { 4 } else { 6 }
}

// Whether x's angle is less than y's, counting from 0° up to 360°.
fn has_smaller_angle(x: Point, y: Point) -> Bool {
  if is_below_180(x) == is_below_180(y) { is_counterclockwise(x, y) } else { is_below_180(x) }
}

fn is_below_180(point: Point) -> Bool { (point.b.sign(), point.a.sign()) > (0, 0) }

// Checks the answers for a product of powers of distinct primes. Points that are on the circle, in
// strict order and as many as the theorem says can only be the right ones.
fn expect_whole_circle(lattice: Lattice, powers: [(Integer, Size)]) {
  var n = integer("1")
  for (prime, exponent) in powers { n = n.mul(prime.pow(exponent)) }

  circle = lattice.points_at_big(n)
  expect circle.size == circle_size(lattice, powers)
  expect circle.all(point => point.lattice == lattice and point.norm() == n)
  for at in 1..circle.size { expect has_smaller_angle(circle[at - 1], circle[at]) }

  if lattice == :square {
    eighth = circle.filter(point => not point.b.negative and point.b.compare(point.a) <= 0)
    expect two_squares_big(n) == eighth.map(point => (point.b, point.a))
  }
}

test "a circle whose coordinates are beyond an Int is complete and in order" {
  small = ["2", "3", "5", "7", "13"].map(integer)
  exponents: [Size; 5] =
    each([0, 0, 0, 0, 45], [5, 4, 6, 4, 30], [6, 3, 2, 5, 30], [1, 1, 1, 1, 40])
  expect_whole_circle(each(Lattice.all), List.filled_by(5, at => (small[at], exponents[at])))
}

test "a circle with a large prime factor of any kind is complete and in order" {
  large = ordinary_primes(each(1, 5, 7, 11))
  powers: [(Integer, Size); 3] = [(integer("13"), 2), (large[0], 2), (large[2], each(1, 2, 4))]
  expect_whole_circle(each(Lattice.all), powers)
}

type Exponent = Int where 0 <= it <= 3

test "the circle for a product of many primes is complete and in order" (
  lattice: Lattice,
  exponents: [Exponent; 6],
) {
  primes = ["2", "3", "13", "37", "1009", "1000033"].map(integer)
  var powers: List<(Integer, Size)> = [(ordinary_primes(1)[2], 2)]
  for at, prime in primes { powers.push((prime, exponents[at])) }
  expect_whole_circle(lattice, powers)
}

test "the circle for any power of one large prime is complete and in order" {
  prime = ordinary_primes(each(1, 5, 7, 11))[2]
  expect_whole_circle(each(Lattice.all), [(prime, Size(each(1..=15)))])
}

test "a long number whose many primes are all small has its two squares" {
  var root = integer("1")
  for n in 1003..20_000 by 4 {
    if gaussian(n, 0).is_prime() { root = root.mul_int(n) }
  }

  expect two_squares_big(root.mul(root).mul_int(5)) == [(root, root.mul_int(2))]
}

// Returns the most divisors that a product of the primes can have, if it's at most the limit.
// Larger exponents go best on smaller primes, so none needs to be above the one before it.
fn most_divisors(primes: [Int], limit: Integer, last_exponent: Int) -> Int {
  var most = 1, room = limit
  for exponent in 1..=last_exponent {
    room = room.div_rem_floor(Integer.from_int(primes[0]))?.quotient else never
    if room.is_zero() { break }
    most = max(most, (exponent + 1) * most_divisors(primes[1..], room, exponent))
  }

  most
}

fn most_points_below(lattice: Lattice, limit: Integer) -> Int {
  splitting = splitting_primes_below(lattice, 300)
  lattice.units().size * most_divisors(splitting, limit.sub_int(1), limit.magnitude.bit_length())
}

// README.md gives these as the sizes that are always safe.
test "no Int has a larger circle than these" {
  (lattice, n, size) = each(
    (Lattice.square, 8_296_363_988_934_653_125, 18_432),
    (Lattice.triangular, 8_962_288_671_176_430_499, 23_040),
  )
  expect lattice.points_at(n).size == size
  expect most_points_below(lattice, integer("2").pow(63)) == size
}

test "no number of 30 digits has a circle of a million points" {
  expect most_points_below(:square, integer("10").pow(30)) == 786_432
  expect most_points_below(:triangular, integer("10").pow(30)) == 884_736
}

test "a number of 40 digits can have a circle of some twenty million points" {
  expect most_points_below(:square, integer("10").pow(40)) == 17_694_720
  expect most_points_below(:triangular, integer("10").pow(40)) == 21_233_664
}
