import plane { Lattice, Point, eisenstein, gaussian }
import ./inputs { Pair, grid }
import ./known { integer, known_primes, ordinary_primes }
import ./model { spot }
import ./ordinary { whole }

// Rotating a point or taking its mirror image never changes whether it's prime.
fn expect_verdict(point: Point, is_prime: Bool) {
  for image in point.rotations() + point.conjugate().rotations() {
    expect image.is_prime() == is_prime
  }
}

test "the primes are the points that have no smaller divisor" {
  for point in grid(each(Lattice.all), 15) { expect point.is_prime() == spot(point).is_prime() }
}

test "a large point whose norm is prime is prime, and a product of two such points isn't" {
  primes = known_primes(each(Lattice.all))
  for prime in primes {
    expect_verdict(prime, true)
    for other in primes {
      expect_verdict(prime.mul(other), false)
      expect_verdict(prime.mul(other.conjugate()), false)
    }
  }
}

test "no product of two points is prime, unless one is a unit" (
  lattice: Lattice,
  x: Pair,
  y: Pair,
) {
  (first, second) = (x.on(lattice), y.on(lattice))
  if not first.is_unit() and not second.is_unit() { expect_verdict(first.mul(second), false) }
}

test "a large ordinary prime stays prime if it leaves 3 modulo 4 (square) or 2 modulo 3" {
  remainder = each(1, 5, 7, 11)
  for prime in ordinary_primes(remainder) {
    expect_verdict(whole(:square, prime), remainder % 4 == 3)
    expect_verdict(whole(:triangular, prime), remainder % 3 == 2)
  }
}

test "a large composite whole number isn't prime, whatever it leaves modulo 12" {
  lattice = each(Lattice.all)
  others = ordinary_primes(1) + [integer("2"), integer("3"), integer("13")]
  for prime in ordinary_primes(each(1, 5, 7, 11)) {
    for other in others { expect_verdict(whole(lattice, prime.mul(other)), false) }
  }
}

test "composites that fool Miller-Rabin aren't prime, as whole numbers or as norms" {
  expect_verdict(gaussian(3_825_123_056_546_413_051, 0), false)
  expect_verdict(whole(:square, integer("2").pow(67).sub_int(1)), false)
  expect_verdict(whole(:triangular, integer("2").pow(64).add_int(1)), false)

  // Their norms are 2⁶⁴ + 1 and 1287836182261 × 2575672364521.
  expect_verdict(gaussian(1 << 32, 1), false)
  expect_verdict(eisenstein(2_101_973_076_559, 1_108_657_620_684), false)
}

test "a long multiple of 3 is seen not to be prime" {
  expect not Point { lattice: :square, a: integer("3").pow(20_000), b: integer("6") }.is_prime()
}

// A full prime test of one of these would exceed a test's limit on steps.
test "a long multiple of any small point is seen not to be prime" (lattice: Lattice, a: i8, b: i8) {
  small = lattice.point(a % 18, b % 18)  // Its norm is below 1,000.
  long = Point { lattice, a: integer("1").shl(30_000), b: integer("1") }
  if not small.is_unit() { expect not small.mul(long).is_prime() }
}
