import big { Integer }
import plane { Factor, Factorization, Lattice, Point, ZeroHasNoFactorization, eisenstein, gaussian }
import random
import ./inputs { nonzero_grid }
import ./known { integer, known_primes, ordinary_primes }
import ./model { is_counterclockwise, spot }
import ./ordinary { splitting_modulus, whole }

expect "{gaussian(30, 0).factor()}" == "(-1)(1 + i)^2(2 + i)(1 + 2i)(3)"
expect "{eisenstein(42, 0).factor()}" == "(-1 - ω)(2 + ω)^2(2)(3 + ω)(3 + 2ω)"
expect "{gaussian(3, 4).factor()}" == "(2 + i)^2"
expect "{gaussian(0, -1).factor()}" == "-i"
expect "{gaussian(1, 0).factor()}" == "1"
expect "{eisenstein(-1, -1).factor()}" == "-1 - ω"
expect "{eisenstein(-12, 0).factor()}" == "(ω)(2 + ω)^2(2)^2"
expect gaussian(0, 0).factor() fails ZeroHasNoFactorization {}
expect eisenstein(0, 0).factor() fails ZeroHasNoFactorization {}

// This is the prime 27! + 1.
expect "{whole(:triangular, integer("10888869450418352160768000001")).factor()}"
  == "(-ω)(105980274732849 + 3341315869024ω)(105980274732849 + 102638958863825ω)"

test "factoring zero says what went wrong" {
  message = ("{gaussian(0, 0).factor()}") catch failure { "{failure}" }
  expect message == "zero can't be factored into primes"
}

fn expect_factors_of(point: Point, factored: Factorization) {
  var product = factored.unit
  for factor in factored.factors {
    expect factor.prime.is_prime() and factor.prime.standard() == factor.prime
    for _ in 0..factor.exponent { product = product.mul(factor.prime) }
  }

  expect factored.unit.is_unit() and product == point
  for at in 1..factored.factors.size {
    (earlier, later) = (factored.factors[at - 1].prime, factored.factors[at].prime)
    by_norm = earlier.norm().compare(later.norm())
    expect by_norm < 0 or (by_norm == 0 and is_counterclockwise(earlier, later))
  }
}

test "every small point is the product of its unit and its primes, which are in order" {
  for point in nonzero_grid(each(Lattice.all), 18) {
    factored = point.factor()
    expect_factors_of(point, factored)
    primes = factored.factors.map(factor => spot(factor.prime))
    expect primes.all(prime => prime.is_prime())
    for at in 1..primes.size {
      expect (primes[at - 1].norm(), primes[at - 1].y) < (primes[at].norm(), primes[at].y)
    }
  }
}

test "products of points factor" (lattice: Lattice, pairs: [(i16, i16); 5]) {
  var point = lattice.point(1, 0)
  for (a, b) in pairs { point = point.mul(lattice.point(a, b)) }
  if point.is_zero() {
    expect point.factor() fails ZeroHasNoFactorization {}
  } else {
    expect_factors_of(point, point.factor())
  }
}

test "the ends of an Int's range factor" {
  ends = [Int.min_value(), Int.max_value()]
  point = each(Lattice.all).point(ends[each(0..2)], ends[each(0..2)])
  expect_factors_of(point, point.factor())
}

test "a large prime that the coordinates share isn't searched for" {
  lattice = each(Lattice.all)
  shared = whole(lattice, Integer.from_int(2).pow(127).sub_int(1))
  point = shared.mul(lattice.point(1_000_000_000_000_000_000, 1957))  // Its norm is prime.
  expect_factors_of(point, point.factor())
}

// Multiplies the powers of standard primes, and expects to get just those back, in the same order.
fn expect_round_trip(powers: [(Point, Size)]) {
  factors = powers.map(((prime, exponent)) => Factor { prime, exponent })
  for unit in factors[0].prime.lattice.units() {
    var point = unit
    for factor in factors { point = point.mul(factor.prime.pow(factor.exponent)) }
    expect point.factor() == Factorization { unit, factors }
  }
}

test "primes whose norms are beyond an Int come back in order of norm" {
  lattice = each(Lattice.all)
  known = known_primes(lattice)
  inert = whole(lattice, ordinary_primes(11)[2])  // Its norm has 61 digits.
  expect_round_trip([(known[0], 3), (known[each(1..4)], 1), (inert, 1)])
  expect_round_trip([(known[0], 1), (inert, 2), (known[4], 1)])
}

test "large primes of one norm come back in order of angle" {
  // Each known prime is nearer to its sector's first edge than to its second.
  for prime in known_primes(each(Lattice.all)) {
    mirrored = prime.conjugate().standard()
    expect_round_trip([(prime, 1), (mirrored, 1)])
    expect_round_trip([(prime, 1), (mirrored, 2)])
  }
}

test "a large ordinary prime has two factors if it splits, and otherwise one" {
  (lattice, remainder) = (each(Lattice.all), each(1, 5, 7, 11))
  splits = remainder % splitting_modulus(lattice) == 1
  for prime in ordinary_primes(remainder) {
    factored = whole(lattice, prime).factor()
    expect_factors_of(whole(lattice, prime), factored)
    expect factored.factors.size == if splits { 2 } else { 1 }
  }
}

test "the cube of a large prime factors" {
  expect_round_trip([(known_primes(:square)[3], 3)])  // The prime's norm has 51 digits.
}

type Which = Int where 0 <= it < 5
type Exponent = Int where 1 <= it <= 50

// No search could find the larger of these primes, so this only ends if none is needed.
test "any power of one prime factors, however large the prime is" (
  lattice: Lattice,
  which: Which,
  exponent: Exponent,
) {
  expect_round_trip([(known_primes(lattice)[which], exponent)])
}

// Its norm has 5,100 digits, and no prime factor above a million.
test "the product of k + i for k up to 1,000 factors" {
  var point = gaussian(1, 0)
  for k in 1..=1000 { point = point.mul(gaussian(k, 1)) }
  expect_factors_of(point, point.factor())
}

// Each product's norm has thousands of digits. A test's limit on steps leaves room to find the
// factors, but not to test or search the whole number again for each of them.
test "a long product of small points factors, whatever their size and however they repeat" {
  lattice = each(Lattice.all)
  (count, reach, exponent) =
    each((1000, 100, 1), (400, 3000, 1), (100, 300_000, 1), (40, 1000, 25), (3, 100, 2000))
  var rng = random.new(each(1, 2)), point = lattice.point(1, 0)
  for _ in 0..count {
    factor = lattice.point(1 + rng.below(reach), rng.below(reach))
    point = point.mul(factor.pow(Size(exponent + rng.below(2))))
  }

  expect_factors_of(point, point.factor())
}
