// How an ordinary prime breaks into a lattice's primes.

part of algebra

// A greatest common divisor of x and y, which equals u·x + v·y.
pub spec data Bezout { gcd: Number, u: Number, v: Number }

spec fn euclid(trace: Int, x: Number, y: Number) -> Bezout {
  opaque

  require trace == 0 or trace == -1
  decreases norm(trace, y)
  claim result.gcd == plus(times(trace, result.u, x), times(trace, result.v, y))
  claim divides(trace, result.gcd, x) and divides(trace, result.gcd, y)

  if y == zero() {
    proof divides_with(trace, x, one(), x)
    proof divides_zero(trace, x)
    return Bezout { gcd: x, u: one(), v: zero() }
  }

  (quotient, remainder) = (quotient_of(trace, x, y), remainder_of(trace, x, y))
  proof remainder_is_smaller(trace, x, y)
  next = euclid(trace, y, remainder)
  proof divides_combination(trace, next.gcd, quotient, y, remainder)
  Bezout { gcd: next.gcd, u: next.v, v: minus(next.u, times(trace, quotient, next.v)) }
}

// x / d, where d divides x.
pub spec fn cofactor(trace: Int, d: Number, x: Number) -> Number {
  opaque

  require trace == 0 or trace == -1, divides(trace, d, x)
  claim times(trace, result, d) == x
  claim norm(trace, result) * norm(trace, d) == norm(trace, x)
  claim norm(trace, result) >= 0 and norm(trace, d) >= 0

  if d == zero() { return zero() }

  quotient = quotient_of(trace, x, d)
  proof remainder_is_smaller(trace, x, d)
  proof multiples_leave_nothing(trace, x, d, quotient, remainder_of(trace, x, d))
  proof norms_multiply(trace, quotient, d)
  proof only_zero_has_no_size(trace, quotient)
  proof only_zero_has_no_size(trace, d)
  quotient
}

// If n divides the norm of x, it divides that of every combination of x and n.
proof fn divides_norm_of_combination(
  trace: Int,
  n: Int,
  x: Number,
  u: Number,
  v: Number,
  sum: Number,
) {
  require trace == 0 or trace == -1, theory.divides(n, norm(trace, x))
  require sum == plus(times(trace, u, x), times(trace, v, whole(n)))
  claim theory.divides(n, norm(trace, sum))
}

// A common divisor's norm divides the area of the parallelogram that two numbers span.
proof fn norm_divides_area(trace: Int, d: Number, j: Number, k: Number, x: Number, y: Number) {
  require trace == 0 or trace == -1, times(trace, j, d) == x, times(trace, k, d) == y
  claim cross(x, y) == cross(j, k) * norm(trace, d)
}

// This holds even if n isn't prime.
pub proof fn gcd_has_norm(trace: Int, n: Int, x: Number, gcd: Number) {
  require trace == 0 or trace == -1, x.b == -1, theory.divides(n, norm(trace, x))
  require divides(trace, gcd, x), divides(trace, gcd, whole(n))
  require every d: Number {
    if divides(trace, d, x) and divides(trace, d, whole(n)) { divides(trace, d, gcd) }
  }

  claim norm(trace, gcd) == n

  prove theory.divides(n, norm(trace, gcd)) by {
    bezout = euclid(trace, x, whole(n))
    divides_norm_of_combination(trace, n, x, bezout.u, bezout.v, bezout.gcd)
    theory.divides_multiple(
      n,
      norm(trace, cofactor(trace, bezout.gcd, gcd)),
      norm(trace, bezout.gcd),
    )
  }

  (j, k) = (cofactor(trace, gcd, x), cofactor(trace, gcd, whole(n)))
  norm_divides_area(trace, gcd, j, k, x, whole(n))
  theory.mutual_divisors_are_equal(n, norm(trace, gcd), cross(j, k))
}

pub proof fn rotation_keeps_norm(trace: Int, x: Number, y: Number) {
  require trace == 0 or trace == -1, is_rotation(trace, x, y)
  claim norm(trace, y) == norm(trace, x)
}

pub proof fn standard_divisor_of_same_size(trace: Int, d: Number, x: Number) {
  require trace == 0 or trace == -1, is_standard(trace, d), is_standard(trace, x)
  require divides(trace, d, x), norm(trace, d) == norm(trace, x), norm(trace, x) != 0
  claim d == x

  unit = cofactor(trace, d, x)
  theory.cancel(norm(trace, d), norm(trace, unit), 1)
  rotates_by(trace, d, unit, x)
  standard_rotations_are_equal(trace, d, x)
}

pub proof fn prime_norm_means_prime(trace: Int, x: Number) {
  require trace == 0 or trace == -1
  claim if theory.is_prime(norm(trace, x)) { is_prime(trace, x) } by {
    prove every y: Number {
      every z: Number {
        if times(trace, y, z) == x { norm(trace, y) == 1 or norm(trace, z) == 1 }
      }
    } by {
      theory.prime_has_no_factors(norm(trace, x), norm(trace, y), norm(trace, z))
    }
  }
}

pub proof fn inert_means_prime(trace: Int, prime: Int, x: Number) {
  require trace == 0 or trace == -1, norm(trace, x) == prime * prime
  claim if theory.is_prime(prime) and is_inert(trace, prime) { is_prime(trace, x) } by {
    prove every y: Number {
      every z: Number {
        if times(trace, y, z) == x { norm(trace, y) == 1 or norm(trace, z) == 1 }
      }
    } by {
      (m, n) = (norm(trace, y), norm(trace, z))
      inert_prime_is_no_norm(trace, prime, y)
      theory.divides_with(prime, prime, m * n)
      theory.prime_divides_a_factor(prime, m, n)
      if theory.divides(prime, n) {
        theory.factors_of_square(prime, m, n)
      } else {
        theory.factors_of_square(prime, n, m)
      }
    }
  }
}
