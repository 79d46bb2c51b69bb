// Euclid's algorithm keeps the common divisors as they were, and ends at a combination of its two
// numbers. That also gives the norm of the gcd by which an ordinary prime is split.

part of algebra

// Whether the numbers that divide both x and y are exactly those that divide both u and v.
pub spec fn have_same_divisors(trace: Int, x: Number, y: Number, u: Number, v: Number) -> Bool {
  every d: Number {
    (divides(trace, d, x) and divides(trace, d, y))
      == (divides(trace, d, u) and divides(trace, d, v))
  }
}

pub proof fn euclid_step(trace: Int, x: Number, y: Number, quotient: Number, remainder: Number) {
  require trace == 0 or trace == -1, plus(times(trace, quotient, y), remainder) == x
  claim have_same_divisors(trace, x, y, y, remainder)

  prove every d: Number {
    (divides(trace, d, x) and divides(trace, d, y))
      == (divides(trace, d, y) and divides(trace, d, remainder))
  } by {
    divides_combination(trace, d, quotient, y, remainder)
    divides_combination(trace, d, negated(quotient), y, x)
  }
}

pub proof fn euclid_end(trace: Int, x: Number, gcd: Number) {
  require trace == 0 or trace == -1, is_rotation(trace, x, gcd)
  claim have_same_divisors(trace, x, zero(), gcd, gcd) and divides(trace, gcd, gcd)

  divides_with(trace, gcd, one(), gcd)
  rotation_is_symmetric(trace, x, gcd)
  prove every d: Number {
    divides(trace, d, zero()) and divides(trace, d, x) == divides(trace, d, gcd)
  } by {
    divides_rotation(trace, d, x, gcd)
  }
}

// A greatest common divisor of x and y, which equals u·x + v·y.
pub spec data Bezout { gcd: Number, u: Number, v: Number }

spec fn euclid(trace: Int, x: Number, y: Number) -> Bezout {
  opaque

  require trace == 0 or trace == -1
  decreases norm(trace, y)
  claim result.gcd == plus(times(trace, result.u, x), times(trace, result.v, y))
  claim divides(trace, result.gcd, x) and divides(trace, result.gcd, y)

  if y == zero() {
    proof divides_with(trace, x, one(), x)
    proof divides_zero(trace, x)
    return Bezout { gcd: x, u: one(), v: zero() }
  }

  (quotient, remainder) = (quotient_of(trace, x, y), remainder_of(trace, x, y))
  proof remainder_is_smaller(trace, x, y)
  next = euclid(trace, y, remainder)
  proof divides_combination(trace, next.gcd, quotient, y, remainder)
  Bezout { gcd: next.gcd, u: next.v, v: minus(next.u, times(trace, quotient, next.v)) }
}

// If n divides the norm of x, it divides that of every combination of x and n.
proof fn divides_norm_of_combination(
  trace: Int,
  n: Int,
  x: Number,
  u: Number,
  v: Number,
  sum: Number,
) {
  require trace == 0 or trace == -1, theory.divides(n, norm(trace, x))
  require sum == plus(times(trace, u, x), times(trace, v, whole(n)))
  claim theory.divides(n, norm(trace, sum))
}

// A common divisor's norm divides the area of the parallelogram that two numbers span.
proof fn norm_divides_area(trace: Int, d: Number, j: Number, k: Number, x: Number, y: Number) {
  require trace == 0 or trace == -1, times(trace, j, d) == x, times(trace, k, d) == y
  claim cross(x, y) == cross(j, k) * norm(trace, d)
}

// This holds even if n isn't prime.
pub proof fn gcd_has_norm(trace: Int, n: Int, x: Number, gcd: Number) {
  require trace == 0 or trace == -1, x.b == -1, theory.divides(n, norm(trace, x))
  require is_gcd(trace, x, whole(n), gcd)
  claim norm(trace, gcd) == n

  prove theory.divides(n, norm(trace, gcd)) by {
    bezout = euclid(trace, x, whole(n))
    divides_norm_of_combination(trace, n, x, bezout.u, bezout.v, bezout.gcd)
    theory.divides_multiple(
      n,
      norm(trace, cofactor(trace, bezout.gcd, gcd)),
      norm(trace, bezout.gcd),
    )
  }

  (j, k) = (cofactor(trace, gcd, x), cofactor(trace, gcd, whole(n)))
  norm_divides_area(trace, gcd, j, k, x, whole(n))
  theory.mutual_divisors_are_equal(n, norm(trace, gcd), cross(j, k))
}
