// The facts about ordinary whole numbers that the package's claims and proofs use. None of this is
// compiled.

import big { power }

// Whether n is a multiple of a positive divisor.
pub spec fn divides(divisor: Int, n: Int) -> Bool { divisor > 0 and n % divisor == 0 }

pub spec fn is_prime(n: Int) -> Bool {
  opaque

  claim if result { n >= 2 }

  n >= 2 and every divisor in 2..n { not divides(divisor, n) }
}

// Whether the prime divides n just this many times.
pub spec fn has_exponent(n: Int, prime: Int, exponent: Int) -> Bool {
  divides(power(prime, exponent), n) and not divides(prime, n / power(prime, exponent))
}

// A greatest common divisor of a and b, which equals u·a + v·b.
pub spec data Bezout { gcd: Int, u: Int, v: Int }

// Euclid's algorithm, for numbers that aren't negative.
pub spec fn euclid(a: Int, b: Int) -> Bezout {
  require a >= 0, b >= 0
  decreases b
  claim result.gcd == result.u * a + result.v * b
  claim if a > 0 or b > 0 { divides(result.gcd, a) and divides(result.gcd, b) }

  if b == 0 { return Bezout { gcd: a, u: 1, v: 0 } }

  next = euclid(b, a % b)
  proof divides_combination(next.gcd, a / b, b, a % b)
  Bezout { gcd: next.gcd, u: next.v, v: next.u - a / b * next.v }
}

pub proof fn divides_with(divisor: Int, quotient: Int, n: Int) {
  require divisor > 0, n == quotient * divisor
  claim divides(divisor, n) and n / divisor == quotient
}

pub proof fn divides_combination(divisor: Int, k: Int, m: Int, n: Int) {
  require divides(divisor, m), divides(divisor, n)
  claim divides(divisor, k * m + n)
}

pub proof fn cancel(factor: Int, m: Int, n: Int) {
  require factor != 0, factor * m == factor * n
  claim m == n
}

pub proof fn small_multiple_is_zero(factor: Int, n: Int) {
  require -factor < factor * n < factor
  claim n == 0
}

pub proof fn divides_multiple(divisor: Int, k: Int, n: Int) {
  claim if divides(divisor, n) { divides(divisor, k * n) }
}

pub proof fn mutual_divisors_are_equal(m: Int, n: Int, k: Int) {
  require divides(m, n), n >= 0, m == k * n
  claim m == n
}

pub proof fn power_of_square(n: Int, exponent: Int) {
  require exponent >= 0
  claim power(n * n, exponent) == power(n, 2 * exponent)

  if exponent > 0 { power_of_square(n, exponent - 1) }
}

pub proof fn power_splits(n: Int, exponent: Int) {
  claim every count in 0..=exponent {
    power(n, count) * power(n, exponent - count) == power(n, exponent)
  }
}

pub proof fn prime_has_no_factors(prime: Int, m: Int, n: Int) {
  require is_prime(prime), m * n == prime, m >= 0
  claim m == 1 or n == 1
}

// Euclid's lemma.
pub proof fn prime_divides_a_factor(prime: Int, m: Int, n: Int) {
  require is_prime(prime), m >= 0
  claim if divides(prime, m * n) { divides(prime, m) or divides(prime, n) } by {
    Bezout { gcd, u, v } = euclid(m, prime)
    divides_combination(prime, u, m * n, v * n * prime)
  }
}

pub proof fn factors_of_square(prime: Int, m: Int, n: Int) {
  require is_prime(prime), m * n == prime * prime, m >= 0, divides(prime, n)
  claim m == 1 or n == prime

  prime_has_no_factors(prime, m, n / prime)
}

pub proof fn squares_leave_zero_or_one(n: Int) {
  claim n * n % 4 <= 1
  claim n * n % 3 <= 1
}

pub proof fn prime_divides_no_other_power(prime: Int, other: Int, exponent: Int) {
  require is_prime(prime), is_prime(other), prime != other
  claim not divides(prime, power(other, exponent))

  if exponent > 0 {
    prime_divides_no_other_power(prime, other, exponent - 1)
    prime_divides_a_factor(prime, other, power(other, exponent - 1))
  }
}

// n without its lowest bits.
pub spec fn shifted(n: Int, count: Int) -> Int { n / power(2, count) }

pub proof fn shift_drops_a_bit(n: Int, count: Int) {
  require n >= 0, count >= 0
  claim shifted(n, count + 1) == shifted(n, count) / 2 and shifted(n, count) >= 0
}
