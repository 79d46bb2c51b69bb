// A number is prime if its norm is an ordinary prime, or the square of an inert one.

part of algebra

pub proof fn prime_norm_means_prime(trace: Int, x: Number) {
  require trace == 0 or trace == -1
  claim if theory.is_prime(norm(trace, x)) { is_prime(trace, x) } by {
    prove every y: Number {
      every z: Number {
        if times(trace, y, z) == x { norm(trace, y) == 1 or norm(trace, z) == 1 }
      }
    } by {
      theory.prime_has_no_factors(norm(trace, x), norm(trace, y), norm(trace, z))
    }
  }
}

proof fn inert_prime_is_no_norm(trace: Int, prime: Int, x: Number) {
  require trace == 0 or trace == -1, theory.is_prime(prime), is_inert(trace, prime)
  claim norm(trace, x) != prime

  if prime % 3 == 0 { theory.prime_has_no_factors(prime, 3, prime / 3) }
  if trace == 0 {
    theory.squares_leave_zero_or_one(x.a)
    theory.squares_leave_zero_or_one(x.b)
  } else {
    theory.squares_leave_zero_or_one(x.a + x.b)
  }
}

pub proof fn inert_means_prime(trace: Int, prime: Int, x: Number) {
  require trace == 0 or trace == -1, norm(trace, x) == prime * prime
  claim if theory.is_prime(prime) and is_inert(trace, prime) { is_prime(trace, x) } by {
    prove every y: Number {
      every z: Number {
        if times(trace, y, z) == x { norm(trace, y) == 1 or norm(trace, z) == 1 }
      }
    } by {
      (m, n) = (norm(trace, y), norm(trace, z))
      inert_prime_is_no_norm(trace, prime, y)
      theory.divides_with(prime, prime, m * n)
      theory.prime_divides_a_factor(prime, m, n)
      if theory.divides(prime, n) {
        theory.factors_of_square(prime, m, n)
      } else {
        theory.factors_of_square(prime, n, m)
      }
    }
  }
}
