// Each power of an ordinary prime in a number's norm comes from a divisor of the number, which is a
// product of that prime's parts.

part of algebra

proof fn one_part_divides(trace: Int, prime: Int, first: Number, second: Number, x: Number) {
  require trace == 0 or trace == -1, theory.is_prime(prime), is_split(trace, prime, first, second)
  require theory.divides(prime, norm(trace, x))
  claim divides(trace, first, x) or divides(trace, second, x)

  Bezout { gcd, u, v } = euclid(trace, x, first)
  rest = cofactor(trace, gcd, first)
  theory.prime_has_no_factors(prime, norm(trace, rest), norm(trace, gcd))
  if norm(trace, rest) == 1 {
    rotation_has_same_multiples(trace, gcd, first, x)
  } else {
    // `first` has nothing in common with x, but divides its norm, so it divides its mirror image.
    mirror_image_divides(trace, first, x, norm(trace, x) / prime, u, v, gcd)
  }
}

proof fn inert_prime_divides(trace: Int, prime: Int, x: Number) {
  require trace == 0 or trace == -1, theory.is_prime(prime), is_inert(trace, prime)
  require theory.divides(prime, norm(trace, x))
  claim divides(trace, whole(prime), x)

  // The gcd's norm is a multiple of the prime that divides its square, and can't be the prime.
  Bezout { gcd, u, v } = euclid(trace, x, whole(prime))
  divides_norm_of_combination(trace, prime, x, u, v, gcd)
  rest = cofactor(trace, gcd, whole(prime))
  inert_prime_is_no_norm(trace, prime, gcd)
  theory.factors_of_square(prime, norm(trace, rest), norm(trace, gcd))
  rotation_has_same_multiples(trace, gcd, whole(prime), x)
}

pub spec fn mixed_power(trace: Int, x: Number, x_count: Int, y: Number, y_count: Int) -> Number {
  opaque

  times(trace, power(trace, x, x_count), power(trace, y, y_count))
}

proof fn mixed_power_grows(trace: Int, x: Number, m: Int, y: Number, n: Int) {
  require trace == 0 or trace == -1, m >= 0, n >= 0
  claim mixed_power(trace, x, m + 1, y, n) == times(trace, mixed_power(trace, x, m, y, n), x)
  claim mixed_power(trace, x, m, y, n + 1) == times(trace, mixed_power(trace, x, m, y, n), y)

  times_is_associative(trace, power(trace, y, n), power(trace, x, m), x)
  times_is_associative(trace, power(trace, x, m), power(trace, y, n), y)
}

// Takes a split prime's parts out of x, one at a time, and counts how many of them were `first`.
pub spec fn count_of_first(
  trace: Int,
  prime: Int,
  exponent: Int,
  first: Number,
  second: Number,
  x: Number,
  others: Int,
) -> Int {
  opaque

  require trace == 0 or trace == -1, theory.is_prime(prime), is_split(trace, prime, first, second)
  require exponent >= 0, norm(trace, x) == others * big.power(prime, exponent)
  decreases exponent
  claim 0 <= result <= exponent
  claim divides(trace, mixed_power(trace, first, result, second, exponent - result), x)

  if exponent == 0 {
    proof divides_with(trace, mixed_power(trace, first, 0, second, 0), x, x)
    return 0
  }

  smaller = others * big.power(prime, exponent - 1)
  proof theory.divides_with(prime, smaller, norm(trace, x))
  proof one_part_divides(trace, prime, first, second, x)
  is_first = divides(trace, first, x)
  taken = if is_first { first } else { second }
  rest = cofactor(trace, taken, x)
  proof theory.cancel(prime, norm(trace, rest), smaller)
  count = count_of_first(trace, prime, exponent - 1, first, second, rest, others)
  proof mixed_power_grows(trace, first, count, second, exponent - 1 - count)
  proof product_divides(
    trace,
    mixed_power(trace, first, count, second, exponent - 1 - count),
    taken,
    rest,
    x,
  )
  if is_first { count + 1 } else { count }
}

pub proof fn inert_power_divides(trace: Int, prime: Int, exponent: Int, x: Number, others: Int) {
  require trace == 0 or trace == -1, theory.is_prime(prime), is_inert(trace, prime)
  require exponent >= 0, norm(trace, x) == others * big.power(prime, exponent)
  require not theory.divides(prime, others)
  decreases exponent
  claim exponent % 2 == 0 and divides(trace, power(trace, whole(prime), exponent / 2), x)

  if exponent == 0 {
    divides_with(trace, one(), x, x)
  } else {
    smaller = others * big.power(prime, exponent - 1)
    theory.divides_with(prime, smaller, norm(trace, x))
    inert_prime_divides(trace, prime, x)
    rest = cofactor(trace, whole(prime), x)
    theory.cancel(prime, norm(trace, rest) * prime, smaller)
    theory.divides_with(prime, norm(trace, rest), smaller)
    prove exponent >= 2
    inert_power_divides(trace, prime, exponent - 2, rest, others)
    product_divides(trace, power(trace, whole(prime), (exponent - 2) / 2), whole(prime), rest, x)
  }
}
