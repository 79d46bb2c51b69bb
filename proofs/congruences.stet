// The laws of multiples and congruences.

part of algebra

pub proof fn divides_itself(trace: Int, x: Number) {
  claim divides(trace, x, x)

  divides_with(trace, x, one(), x)
}

proof fn divides_product(trace: Int, d: Number, k: Number, x: Number, product: Number) {
  require trace == 0 or trace == -1, divides(trace, d, x), product == times(trace, k, x)
  claim divides(trace, d, product)

  divides_zero(trace, d)
  divides_combination(trace, d, k, x, zero())
}

proof fn divides_sum(
  trace: Int,
  d: Number,
  j: Number,
  x: Number,
  k: Number,
  y: Number,
  sum: Number,
) {
  require trace == 0 or trace == -1, divides(trace, d, x), divides(trace, d, y)
  require sum == plus(times(trace, j, x), times(trace, k, y))
  claim divides(trace, d, sum)

  divides_product(trace, d, k, y, times(trace, k, y))
  divides_combination(trace, d, j, x, times(trace, k, y))
}

pub proof fn divides_in_turn(trace: Int, d: Number, x: Number, y: Number) {
  require trace == 0 or trace == -1, divides(trace, d, x), divides(trace, x, y)
  claim divides(trace, d, y)

  divides_product(trace, d, cofactor(trace, x, y), x, y)
}

proof fn product_is_not_zero(trace: Int, x: Number, y: Number) {
  require trace == 0 or trace == -1, y != zero()
  claim (times(trace, x, y) == zero()) == (x == zero())

  norms_multiply(trace, x, y)  // So a product has no size only if a factor has none.
  only_zero_has_no_size(trace, x)
  only_zero_has_no_size(trace, y)
}

// A factor of both the divisor and the number makes no difference.
proof fn shared_factor_cancels(
  trace: Int,
  factor: Number,
  d: Number,
  x: Number,
  big_d: Number,
  big_x: Number,
) {
  require trace == 0 or trace == -1, factor != zero()
  require big_d == times(trace, d, factor), big_x == times(trace, x, factor)
  claim divides(trace, big_d, big_x) == divides(trace, d, x)

  if divides(trace, d, x) {
    // Either way, the same quotient serves for both.
    divides_with(trace, big_d, cofactor(trace, d, x), big_x)
  } else if divides(trace, big_d, big_x) {
    k = cofactor(trace, big_d, big_x)
    times_is_associative(trace, k, d, factor)
    product_is_not_zero(trace, minus(times(trace, k, d), x), factor)
  }
}

pub proof fn remainder_is_congruent(trace: Int, x: Number, modulus: Number) {
  require trace == 0 or trace == -1, modulus != zero()
  claim is_congruent(trace, remainder_of(trace, x, modulus), x, modulus)
  claim is_remainder(trace, remainder_of(trace, x, modulus), modulus)

  remainder_is_settled(trace, x, modulus)
  same_remainder(trace, remainder_of(trace, x, modulus), x, modulus)
}

// Congruent numbers are congruent to the same numbers.
proof fn congruence_carries_over(trace: Int, x: Number, y: Number, z: Number, modulus: Number) {
  require trace == 0 or trace == -1, modulus != zero(), is_congruent(trace, y, z, modulus)
  claim is_congruent(trace, x, y, modulus) == is_congruent(trace, x, z, modulus)

  same_remainder(trace, x, y, modulus)
}

pub proof fn is_own_congruent(trace: Int, x: Number, modulus: Number) {
  claim is_congruent(trace, x, x, modulus)
}

proof fn congruences_multiply(
  trace: Int,
  x: Number,
  y: Number,
  u: Number,
  v: Number,
  modulus: Number,
) {
  require trace == 0 or trace == -1,
    is_congruent(trace, x, u, modulus),
    is_congruent(trace, y, v, modulus)
  claim is_congruent(trace, times(trace, x, y), times(trace, u, v), modulus)

  divides_sum(
    trace,
    modulus,
    y,
    minus(x, u),
    u,
    minus(y, v),
    minus(times(trace, x, y), times(trace, u, v)),
  )
}

proof fn rotation_has_same_multiples(trace: Int, d: Number, rotation: Number, x: Number) {
  require trace == 0 or trace == -1, is_rotation(trace, d, rotation)
  claim divides(trace, d, x) == divides(trace, rotation, x)

  rotation_is_symmetric(trace, d, rotation)
  if divides(trace, d, x) { rotation_divides(trace, d, rotation, x) }
}
