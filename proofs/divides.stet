// The laws of `divides`: what it says of sums, products, quotients, rotations and mirror images.

part of algebra

pub proof fn divides_with(trace: Int, d: Number, quotient: Number, x: Number) {
  require times(trace, quotient, d) == x
  claim divides(trace, d, x)
}

pub proof fn divides_zero(trace: Int, d: Number) { claim divides(trace, d, zero()) }

pub proof fn divides_itself(trace: Int, x: Number) {
  claim divides(trace, x, x)

  divides_with(trace, x, one(), x)
}

proof fn divides_combination(trace: Int, d: Number, k: Number, x: Number, y: Number) {
  require trace == 0 or trace == -1
  claim if divides(trace, d, x) and divides(trace, d, y) {
    divides(trace, d, plus(times(trace, k, x), y))
  }

  prove every p: Number {
    every q: Number {
      if times(trace, p, d) == x and times(trace, q, d) == y {
        divides(trace, d, plus(times(trace, k, x), y))
      }
    }
  } by {
    divides_with(trace, d, plus(times(trace, k, p), q), plus(times(trace, k, x), y))
  }
}

proof fn divides_product(trace: Int, d: Number, k: Number, x: Number, product: Number) {
  require trace == 0 or trace == -1, divides(trace, d, x), product == times(trace, k, x)
  claim divides(trace, d, product)

  divides_zero(trace, d)
  divides_combination(trace, d, k, x, zero())
}

proof fn divides_sum(
  trace: Int,
  d: Number,
  j: Number,
  x: Number,
  k: Number,
  y: Number,
  sum: Number,
) {
  require trace == 0 or trace == -1, divides(trace, d, x), divides(trace, d, y)
  require sum == plus(times(trace, j, x), times(trace, k, y))
  claim divides(trace, d, sum)

  divides_product(trace, d, k, y, times(trace, k, y))
  divides_combination(trace, d, j, x, times(trace, k, y))
}

pub proof fn multiples_leave_nothing(
  trace: Int,
  x: Number,
  d: Number,
  quotient: Number,
  remainder: Number,
) {
  require trace == 0 or trace == -1, plus(times(trace, quotient, d), remainder) == x
  require norm(trace, remainder) < norm(trace, d)
  claim divides(trace, d, x) == (remainder == zero())

  if remainder == zero() {
    divides_with(trace, d, quotient, x)
  } else {
    divides_with(trace, d, one(), d)
    divides_combination(trace, d, negated(quotient), d, x)
    prove plus(times(trace, negated(quotient), d), x) == remainder
    prove every k: Number { times(trace, k, d) != remainder } by {
      norms_multiply(trace, k, d)
      only_zero_has_no_size(trace, k)
      only_zero_has_no_size(trace, d)
      if k != zero() { mul_monotonic(1, norm(trace, k), norm(trace, d)) }
    }
  }
}

// x / d, where d divides x.
pub spec fn cofactor(trace: Int, d: Number, x: Number) -> Number {
  opaque

  require trace == 0 or trace == -1, divides(trace, d, x)
  claim times(trace, result, d) == x
  claim norm(trace, result) * norm(trace, d) == norm(trace, x)
  claim norm(trace, result) >= 0 and norm(trace, d) >= 0

  if d == zero() { return zero() }

  quotient = quotient_of(trace, x, d)
  proof remainder_is_smaller(trace, x, d)
  proof multiples_leave_nothing(trace, x, d, quotient, remainder_of(trace, x, d))
  proof norms_multiply(trace, quotient, d)
  proof only_zero_has_no_size(trace, quotient)
  proof only_zero_has_no_size(trace, d)
  quotient
}

pub proof fn divides_in_turn(trace: Int, d: Number, x: Number, y: Number) {
  require trace == 0 or trace == -1, divides(trace, d, x), divides(trace, x, y)
  claim divides(trace, d, y)

  divides_product(trace, d, cofactor(trace, x, y), x, y)
}

pub proof fn product_divides(trace: Int, c: Number, d: Number, quotient: Number, x: Number) {
  require trace == 0 or trace == -1, times(trace, quotient, d) == x, divides(trace, c, quotient)
  claim divides(trace, times(trace, c, d), x)
}

// If x and y divide z, then their product divides z times any combination of them.
proof fn product_divides_combination(
  trace: Int,
  x: Number,
  y: Number,
  u: Number,
  v: Number,
  sum: Number,
  z: Number,
) {
  require trace == 0 or trace == -1, divides(trace, x, z), divides(trace, y, z)
  require sum == plus(times(trace, u, x), times(trace, v, y))
  claim divides(trace, times(trace, x, y), times(trace, z, sum))

  product = times(trace, x, y)
  divides_with(trace, product, cofactor(trace, y, z), times(trace, z, x))
  divides_sum(trace, product, u, times(trace, z, x), v, times(trace, z, y), times(trace, z, sum))
}

// A factor of both the divisor and the number makes no difference.
proof fn shared_factor_cancels(
  trace: Int,
  factor: Number,
  d: Number,
  x: Number,
  big_d: Number,
  big_x: Number,
) {
  require trace == 0 or trace == -1, factor != zero()
  require big_d == times(trace, d, factor), big_x == times(trace, x, factor)
  claim divides(trace, big_d, big_x) == divides(trace, d, x)

  if divides(trace, d, x) {
    // Either way, the same quotient serves for both.
    divides_with(trace, big_d, cofactor(trace, d, x), big_x)
  } else if divides(trace, big_d, big_x) {
    k = cofactor(trace, big_d, big_x)
    times_is_associative(trace, k, d, factor)
    product_is_not_zero(trace, minus(times(trace, k, d), x), factor)
  }
}

proof fn divides_rotation(trace: Int, d: Number, x: Number, y: Number) {
  require trace == 0 or trace == -1, is_rotation(trace, x, y)
  claim if divides(trace, d, x) { divides(trace, d, y) }

  divides_zero(trace, d)
  prove every unit: Number {
    if times(trace, x, unit) == y and divides(trace, d, x) { divides(trace, d, y) }
  } by {
    divides_combination(trace, d, unit, x, zero())
  }
}

pub proof fn rotation_has_same_multiples(trace: Int, d: Number, rotation: Number, x: Number) {
  require trace == 0 or trace == -1, is_rotation(trace, d, rotation)
  claim divides(trace, d, x) == divides(trace, rotation, x)

  rotation_is_symmetric(trace, d, rotation)
  if divides(trace, d, x) {
    // The rotation divides d, and so it divides x.
    divides_itself(trace, rotation)
    divides_rotation(trace, rotation, rotation, d)
    divides_in_turn(trace, rotation, d, x)
  } else if divides(trace, rotation, x) {
    // In the same way, d divides the rotation.
    divides_itself(trace, d)
    divides_rotation(trace, d, d, rotation)
    divides_in_turn(trace, d, rotation, x)
  }
}

pub proof fn standard_divisor_of_same_size(trace: Int, d: Number, x: Number) {
  require trace == 0 or trace == -1, is_standard(trace, d), is_standard(trace, x)
  require divides(trace, d, x), norm(trace, d) == norm(trace, x), norm(trace, x) != 0
  claim d == x

  unit = cofactor(trace, d, x)
  theory.cancel(norm(trace, d), norm(trace, unit), 1)
  rotates_by(trace, d, unit, x)
  standard_rotations_are_equal(trace, d, x)
}

proof fn mirror_image_divides(
  trace: Int,
  d: Number,
  x: Number,
  ratio: Int,
  u: Number,
  v: Number,
  unit: Number,
) {
  require trace == 0 or trace == -1, norm(trace, x) == ratio * norm(trace, d)
  require unit == plus(times(trace, u, x), times(trace, v, d)), norm(trace, unit) == 1
  claim divides(trace, conjugate(trace, d), x)

  turned_x = times(trace, x, conjugate(trace, unit))
  quotient =
    plus(scaled(ratio, times(trace, conjugate(trace, u), d)), times(trace, conjugate(trace, v), x))
  prove turned_x == plus(
    scaled(norm(trace, x), conjugate(trace, u)),
    times(trace, times(trace, conjugate(trace, v), x), conjugate(trace, d)),
  )
  divides_with(trace, conjugate(trace, d), quotient, turned_x)
  rotation_is_symmetric(trace, x, turned_x)
  divides_rotation(trace, conjugate(trace, d), turned_x, x)
}
