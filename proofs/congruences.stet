// The laws of congruences.

part of algebra

pub proof fn remainder_is_congruent(trace: Int, x: Number, modulus: Number) {
  require trace == 0 or trace == -1, modulus != zero()
  claim is_congruent(trace, remainder_of(trace, x, modulus), x, modulus)
  claim is_remainder(trace, remainder_of(trace, x, modulus), modulus)

  remainder_is_settled(trace, x, modulus)
  same_remainder(trace, remainder_of(trace, x, modulus), x, modulus)
}

// Congruent numbers are congruent to the same numbers.
proof fn congruence_carries_over(trace: Int, x: Number, y: Number, z: Number, modulus: Number) {
  require trace == 0 or trace == -1, modulus != zero(), is_congruent(trace, y, z, modulus)
  claim is_congruent(trace, x, y, modulus) == is_congruent(trace, x, z, modulus)

  same_remainder(trace, x, y, modulus)
}

pub proof fn is_own_congruent(trace: Int, x: Number, modulus: Number) {
  claim is_congruent(trace, x, x, modulus)
}

proof fn congruences_multiply(
  trace: Int,
  x: Number,
  y: Number,
  u: Number,
  v: Number,
  modulus: Number,
) {
  require trace == 0 or trace == -1,
    is_congruent(trace, x, u, modulus),
    is_congruent(trace, y, v, modulus)
  claim is_congruent(trace, times(trace, x, y), times(trace, u, v), modulus)

  divides_sum(
    trace,
    modulus,
    y,
    minus(x, u),
    u,
    minus(y, v),
    minus(times(trace, x, y), times(trace, u, v)),
  )
}
