// Taking remainders along the way doesn't change an inverse or a power.

part of algebra

pub spec fn power_mod(trace: Int, x: Number, exponent: Int, modulus: Number) -> Number {
  remainder_of(trace, power(trace, x, exponent), modulus)
}

pub proof fn first_powers(trace: Int, x: Number, modulus: Number) {
  claim power_mod(trace, x, 0, modulus) == remainder_of(trace, one(), modulus)
  claim power_mod(trace, x, 1, modulus) == remainder_of(trace, x, modulus)
}

pub proof fn exponents_add_mod(trace: Int, x: Number, m: Int, n: Int, modulus: Number) {
  require trace == 0 or trace == -1, m >= 0, n >= 0, modulus != zero()

  spec first = power_mod(trace, x, m, modulus)
  spec second = power_mod(trace, x, n, modulus)

  claim power_mod(trace, x, m + n, modulus)
    == remainder_of(trace, times(trace, first, second), modulus)

  exponents_add(trace, x, m, n)
  remainder_is_congruent(trace, power(trace, x, m), modulus)
  congruences_multiply(trace, first, second, power(trace, x, m), power(trace, x, n), modulus)
  same_remainder(trace, times(trace, first, second), power(trace, x, m + n), modulus)
}

proof fn inverses_multiply(
  trace: Int,
  x: Number,
  y: Number,
  u: Number,
  v: Number,
  modulus: Number,
) {
  require trace == 0 or trace == -1
  require meets(trace, u, x, one(), modulus), meets(trace, v, y, one(), modulus)
  claim meets(trace, times(trace, u, v), times(trace, x, y), one(), modulus)

  congruences_multiply(trace, times(trace, x, u), times(trace, y, v), one(), one(), modulus)
}

proof fn powers_are_inverses(trace: Int, x: Number, inverse: Number, modulus: Number, n: Int) {
  require trace == 0 or trace == -1, meets(trace, inverse, x, one(), modulus)
  decreases n
  claim meets(trace, power(trace, inverse, n), power(trace, x, n), one(), modulus)

  if n <= 0 {
    is_own_congruent(trace, one(), modulus)
  } else {
    powers_are_inverses(trace, x, inverse, modulus, n - 1)
    inverses_multiply(
      trace,
      power(trace, x, n - 1),
      x,
      power(trace, inverse, n - 1),
      inverse,
      modulus,
    )
  }
}

pub proof fn power_of_inverse(trace: Int, x: Number, inverse: Number, modulus: Number, n: Int) {
  require trace == 0 or trace == -1,
    modulus != zero(),
    n > 0,
    meets(trace, inverse, x, one(), modulus)
  claim is_power_mod(trace, power_mod(trace, inverse, n, modulus), x, -n, modulus)

  powers_are_inverses(trace, x, inverse, modulus, n)
  remainder_is_congruent(trace, power(trace, inverse, n), modulus)
  congruent_number_meets(
    trace,
    power(trace, x, n),
    one(),
    modulus,
    power(trace, inverse, n),
    power_mod(trace, inverse, n, modulus),
  )
}
