// The laws of arithmetic that the other proofs use.

part of algebra

pub proof fn norms_multiply(trace: Int, x: Number, y: Number) {
  require trace == 0 or trace == -1
  claim norm(trace, times(trace, x, y)) == norm(trace, x) * norm(trace, y)
}

pub proof fn times_is_associative(trace: Int, x: Number, y: Number, z: Number) {
  require trace == 0 or trace == -1
  claim times(trace, times(trace, x, y), z) == times(trace, x, times(trace, y, z))
}

pub proof fn only_zero_has_no_size(trace: Int, x: Number) {
  require trace == 0 or trace == -1
  claim norm(trace, x) >= 0 and (norm(trace, x) == 0) == (x == zero())
}

proof fn product_is_not_zero(trace: Int, x: Number, y: Number) {
  require trace == 0 or trace == -1, y != zero()
  claim (times(trace, x, y) == zero()) == (x == zero())

  norms_multiply(trace, x, y)  // So a product has no size only if a factor has none.
  only_zero_has_no_size(trace, x)
  only_zero_has_no_size(trace, y)
}

pub proof fn exponents_add(trace: Int, x: Number, m: Int, n: Int) {
  require trace == 0 or trace == -1, m >= 0, n >= 0
  decreases n
  claim power(trace, x, m + n) == times(trace, power(trace, x, m), power(trace, x, n))

  if n > 0 {
    exponents_add(trace, x, m, n - 1)
    times_is_associative(trace, power(trace, x, m), power(trace, x, n - 1), x)
  }
}

pub proof fn norm_of_power(trace: Int, x: Number, exponent: Int) {
  require trace == 0 or trace == -1, exponent >= 0
  claim norm(trace, power(trace, x, exponent)) == big.power(norm(trace, x), exponent)

  if exponent > 0 { norm_of_power(trace, x, exponent - 1) }
}
