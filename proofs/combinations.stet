// A greatest common divisor is a combination of its numbers, and their product divided by it is
// their least common multiple.

part of algebra

// Writes any greatest common divisor as a combination, and not just the one that `euclid` finds.
pub spec fn combination(trace: Int, x: Number, y: Number, gcd: Number) -> Bezout {
  opaque

  require trace == 0 or trace == -1, is_gcd(trace, x, y, gcd)
  claim gcd == plus(times(trace, result.u, x), times(trace, result.v, y))
  claim meets(trace, result.u, x, gcd, y)

  bezout = euclid(trace, x, y)
  k = cofactor(trace, bezout.gcd, gcd)
  (u, v) = (times(trace, k, bezout.u), times(trace, k, bezout.v))
  prove gcd == plus(times(trace, u, x), times(trace, v, y))
  proof divides_with(trace, y, negated(v), minus(times(trace, x, u), gcd))
  Bezout { gcd, u, v }
}

proof fn common_multiple(
  trace: Int,
  x: Number,
  y: Number,
  gcd: Number,
  unshared: Number,
  multiple: Number,
  z: Number,
) {
  require trace == 0 or trace == -1, is_gcd(trace, x, y, gcd), x == times(trace, unshared, gcd)
  require multiple == times(trace, unshared, y)
  claim divides(trace, multiple, z) == (divides(trace, x, z) and divides(trace, y, z))

  if divides(trace, multiple, z) {
    divides_with(trace, y, unshared, multiple)
    divides_in_turn(trace, x, multiple, z)
  } else if gcd != zero() and divides(trace, x, z) and divides(trace, y, z) {
    // x·y divides z·gcd, and canceling the gcd leaves that the multiple divides z.
    bezout = combination(trace, x, y, gcd)
    product_divides_combination(trace, x, y, bezout.u, bezout.v, gcd, z)
    shared_factor_cancels(trace, gcd, multiple, z, times(trace, x, y), times(trace, z, gcd))
  }
}

pub proof fn least_common_multiple(
  trace: Int,
  x: Number,
  y: Number,
  gcd: Number,
  unshared: Number,
  lcm: Number,
) {
  require trace == 0 or trace == -1, is_gcd(trace, x, y, gcd), x == times(trace, unshared, gcd)
  require is_rotation(trace, times(trace, unshared, y), lcm)
  claim every z: Number {
    divides(trace, lcm, z) == (divides(trace, x, z) and divides(trace, y, z))
  } by {
    common_multiple(trace, x, y, gcd, unshared, times(trace, unshared, y), z)
  }

  claim if x == zero() or y == zero() { lcm == zero() } by {
    divides_itself(trace, lcm)
    common_multiple(trace, x, y, gcd, unshared, times(trace, unshared, y), lcm)
    rotation_has_same_multiples(trace, times(trace, unshared, y), lcm, lcm)
  }
}
