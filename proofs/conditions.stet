// The laws of a condition a·x ≡ b (mod m). They show that the numbers that meet it are one of them
// plus the multiples of a period.

part of algebra

pub proof fn extended_euclid_start(trace: Int, a: Number, m: Number) {
  claim meets(trace, one(), a, a, m) and meets(trace, zero(), a, m, m)

  divides_with(trace, m, whole(-1), minus(times(trace, a, zero()), m))
}

// If a·x ≡ b and a·y ≡ c, then a·(x - k·y) ≡ b - k·c.
pub proof fn conditions_subtract(
  trace: Int,
  a: Number,
  m: Number,
  x: Number,
  b: Number,
  y: Number,
  c: Number,
  k: Number,
  z: Number,
  d: Number,
) {
  require trace == 0 or trace == -1, meets(trace, x, a, b, m), meets(trace, y, a, c, m)
  require z == minus(x, times(trace, k, y)), d == minus(b, times(trace, k, c))
  claim meets(trace, z, a, d, m)

  divides_sum(
    trace,
    m,
    one(),
    minus(times(trace, a, x), b),
    negated(k),
    minus(times(trace, a, y), c),
    minus(times(trace, a, z), d),
  )
}

pub proof fn congruent_number_meets(
  trace: Int,
  a: Number,
  b: Number,
  m: Number,
  x: Number,
  y: Number,
) {
  require trace == 0 or trace == -1, meets(trace, x, a, b, m), is_congruent(trace, y, x, m)
  claim meets(trace, y, a, b, m)

  divides_sum(
    trace,
    m,
    one(),
    minus(times(trace, a, x), b),
    a,
    minus(y, x),
    minus(times(trace, a, y), b),
  )
}

pub proof fn shortfall_is_a_multiple(trace: Int, a: Number, b: Number, m: Number, x: Number) {
  require trace == 0 or trace == -1, meets(trace, x, a, b, m)
  claim divides(trace, m, minus(b, times(trace, a, x)))

  divides_product(trace, m, whole(-1), minus(times(trace, a, x), b), minus(b, times(trace, a, x)))
}

pub proof fn common_divisor_divides_target(trace: Int, a: Number, b: Number, m: Number, d: Number) {
  require trace == 0 or trace == -1, divides(trace, d, a), divides(trace, d, m)
  claim every x: Number {
    if meets(trace, x, a, b, m) { divides(trace, d, b) }
  } by {
    divides_in_turn(trace, d, m, minus(times(trace, a, x), b))
    divides_sum(trace, d, x, a, whole(-1), minus(times(trace, a, x), b), b)
  }
}

// If s is a's inverse, then a·x ≡ b just when x ≡ s·b.
proof fn inverse_solves(trace: Int, a: Number, b: Number, m: Number, s: Number, x: Number) {
  require trace == 0 or trace == -1, meets(trace, s, a, one(), m)
  claim meets(trace, x, a, b, m) == is_congruent(trace, x, times(trace, s, b), m)

  excess = minus(times(trace, a, s), one())
  (error, gap) = (minus(times(trace, a, x), b), minus(x, times(trace, s, b)))
  if divides(trace, m, error) { divides_sum(trace, m, s, error, negated(x), excess, gap) }
  if divides(trace, m, gap) { divides_sum(trace, m, a, gap, b, excess, error) }
}

// A factor of all three of a condition's numbers makes no difference.
proof fn condition_cancels(
  trace: Int,
  factor: Number,
  a: Number,
  b: Number,
  m: Number,
  big_a: Number,
  big_b: Number,
  big_m: Number,
  x: Number,
) {
  require trace == 0 or trace == -1, factor != zero(), big_a == times(trace, a, factor)
  require big_b == times(trace, b, factor), big_m == times(trace, m, factor)
  claim meets(trace, x, big_a, big_b, big_m) == meets(trace, x, a, b, m)

  shared_factor_cancels(
    trace,
    factor,
    m,
    minus(times(trace, a, x), b),
    big_m,
    minus(times(trace, big_a, x), big_b),
  )
}

// Dividing a condition by its gcd leaves one whose coefficient has the inverse s.
pub proof fn one_condition(
  trace: Int,
  a: Number,
  b: Number,
  m: Number,
  gcd: Number,
  s: Number,
  count: Number,
  solution: Number,
  period: Number,
) {
  require trace == 0 or trace == -1, m != zero(), divides(trace, gcd, a), meets(trace, s, a, gcd, m)
  require b == times(trace, count, gcd), m == times(trace, period, gcd)
  require is_congruent(trace, solution, times(trace, s, count), period)
  claim every x: Number {
    meets(trace, x, a, b, m) == is_congruent(trace, x, solution, period)
  } by {
    rest = cofactor(trace, gcd, a)
    condition_cancels(trace, gcd, rest, one(), period, a, gcd, m, s)
    condition_cancels(trace, gcd, rest, count, period, a, b, m, x)
    inverse_solves(trace, rest, count, period, s, x)
    congruence_carries_over(trace, x, solution, times(trace, s, count), period)
  }
}

// The k for which x is start + k·period, if there is one.
pub spec fn steps_to(trace: Int, x: Number, start: Number, period: Number) -> Number {
  opaque

  require trace == 0 or trace == -1
  claim if is_congruent(trace, x, start, period) { x == plus(start, times(trace, result, period)) }

  if is_congruent(trace, x, start, period) {
    cofactor(trace, period, minus(x, start))
  } else {
    zero()
  }
}

// With start + k·period in place of x, a·x ≡ b becomes c·k ≡ d.
pub proof fn substitution(
  trace: Int,
  a: Number,
  b: Number,
  m: Number,
  start: Number,
  period: Number,
  c: Number,
  d: Number,
) {
  require trace == 0 or trace == -1
  require c == times(trace, a, period), d == minus(b, times(trace, a, start))
  claim every x: Number {
    if is_congruent(trace, x, start, period) {
      meets(trace, x, a, b, m) == meets(trace, steps_to(trace, x, start, period), c, d, m)
    }
  } by {
    k = steps_to(trace, x, start, period)
    prove minus(times(trace, a, x), b) == minus(times(trace, c, k), d)
  }
}

// The numbers start + k·period, for k ≡ first (mod stride), have a start and a period of their own.
pub proof fn steps_give_points(
  trace: Int,
  start: Number,
  period: Number,
  first: Number,
  stride: Number,
  new_start: Number,
  new_period: Number,
) {
  require trace == 0 or trace == -1, period != zero(), stride != zero()
  require new_start == plus(start, times(trace, first, period)),
    new_period == times(trace, stride, period)
  claim new_period != zero()
  claim every x: Number {
    is_congruent(trace, x, new_start, new_period)
      == (is_congruent(trace, x, start, period)
        and is_congruent(trace, steps_to(trace, x, start, period), first, stride))
  } by {
    if is_congruent(trace, x, start, period) {
      k = steps_to(trace, x, start, period)
      shared_factor_cancels(trace, period, stride, minus(k, first), new_period, minus(x, new_start))
    } else if is_congruent(trace, x, new_start, new_period) {
      divides_in_turn(trace, period, new_period, minus(x, new_start))
      congruence_carries_over(trace, x, new_start, start, period)
    }
  }
}

// Rotating the period, and moving the start by a multiple of it, leaves the same numbers.
pub proof fn same_points(
  trace: Int,
  start: Number,
  period: Number,
  new_start: Number,
  new_period: Number,
) {
  require trace == 0 or trace == -1, is_rotation(trace, period, new_period), new_period != zero()
  require is_congruent(trace, new_start, start, new_period)
  claim every x: Number {
    is_congruent(trace, x, start, period) == is_congruent(trace, x, new_start, new_period)
  } by {
    congruence_carries_over(trace, x, new_start, start, new_period)
    rotation_has_same_multiples(trace, period, new_period, minus(x, start))
  }
}
