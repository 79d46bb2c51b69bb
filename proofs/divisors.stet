// Each step of Euclid's algorithm keeps the common divisors as they were.

part of algebra

// Whether the numbers that divide both x and y are exactly those that divide both u and v.
pub spec fn have_same_divisors(trace: Int, x: Number, y: Number, u: Number, v: Number) -> Bool {
  every d: Number {
    (divides(trace, d, x) and divides(trace, d, y))
      == (divides(trace, d, u) and divides(trace, d, v))
  }
}

spec fn negated(x: Number) -> Number { Number { a: -x.a, b: -x.b } }

pub proof fn divides_with(trace: Int, d: Number, quotient: Number, x: Number) {
  require times(trace, quotient, d) == x
  claim divides(trace, d, x)
}

pub proof fn divides_zero(trace: Int, d: Number) { claim divides(trace, d, zero()) }

proof fn divides_combination(trace: Int, d: Number, k: Number, x: Number, y: Number) {
  require trace == 0 or trace == -1
  claim if divides(trace, d, x) and divides(trace, d, y) {
    divides(trace, d, plus(times(trace, k, x), y))
  }

  prove every p: Number {
    every q: Number {
      if times(trace, p, d) == x and times(trace, q, d) == y {
        divides(trace, d, plus(times(trace, k, x), y))
      }
    }
  } by {
    divides_with(trace, d, plus(times(trace, k, p), q), plus(times(trace, k, x), y))
  }
}

pub proof fn multiples_leave_nothing(
  trace: Int,
  x: Number,
  d: Number,
  quotient: Number,
  remainder: Number,
) {
  require trace == 0 or trace == -1, plus(times(trace, quotient, d), remainder) == x
  require norm(trace, remainder) < norm(trace, d)
  claim divides(trace, d, x) == (remainder == zero())

  if remainder == zero() {
    divides_with(trace, d, quotient, x)
  } else {
    divides_with(trace, d, one(), d)
    divides_combination(trace, d, negated(quotient), d, x)
    prove plus(times(trace, negated(quotient), d), x) == remainder
    prove every k: Number { times(trace, k, d) != remainder } by {
      norms_multiply(trace, k, d)
      only_zero_has_no_size(trace, k)
      only_zero_has_no_size(trace, d)
      if k != zero() { mul_monotonic(1, norm(trace, k), norm(trace, d)) }
    }
  }
}

pub proof fn euclid_step(trace: Int, x: Number, y: Number, quotient: Number, remainder: Number) {
  require trace == 0 or trace == -1, plus(times(trace, quotient, y), remainder) == x
  claim have_same_divisors(trace, x, y, y, remainder)

  prove every d: Number {
    (divides(trace, d, x) and divides(trace, d, y))
      == (divides(trace, d, y) and divides(trace, d, remainder))
  } by {
    divides_combination(trace, d, quotient, y, remainder)
    divides_combination(trace, d, negated(quotient), y, x)
  }
}

proof fn divides_rotation(trace: Int, d: Number, x: Number, y: Number) {
  require trace == 0 or trace == -1, is_rotation(trace, x, y)
  claim if divides(trace, d, x) { divides(trace, d, y) }

  divides_zero(trace, d)
  prove every unit: Number {
    if times(trace, x, unit) == y and divides(trace, d, x) { divides(trace, d, y) }
  } by {
    divides_combination(trace, d, unit, x, zero())
  }
}

pub proof fn euclid_end(trace: Int, x: Number, gcd: Number) {
  require trace == 0 or trace == -1, is_rotation(trace, x, gcd)
  claim have_same_divisors(trace, x, zero(), gcd, gcd) and divides(trace, gcd, gcd)

  divides_with(trace, gcd, one(), gcd)
  rotation_is_symmetric(trace, x, gcd)
  prove every d: Number {
    divides(trace, d, zero()) and divides(trace, d, x) == divides(trace, d, gcd)
  } by {
    divides_rotation(trace, d, x, gcd)
  }
}
