// The mathematics that the package's claims are written in. None of this is compiled.

part proofs/ring
part proofs/rotation
part proofs/division
part proofs/inward
part proofs/divides
part proofs/gcd
part proofs/block
part proofs/primes
part proofs/prime_powers
part proofs/angles
part proofs/congruences
part proofs/conditions
part proofs/modular
part proofs/combinations

import big
import ./integers/theory

// The number a + bw, where w is i on the square lattice and ω on the triangular one. Either way,
// w² = trace·w - 1, and the trace is 0 for i and -1 for ω.
pub spec data Number { a: Int, b: Int }

pub spec fn zero() -> Number { Number { a: 0, b: 0 } }

pub spec fn one() -> Number { Number { a: 1, b: 0 } }

pub spec fn whole(n: Int) -> Number { Number { a: n, b: 0 } }

pub spec fn plus(x: Number, y: Number) -> Number { Number { a: x.a + y.a, b: x.b + y.b } }

pub spec fn minus(x: Number, y: Number) -> Number { Number { a: x.a - y.a, b: x.b - y.b } }

spec fn negated(x: Number) -> Number { Number { a: -x.a, b: -x.b } }

pub spec fn scaled(k: Int, x: Number) -> Number { Number { a: k * x.a, b: k * x.b } }

pub spec fn times(trace: Int, x: Number, y: Number) -> Number {
  Number { a: x.a * y.a - x.b * y.b, b: x.a * y.b + x.b * y.a + trace * x.b * y.b }
}

// The squared distance from the origin.
pub spec fn norm(trace: Int, x: Number) -> Int { x.a * x.a + trace * x.a * x.b + x.b * x.b }

// The cross product, which is positive if the shorter turn from x to y is counterclockwise.
pub spec fn cross(x: Number, y: Number) -> Int { x.a * y.b - x.b * y.a }

// Whether x's angle is less than y's, counting from 0° up to 360°.
pub spec fn has_smaller_angle(x: Number, y: Number) -> Bool {
  opaque

  if is_below_180(x) == is_below_180(y) { cross(x, y) > 0 } else { is_below_180(x) }
}

spec fn is_below_180(x: Number) -> Bool { x.b > 0 or (x.b == 0 and x.a > 0) }

// The mirror image in the real axis.
pub spec fn conjugate(trace: Int, x: Number) -> Number { Number { a: x.a + trace * x.b, b: -x.b } }

// Whether y is x turned about the origin in a way that takes the lattice onto itself. Those turns
// are the multiplications by a lattice point at distance 1.
pub spec fn is_rotation(trace: Int, x: Number, y: Number) -> Bool {
  any unit: Number { norm(trace, unit) == 1 and times(trace, x, unit) == y }
}

// Whether x is zero, or its angle is at least 0° and less than the lattice's smallest turn.
pub spec fn is_standard(trace: Int, x: Number) -> Bool {
  x == zero() or (x.b >= 0 and x.a + trace * x.b > 0)
}

// The number after the lattice's smallest turn, which multiplies it by i or by 1 + ω.
pub spec fn turned(trace: Int, x: Number) -> Number { times(trace, x, Number { a: -trace, b: 1 }) }

pub spec fn unit_count(trace: Int) -> Int {
  if trace == 0 { 4 } else { 6 }
}

pub spec fn turned_by(trace: Int, x: Number, count: Int) -> Number {
  claim if trace == 0 or trace == -1 { norm(trace, result) == norm(trace, x) }

  if count <= 0 { x } else { turned(trace, turned_by(trace, x, count - 1)) }
}

// Whether x / scale is at least as near to `point` as to any of that point's neighbors.
pub spec fn is_nearest(trace: Int, x: Number, scale: Int, point: Number) -> Bool {
  is_in_cell(trace, Number { a: x.a - point.a * scale, b: x.b - point.b * scale }, scale)
}

// Whether x / scale is in the square or the hexagon of points that are nearest to the origin.
spec fn is_in_cell(trace: Int, x: Number, scale: Int) -> Bool {
  -scale <= 2 * x.a + trace * x.b <= scale
    and -scale <= 2 * x.b + trace * x.a <= scale
    and -scale <= x.a + x.b <= scale
}

// The lattice point that's nearest to x / scale. A tie goes to the smaller b, and then the smaller
// a.
pub spec fn rounded(trace: Int, x: Number, scale: Int) -> Number {
  if scale <= 0 { return zero() }

  floor = Number { a: x.a.floor_div(scale), b: x.b.floor_div(scale) }
  plus(floor, nearest_corner(trace, x.a.floor_mod(scale), x.b.floor_mod(scale), scale))
}

// The same for (a, b) / scale, in the cell from (0, 0) to (1, 1). Each comparison is with a line
// that's halfway between two corners.
pub spec fn nearest_corner(trace: Int, a: Int, b: Int, scale: Int) -> Number {
  (along_a, along_b) = (2 * a + trace * b, 2 * b + trace * a)
  if along_a <= scale and along_b <= scale and a + b <= scale { return zero() }
  if along_b <= (1 + trace) * scale and b <= a { return one() }
  if along_a <= (1 + trace) * scale { Number { a: 0, b: 1 } } else { Number { a: 1, b: 1 } }
}

pub spec fn quotient_of(trace: Int, x: Number, divisor: Number) -> Number {
  rounded(trace, times(trace, x, conjugate(trace, divisor)), norm(trace, divisor))
}

pub spec fn remainder_of(trace: Int, x: Number, divisor: Number) -> Number {
  opaque

  minus(x, times(trace, quotient_of(trace, x, divisor), divisor))
}

// Whether the quotient times the divisor is farther from the origin than x.
pub spec fn overshoots(trace: Int, x: Number, divisor: Number, quotient: Number) -> Bool {
  opaque

  norm(trace, times(trace, quotient, divisor)) > norm(trace, x)
}

// The norm of the remainder that a quotient would leave.
pub spec fn left_by(trace: Int, x: Number, divisor: Number, quotient: Number) -> Int {
  opaque

  norm(trace, minus(x, times(trace, quotient, divisor)))
}

// Whether the quotient doesn't overshoot, and leaves a remainder that's smaller than the divisor.
pub spec fn is_inward(trace: Int, x: Number, divisor: Number, quotient: Number) -> Bool {
  not overshoots(trace, x, divisor, quotient)
    and left_by(trace, x, divisor, quotient) < norm(trace, divisor)
}

// Whether x has the smaller b, or the same b and the smaller a.
pub spec fn wins_tie(x: Number, y: Number) -> Bool { x.b < y.b or (x.b == y.b and x.a < y.a) }

// Whether the quotient leaves less than the other one, or as much and wins the tie.
pub spec fn beats(trace: Int, x: Number, divisor: Number, quotient: Number, other: Number) -> Bool {
  (left, other_left) = (left_by(trace, x, divisor, quotient), left_by(trace, x, divisor, other))
  left < other_left or (left == other_left and wins_tie(quotient, other))
}

// Whether the list has every number's remainder, nothing else, and no repeats.
pub spec fn has_each_remainder_once(trace: Int, modulus: Number, listed: [Number]) -> Bool {
  (every x: Number { listed.has(remainder_of(trace, x, modulus)) })
    and (every x in listed { is_remainder(trace, x, modulus) })
    and listed.all_distinct(x => x)
}

// The greatest common divisor of the coordinates.
pub spec fn content(x: Number) -> Int { theory.euclid(x.a.abs(), x.b.abs()).gcd }

// The remainders in the order that they're listed, so that each one's position is its label.
pub spec fn listed_remainders(trace: Int, modulus: Number) -> [Number] {
  if content(modulus) <= 0 { return [] }

  block_remainders(trace, modulus, norm(trace, modulus) / content(modulus), norm(trace, modulus))
}

pub spec fn divides(trace: Int, divisor: Number, x: Number) -> Bool {
  any quotient: Number { times(trace, quotient, divisor) == x }
}

// Whether `gcd` divides both numbers, and everything else that divides both divides it.
pub spec fn is_gcd(trace: Int, x: Number, y: Number, gcd: Number) -> Bool {
  divides(trace, gcd, x) and divides(trace, gcd, y) and every d: Number {
    if divides(trace, d, x) and divides(trace, d, y) { divides(trace, d, gcd) }
  }
}

// Whether x ≡ y, which means that x is y plus a multiple of the modulus.
pub spec fn is_congruent(trace: Int, x: Number, y: Number, modulus: Number) -> Bool {
  divides(trace, modulus, minus(x, y))
}

// Whether x meets the condition a·x ≡ b.
pub spec fn meets(trace: Int, x: Number, a: Number, b: Number, modulus: Number) -> Bool {
  opaque

  is_congruent(trace, times(trace, a, x), b, modulus)
}

// Whether dividing by the modulus can leave x.
pub spec fn is_remainder(trace: Int, x: Number, modulus: Number) -> Bool {
  remainder_of(trace, x, modulus) == x
}

pub spec fn power(trace: Int, x: Number, exponent: Int) -> Number {
  decreases exponent

  if exponent <= 0 { one() } else { times(trace, power(trace, x, exponent - 1), x) }
}

pub spec fn has_inverse(trace: Int, x: Number, modulus: Number) -> Bool {
  any y: Number { meets(trace, y, x, one(), modulus) }
}

// Whether y is the remainder of x to a power, or for a negative exponent, a remainder that undoes
// multiplying by the opposite power.
pub spec fn is_power_mod(trace: Int, y: Number, x: Number, exponent: Int, modulus: Number) -> Bool {
  if exponent >= 0 {
    return y == remainder_of(trace, power(trace, x, exponent), modulus)
  }

  is_remainder(trace, y, modulus) and meets(trace, y, power(trace, x, -exponent), one(), modulus)
}

// Whether x is neither zero nor a unit, and is a product of two numbers only if one is a unit.
pub spec fn is_prime(trace: Int, x: Number) -> Bool {
  opaque

  norm(trace, x) > 1 and every y: Number {
    every z: Number {
      if times(trace, y, z) == x { norm(trace, y) == 1 or norm(trace, z) == 1 }
    }
  }
}

// Whether an ordinary prime is one of those that stay prime on the lattice.
pub spec fn is_inert(trace: Int, prime: Int) -> Bool {
  if trace == 0 { prime != 2 and prime % 4 != 1 } else { prime != 3 and prime % 6 != 1 }
}

// Whether x and y have the norm n, and are mirror images up to a rotation.
pub spec fn is_split(trace: Int, n: Int, x: Number, y: Number) -> Bool {
  norm(trace, x) == n and norm(trace, y) == n and is_rotation(trace, conjugate(trace, x), y)
}
