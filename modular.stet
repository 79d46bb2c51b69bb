// Inverses and powers modulo a point.

part of plane

// A point has no inverse if it shares a factor with the modulus. This has their greatest common
// divisor, which isn't 1.
pub data NoInverse { gcd: Point }

pub NoInverse is Shown {
  fn text(self) -> Text {
    "there's no inverse, since {@gcd} divides both the point and the modulus"
  }
}

// Returns the remainder y for which self·y ≡ 1. Modulo a unit, that's zero.
pub fn Point.inverse_mod(self, modulus: Point) -> Point fails DivisionByZero | NoInverse {
  require modulus.lattice == @lattice

  if modulus.is_zero() { fail DivisionByZero {} }

  condition = Condition { coefficient: self, target: @lattice.point(1, 0), modulus }
  inverses = condition.solve() else fail NoInverse { gcd: @gcd(modulus) }

  // The period is only a rotation of the modulus, and in a tie their remainders can differ.
  inverses.solution.reduce(modulus)
}

// Returns the remainder of the point to a power. A negative exponent means that power of the
// inverse, and anything to the power 0 leaves the remainder of 1.
pub fn Point.pow_mod(self, exponent: Int, modulus: Point) -> Point
    fails DivisionByZero | NoInverse {
  require modulus.lattice == @lattice

  @pow_mod_big(Integer.from_int(exponent), modulus)
}

// The same as `pow_mod`, for an exponent of any size.
pub fn Point.pow_mod_big(self, exponent: Integer, modulus: Point) -> Point
    fails DivisionByZero | NoInverse {
  require modulus.lattice == @lattice

  if modulus.is_zero() { fail DivisionByZero {} }

  base = if exponent.negative { @inverse_mod(modulus) } else { @reduce(modulus) }
  base.reduced_power(exponent.magnitude, modulus)
}

// Squares and multiplies as `pow` does, but keeps only the remainder at each step.
fn Point.reduced_power(self, exponent: Nat, modulus: Point) -> Point {
  proved require modulus.lattice == @lattice and modulus.value() != algebra.zero()

  var power = @lattice.point(1, 0).reduce(modulus)
  for bit in reverse 0..exponent.bit_length() {
    power = power.mul(power).reduce(modulus)
    if exponent.has_bit(bit) { power = power.mul(self).reduce(modulus) }
  }

  power
}
