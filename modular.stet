// Inverses modulo a point.

part of plane

// A point has no inverse if it shares a factor with the modulus. This has their greatest common
// divisor, which isn't 1.
pub data NoInverse { gcd: Point }

pub NoInverse is Shown {
  fn text(self) -> Text {
    "there's no inverse, since {@gcd} divides both the point and the modulus"
  }
}

// Returns the remainder y for which self·y ≡ 1. Modulo a unit, that's zero.
pub fn Point.inverse_mod(self, modulus: Point) -> Point fails DivisionByZero | NoInverse {
  require modulus.lattice == @lattice

  if modulus.is_zero() { fail DivisionByZero {} }

  condition = Condition { coefficient: self, target: @lattice.point(1, 0), modulus }
  inverses = condition.solve() else fail NoInverse { gcd: @gcd(modulus) }

  // The period is only a rotation of the modulus, and in a tie their remainders can differ.
  inverses.solution.reduce(modulus)
}
