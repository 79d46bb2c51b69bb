// The extended form of Euclid's algorithm, for ordinary whole numbers.

import big { Integer }

// The greatest common divisor of a and b, which equals u·a + v·b.
pub data Bezout { gcd: Integer, u: Integer, v: Integer }

pub fn bezout(a: Integer, b: Integer) -> Bezout {
  zero = Integer.from_int(0)
  var x = Bezout { gcd: a.abs(), u: Integer.from_int(a.sign()), v: zero }
  var y = Bezout { gcd: b.abs(), u: zero, v: Integer.from_int(b.sign()) }
  while x.gcd.div_rem_floor(y.gcd) is some(division) {
    next = Bezout {
      gcd: division.remainder,
      u: x.u.sub(division.quotient.mul(y.u)),
      v: x.v.sub(division.quotient.mul(y.v)),
    }

    x = replace(edit y, next)
  }

  x
}
