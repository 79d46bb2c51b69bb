// The extended form of Euclid's algorithm, for ordinary whole numbers.

import big { Integer }
import ./theory

// The greatest common divisor of a and b, which equals u·a + v·b.
pub data Bezout { gcd: Integer, u: Integer, v: Integer }

spec fn Bezout.combines(self, a: Integer, b: Integer) -> Bool {
  @gcd.value() >= 0 and @gcd.value() == @u.value() * a.value() + @v.value() * b.value()
}

pub fn bezout(a: Integer, b: Integer) -> Bezout {
  spec gcd = theory.euclid(a.value().abs(), b.value().abs()).gcd

  claim result.gcd.value() == gcd
  claim result.u.value() * a.value() + result.v.value() * b.value() == gcd

  zero = Integer.from_int(0)
  var x = Bezout { gcd: a.abs(), u: Integer.from_int(a.sign()), v: zero }
  var y = Bezout { gcd: b.abs(), u: zero, v: Integer.from_int(b.sign()) }
  while x.gcd.div_rem_floor(y.gcd) is some(division) {
    invariant x.combines(a, b) and y.combines(a, b)
    invariant theory.euclid(x.gcd.value(), y.gcd.value()).gcd == gcd
    decreases y.gcd.value()

    next = Bezout {
      gcd: division.remainder,
      u: x.u.sub(division.quotient.mul(y.u)),
      v: x.v.sub(division.quotient.mul(y.v)),
    }

    x = replace(edit y, next)
  }

  x
}
