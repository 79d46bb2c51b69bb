// The greatest common divisor as a combination of its points, and least common multiples.

part of plane

// The greatest common divisor of x and y, which equals s·x + t·y.
pub data Combination { gcd: Point, s: Point, t: Point }

// Returns the gcd, with s and t for which s·self + t·other equals it. Of the many choices for s,
// this is the solution that `solve` gives for self·s ≡ gcd (mod other). If `other` is zero then t
// is zero, and if both points are then s is too.
pub fn Point.extended_gcd(self, other: Point) -> Combination {
  require other.lattice == @lattice

  gcd = @gcd(other)
  s = if other.is_zero() {
    gcd.div_exact(self) else panic("the gcd is a rotation of the point")
  } else {
    condition = Condition { coefficient: self, target: gcd, modulus: other }
    found = @lattice.solve([condition]) catch DivisionByZero(_) { panic("the modulus isn't zero") }
    (found else panic("a gcd is a combination of its points")).solution
  }

  t = gcd.sub(@mul(s)).div_exact(other) else panic("s leaves a multiple of the other point")
  Combination { gcd, s, t }
}

// Returns the least common multiple, as a standard representative. It's zero if either point is.
pub fn Point.lcm(self, other: Point) -> Point {
  require other.lattice == @lattice

  unshared = @div_exact(@gcd(other)) else panic("a gcd divides its points")
  unshared.mul(other).standard()
}
