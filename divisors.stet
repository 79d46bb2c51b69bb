// Divisibility, and greatest common divisors.

part of plane

// Whether `other` is a multiple of this point. Zero divides only zero.
pub fn Point.divides(self, other: Point) -> Bool {
  require other.lattice == @lattice
  claim never panics except ["deep recursion"]
  claim result == algebra.divides(@lattice.trace, @value(), other.value())

  other.div_exact(self) is not none
}

// Returns the greatest common divisor, as a standard representative. It's zero only if both points
// are.
pub fn Point.gcd(self, other: Point) -> Point {
  require other.lattice == @lattice
  spec trace = @lattice.trace

  claim never panics except ["deep recursion"]
  claim result.is_standard_on(@lattice)
  claim algebra.is_gcd(trace, @value(), other.value(), result.value())
  claim terminates

  var x = self, y = other
  while not y.is_zero() {
    invariant x.lattice == @lattice and y.lattice == @lattice
    invariant algebra.have_same_divisors(trace, @value(), other.value(), x.value(), y.value())
    decreases algebra.norm(trace, y.value())

    division = x.div_rem_nonzero(y)
    proof algebra.euclid_step(
      trace,
      x.value(),
      y.value(),
      division.quotient.value(),
      division.remainder.value(),
    )
    x = replace(edit y, division.remainder)
  }

  gcd = x.standard()
  proof algebra.euclid_end(trace, x.value(), gcd.value())
  gcd
}

// Returns a rotation of the gcd, and a multiplier s for which s·self ≡ that rotation, modulo the
// modulus. This is the extended form of `gcd`'s loop, which would be slower if it kept track of s.
fn Point.gcd_as_multiple(self, modulus: Point) -> (Point, Point) {
  proved require modulus.lattice == @lattice
  spec trace = @lattice.trace

  claim result.0.lattice == @lattice and result.1.lattice == @lattice
  claim algebra.divides(trace, result.0.value(), @value())
  claim algebra.divides(trace, result.0.value(), modulus.value())
  claim algebra.meets(trace, result.1.value(), @value(), result.0.value(), modulus.value())

  var x = self, y = modulus
  var for_x = @lattice.point(1, 0), for_y = @lattice.point(0, 0)
  proof algebra.extended_euclid_start(trace, @value(), modulus.value())
  while not y.is_zero() {
    invariant x.lattice == @lattice and y.lattice == @lattice
    invariant for_x.lattice == @lattice and for_y.lattice == @lattice
    invariant algebra.have_same_divisors(trace, @value(), modulus.value(), x.value(), y.value())

    // Modulo the modulus, x is for_x·self and y is for_y·self.
    invariant algebra.meets(trace, for_x.value(), @value(), x.value(), modulus.value())
      and algebra.meets(trace, for_y.value(), @value(), y.value(), modulus.value())
    decreases algebra.norm(trace, y.value())

    division = x.div_rem_nonzero(y)
    for_remainder = for_x.sub(division.quotient.mul(for_y))
    proof {
      (quotient, remainder) = (division.quotient.value(), division.remainder.value())
      algebra.euclid_step(trace, x.value(), y.value(), quotient, remainder)
      algebra.conditions_subtract(
        trace,
        @value(),
        modulus.value(),
        for_x.value(),
        x.value(),
        for_y.value(),
        y.value(),
        quotient,
        for_remainder.value(),
        remainder,
      )
    }

    x = replace(edit y, division.remainder)
    for_x = replace(edit for_y, for_remainder)
  }

  proof algebra.divides_itself(trace, x.value())
  proof algebra.divides_zero(trace, x.value())
  (x, for_x)
}
