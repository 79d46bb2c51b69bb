// Divisibility, and greatest common divisors.

part of plane

// Whether `other` is a multiple of this point. Zero divides only zero.
pub fn Point.divides(self, other: Point) -> Bool {
  require other.lattice == @lattice
  claim never panics except ["deep recursion"]
  claim result == algebra.divides(@lattice.trace, @value(), other.value())

  division = other.div_rem(self) catch DivisionByZero(_) { return other.is_zero() }

  proof algebra.multiples_leave_nothing(
    @lattice.trace,
    other.value(),
    @value(),
    division.quotient.value(),
    division.remainder.value(),
  )
  division.remainder.is_zero()
}

// Returns the greatest common divisor, as a standard representative. It's zero only if both points
// are.
pub fn Point.gcd(self, other: Point) -> Point {
  require other.lattice == @lattice
  spec trace = @lattice.trace

  claim never panics except ["deep recursion"]
  claim result.lattice == @lattice and algebra.is_standard(trace, result.value())
  claim algebra.divides(trace, result.value(), @value())
  claim algebra.divides(trace, result.value(), other.value())
  claim every d: Number {
    if algebra.divides(trace, d, @value()) and algebra.divides(trace, d, other.value()) {
      algebra.divides(trace, d, result.value())
    }
  }

  claim terminates

  var x = self, y = other
  while not y.is_zero() {
    invariant x.lattice == @lattice and y.lattice == @lattice
    invariant algebra.have_same_divisors(trace, @value(), other.value(), x.value(), y.value())
    decreases algebra.norm(trace, y.value())

    division = x.div_rem(y) catch DivisionByZero(_) { panic("the loop has ruled out zero") }
    proof algebra.euclid_step(
      trace,
      x.value(),
      y.value(),
      division.quotient.value(),
      division.remainder.value(),
    )
    x = replace(edit y, division.remainder)
  }

  gcd = x.standard()
  proof algebra.euclid_end(trace, x.value(), gcd.value())
  gcd
}
