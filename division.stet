// Division with the smallest possible remainder.

part of plane

pub data Division { quotient: Point, remainder: Point }

// Whether the quotient times the divisor, plus the remainder, is x, and both are on its lattice.
pub spec fn Division.adds_up_to(self, x: Point, divisor: Point) -> Bool {
  multiple = algebra.times(x.lattice.trace, @quotient.value(), divisor.value())
  @quotient.lattice == x.lattice
    and @remainder.lattice == x.lattice
    and algebra.plus(multiple, @remainder.value()) == x.value()
}

pub data DivisionByZero {}

pub DivisionByZero is Shown {
  fn text(self) -> Text { "can't divide by zero" }
}

// Divides, and rounds the quotient to the nearest lattice point. The remainder's norm is at most a
// half (square) or a third (triangular) of the divisor's. Points that differ by a multiple of the
// divisor get the same remainder.
pub fn Point.div_rem(self, divisor: Point) -> Division fails DivisionByZero {
  require divisor.lattice == @lattice
  spec trace = @lattice.trace

  claim never panics except ["deep recursion"]
  claim fails == (divisor.value() == algebra.zero())
  claim if succeeds { result.adds_up_to(self, divisor) }
  claim if succeeds {
    spec left = algebra.norm(trace, result.remainder.value())
    spec whole = algebra.norm(trace, divisor.value())
    0 <= left < whole and (if @lattice == :square { 2 } else { 3 }) * left <= whole
  }

  claim if succeeds {
    result.remainder.value() == algebra.remainder_of(trace, @value(), divisor.value())
  }

  claim if succeeds {
    result.quotient.value() == algebra.quotient_of(trace, @value(), divisor.value())
  }

  // No other quotient would leave less.
  claim if succeeds {
    every other: Number {
      algebra.norm(trace, result.remainder.value()) <= algebra.norm(
        trace,
        algebra.minus(@value(), algebra.times(trace, other, divisor.value())),
      )
    }
  } by {
    algebra.remainder_is_least(trace, @value(), divisor.value())
  }

  if divisor.is_zero() { fail DivisionByZero {} }

  @div_rem_nonzero(divisor)
}

// The same as `div_rem`, where the divisor is known not to be zero.
fn Point.div_rem_nonzero(self, divisor: Point) -> Division {
  proved require divisor.lattice == @lattice
  require not divisor.is_zero()
  spec trace = @lattice.trace

  claim result.adds_up_to(self, divisor)
  claim result.quotient.value() == algebra.quotient_of(trace, @value(), divisor.value())
  claim result.remainder.value() == algebra.remainder_of(trace, @value(), divisor.value())
  claim 0 <= result.remainder.norm_value() < divisor.norm_value()

  // Multiplying both sides by the divisor's conjugate leaves a whole number to divide by.
  quotient = @mul(divisor.conjugate()).div_nearest(divisor.norm())
  remainder = @sub(quotient.mul(divisor))
  proof algebra.nearest_leaves_little(
    trace,
    @value(),
    divisor.value(),
    quotient.value(),
    remainder.value(),
  )
  Division { quotient, remainder }
}

// Two points leave the same remainder exactly when they differ by a multiple of the divisor.
pub proof fn congruent_points_share_a_remainder(x: Point, y: Point, divisor: Point) {
  require x.lattice == divisor.lattice, y.lattice == divisor.lattice

  spec trace = divisor.lattice.trace

  claim if x.div_rem(divisor) returns for_x and y.div_rem(divisor) returns for_y {
    (for_x.remainder == for_y.remainder)
      == algebra.is_congruent(trace, x.value(), y.value(), divisor.value())
  }

  if x.div_rem(divisor) returns for_x and y.div_rem(divisor) returns for_y {
    algebra.same_remainder(trace, x.value(), y.value(), divisor.value())
    for_x.remainder.equals_by_value(for_y.remainder)
  }
}

// Returns the remainder, where the modulus is known not to be zero.
fn Point.reduce(self, modulus: Point) -> Point {
  proved require modulus.lattice == @lattice and modulus.value() != algebra.zero()
  spec trace = @lattice.trace

  claim result.lattice == @lattice
  claim result.value() == algebra.remainder_of(trace, @value(), modulus.value())
  claim algebra.is_congruent(trace, result.value(), @value(), modulus.value())
  claim algebra.is_remainder(trace, result.value(), modulus.value())

  proof algebra.remainder_is_congruent(trace, @value(), modulus.value())
  @div_rem_nonzero(modulus).remainder
}

// Returns the quotient, or none if this point isn't a multiple of the divisor. Zero over zero is
// zero.
fn Point.div_exact(self, divisor: Point) -> Point? {
  proved require divisor.lattice == @lattice
  spec trace = @lattice.trace

  claim (result is not none) == algebra.divides(trace, divisor.value(), @value())
  claim if result is some(quotient) {
    quotient.lattice == @lattice
      and algebra.times(trace, quotient.value(), divisor.value()) == @value()
      and (divisor.value() != algebra.zero() or quotient.value() == algebra.zero())
  }

  if divisor.is_zero() {
    return if @is_zero() { self } else { none }
  }

  division = @div_rem_nonzero(divisor)
  proof algebra.multiples_leave_nothing(
    trace,
    @value(),
    divisor.value(),
    division.quotient.value(),
    division.remainder.value(),
  )
  if division.remainder.is_zero() { division.quotient } else { none }
}

// Returns the lattice point that's nearest to self / scale.
fn Point.div_nearest(self, scale: Integer) -> Point {
  proved require scale.value() > 0
  claim result.lattice == @lattice
  claim algebra.is_nearest(@lattice.trace, @value(), scale.value(), result.value())
  claim result.value() == algebra.rounded(@lattice.trace, @value(), scale.value())

  a = @a.div_rem_floor(scale) else panic("the scale is positive")
  b = @b.div_rem_floor(scale) else panic("the scale is positive")
  proof algebra.floor_is_unique(@a.value(), scale.value(), a.quotient.value(), a.remainder.value())
  proof algebra.floor_is_unique(@b.value(), scale.value(), b.quotient.value(), b.remainder.value())
  (step_a, step_b) = @lattice.nearest_corner(a.remainder, b.remainder, scale)
  Point { lattice: @lattice, a: a.quotient.add_int(step_a), b: b.quotient.add_int(step_b) }
}

// Returns the corner of the cell from (0, 0) to (1, 1) that's nearest to (x, y) / scale. Rounding
// each coordinate by itself would sometimes miss it on the triangular lattice.
fn Lattice.nearest_corner(self, x: Integer, y: Integer, scale: Integer) -> (Int, Int) {
  proved require 0 <= x.value() < scale.value() and 0 <= y.value() < scale.value()
  claim algebra.is_nearest(@trace, Number { a: x.value(), b: y.value() }, scale.value(), Number {
    a: result.0,
    b: result.1,
  })

  claim Number { a: result.0, b: result.1 }
    == algebra.nearest_corner(@trace, x.value(), y.value(), scale.value())

  // Each gain is in proportion to how much less the squared distance is than from (0, 0).
  gain_a = x.mul_int(2).add(y.mul_int(@trace)).sub(scale)
  gain_b = y.mul_int(2).add(x.mul_int(@trace)).sub(scale)
  gain_both = gain_a.add(gain_b).sub(scale.mul_int(@trace))

  // A tie goes to the corner that comes first here.
  var corner = (0, 0), best = Integer.from_int(0)
  if gain_a.compare(best) > 0 {
    corner = (1, 0)
    best = gain_a
  }

  if gain_b.compare(best) > 0 {
    corner = (0, 1)
    best = gain_b
  }

  if gain_both.compare(best) > 0 { corner = (1, 1) }
  corner
}
