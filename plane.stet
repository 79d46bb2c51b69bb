// Whole numbers in the plane: the Gaussian integers, which form a square lattice, and the
// Eisenstein integers, which form a triangular one. Coordinates can be of any size, so nothing
// overflows.

pub module

part rotation
part division
part inward
part divisors
part block
part remainders
part conditions
part modular
part combinations
part labels
part primes
part factoring
part circles
part proofs/factoring
part proofs/circles

import big { Integer, Nat }
import ./algebra
import ./integers/euclid
import ./integers/factors as whole_factors { PrimePower, prime_powers }
import ./integers/naturals { exact_quotient, modulo, nat, small_modulo }
import ./integers/primality
import ./integers/theory
import ./integers/unity

// A point as claims see it, with exact coordinates. Code never holds one.
pub type Number = algebra.Number

// Each lattice is made of the points a + bw for whole a and b. On the square lattice w is i, at
// 90°, and on the triangular one it's ω, at 120°. The trace is w plus its mirror image.
pub table Lattice | symbol: Str | trace: Int {
  square          | "i"         | 0
  triangular      | "ω"         | -1
}

// The point a + bi, or a + bω. Combining points of different lattices is a mistake, and panics.
pub data Point { lattice: Lattice, a: Integer, b: Integer }

pub spec fn Point.value(self) -> Number { Number { a: @a.value(), b: @b.value() } }

pub spec fn Point.norm_value(self) -> Int { algebra.norm(@lattice.trace, @value()) }

pub proof fn Point.equals_by_value(self, other: Point) {
  claim (self == other) == (@lattice == other.lattice and @value() == other.value())

  @a.equals_by_value(other.a)
  @b.equals_by_value(other.b)
}

// Returns a + bi.
pub fn gaussian(a: Int, b: Int) -> Point { Lattice.square.point(a, b) }

// Returns a + bω.
pub fn eisenstein(a: Int, b: Int) -> Point { Lattice.triangular.point(a, b) }

// Returns this lattice's point (a, b). For coordinates beyond an Int, build a Point from its
// fields.
pub fn Lattice.point(self, a: Int, b: Int) -> Point {
  claim result.lattice == self and result.value() == Number { a, b }

  Point { lattice: self, a: Integer.from_int(a), b: Integer.from_int(b) }
}

// Returns the coordinates (a, b), or none if either doesn't fit in an Int.
pub fn Point.to_ints(self) -> (Int, Int)? { (try @a.to_int(), try @b.to_int()) }

pub fn Point.is_zero(self) -> Bool {
  claim result == (@value() == algebra.zero())

  @a.is_zero() and @b.is_zero()
}

pub fn Point.add(self, other: Point) -> Point {
  require other.lattice == @lattice
  claim never panics
  claim result.lattice == @lattice and result.value() == algebra.plus(@value(), other.value())

  Point { lattice: @lattice, a: @a.add(other.a), b: @b.add(other.b) }
}

pub fn Point.sub(self, other: Point) -> Point {
  require other.lattice == @lattice
  claim never panics
  claim result.lattice == @lattice and algebra.plus(result.value(), other.value()) == @value()

  Point { lattice: @lattice, a: @a.sub(other.a), b: @b.sub(other.b) }
}

pub fn Point.neg(self) -> Point {
  claim never panics
  claim result.lattice == @lattice and algebra.plus(result.value(), @value()) == algebra.zero()

  Point { lattice: @lattice, a: @a.neg(), b: @b.neg() }
}

// Multiplies as complex numbers do: the distances from the origin multiply, and the angles add.
pub fn Point.mul(self, other: Point) -> Point {
  require other.lattice == @lattice
  claim never panics except ["deep recursion"]
  claim result.lattice == @lattice
  claim result.value() == algebra.times(@lattice.trace, @value(), other.value())
  claim result.norm_value() == @norm_value() * other.norm_value()

  proof algebra.norms_multiply(@lattice.trace, @value(), other.value())
  w_squared_count = @b.mul(other.b)
  Point {
    lattice: @lattice,
    a: @a.mul(other.a).sub(w_squared_count),
    b: @a.mul(other.b).add(@b.mul(other.a)).add(w_squared_count.mul_int(@lattice.trace)),
  }
}

// Returns the point to a power. Anything to the power 0 is 1.
pub fn Point.pow(self, exponent: Size) -> Point {
  spec trace = @lattice.trace

  claim never panics except ["deep recursion"]
  claim result.lattice == @lattice and result.value() == algebra.power(trace, @value(), exponent)
  claim result.norm_value() == big.power(@norm_value(), exponent)
  claim terminates

  proof algebra.norm_of_power(trace, @value(), exponent)
  var power = @lattice.point(1, 0)
  for bit in reverse 0..exponent.bit_width() {
    invariant power.lattice == @lattice
    invariant power.value() == algebra.power(trace, @value(), exponent >> bit)

    proof algebra.exponents_add(trace, @value(), exponent >> (bit + 1), exponent >> (bit + 1))
    prove exponent >> bit == 2 * (exponent >> (bit + 1)) + (exponent >> bit) % 2
    power = power.mul(power)
    if (exponent >> bit) % 2 == 1 { power = power.mul(self) }
  }

  power
}

// Returns the mirror image in the real axis.
pub fn Point.conjugate(self) -> Point {
  claim never panics
  claim result.lattice == @lattice
  claim result.value() == algebra.conjugate(@lattice.trace, @value())

  Point { lattice: @lattice, a: @a.add(@b.mul_int(@lattice.trace)), b: @b.neg() }
}

// Returns the squared distance from the origin, which is the measure of a point's size.
pub fn Point.norm(self) -> Integer {
  claim never panics except ["deep recursion"]
  claim result.value() == algebra.norm(@lattice.trace, @value())

  @a.mul(@a.add(@b.mul_int(@lattice.trace))).add(@b.mul(@b))
}

// A point prints as it would be written by hand, as in "3 - 2i", "-ω" or "7".
pub Point is Shown {
  fn text(self) -> Text {
    if @b.is_zero() { return "{@a}" }

    count = if @b.magnitude.to_u64() == 1 { "" } else { @b.magnitude.decimal() }
    term = "{count}{@lattice.symbol}"
    match (@a.is_zero(), @b.negative) {
      (true, false) => term
      (true, true) => "-{term}"
      (false, false) => "{@a} + {term}"
      (false, true) => "{@a} - {term}"
    }
  }
}
