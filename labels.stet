// Converts between a remainder and its position in `remainders`, without making that list.

part of plane

// The block of points that `Remainders` steps through, row by row. The modulus has the multiples
// (width, 0) and (slant, height), and those two move any point into the block.
data Block { width: Integer, height: Integer, slant: Integer }

// Returns the position of the point's remainder in `modulus.remainders()`, counting from zero.
pub fn Point.label(self, modulus: Point) -> Integer fails DivisionByZero {
  require modulus.lattice == @lattice

  if modulus.is_zero() { fail DivisionByZero {} }

  Block { width, height, slant } = modulus.block()
  rows = @b.div_rem_floor(height) else panic("the height is positive")
  columns =
    @a.sub(rows.quotient.mul(slant)).div_rem_floor(width) else panic("the width is positive")
  rows.remainder.mul(width).add(columns.remainder)
}

// Returns the remainder modulo this point that has the label, or none if the label is negative or
// isn't below the norm.
pub fn Point.remainder_at(self, label: Int) -> Point? fails DivisionByZero {
  @remainder_at_big(Integer.from_int(label))
}

// The same as `remainder_at`, for a label of any size.
pub fn Point.remainder_at_big(self, label: Integer) -> Point? fails DivisionByZero {
  if @is_zero() { fail DivisionByZero {} }
  if label.negative or label.compare(@norm()) >= 0 { return none }

  place = label.div_rem_floor(@block().width) else panic("the width is positive")
  Point { lattice: @lattice, a: place.remainder, b: place.quotient }.reduce(self)
}

// Returns the block of a modulus that isn't zero.
fn Point.block(self) -> Block {
  euclid.Bezout { gcd: height, u, v } = euclid.bezout(@a, @b)
  division = @norm().div_rem_floor(height) else panic("the height is positive")

  // This multiple's second coordinate is u·a + v·b, which is the height.
  multiple = Point { lattice: @lattice, a: v.sub(u.mul_int(@lattice.trace)), b: u }.mul(self)
  Block { width: division.quotient, height, slant: multiple.a }
}
