// Converts between a remainder and its position in `remainders`, without making that list.

part of plane

// Returns the position of the point's remainder in `modulus.remainders()`, counting from zero.
pub fn Point.label(self, modulus: Point) -> Integer fails DivisionByZero {
  require modulus.lattice == @lattice
  spec trace = @lattice.trace
  spec listed = algebra.listed_remainders(trace, modulus.value())

  claim never panics except ["deep recursion"]
  claim terminates
  claim fails == (modulus.value() == algebra.zero())
  claim if succeeds {
    0 <= result.value() < modulus.norm_value()
      and listed.get(result.value()) == algebra.remainder_of(trace, @value(), modulus.value())
  }

  if modulus.is_zero() { fail DivisionByZero {} }

  // The modulus has the multiples (slant, height) and (width, 0), which move any point into its
  // block.
  (Block { width, height }, slant) = modulus.block_and_slant()
  rows = @b.div_rem_floor(height) else panic("the height is positive")
  columns =
    @a.sub(rows.quotient.mul(slant)).div_rem_floor(width) else panic("the width is positive")
  proof {
    point = Number { a: columns.remainder.value(), b: rows.remainder.value() }
    algebra.moves_keep_the_remainder(
      trace,
      modulus.value(),
      width.value(),
      height.value(),
      slant.value(),
      rows.quotient.value(),
      columns.quotient.value(),
      point,
      @value(),
    )
    algebra.point_is_listed(trace, modulus.value(), width.value(), height.value(), point)
  }

  rows.remainder.mul(width).add(columns.remainder)
}

// Two points share a label exactly when they differ by a multiple of the modulus.
pub proof fn congruent_points_share_a_label(x: Point, y: Point, modulus: Point) {
  require x.lattice == modulus.lattice, y.lattice == modulus.lattice

  spec trace = modulus.lattice.trace

  claim if x.label(modulus) returns for_x and y.label(modulus) returns for_y {
    (for_x == for_y) == algebra.is_congruent(trace, x.value(), y.value(), modulus.value())
  }

  if x.label(modulus) returns for_x and y.label(modulus) returns for_y {
    algebra.each_remainder_is_listed_once(trace, modulus.value())
    algebra.same_remainder(trace, x.value(), y.value(), modulus.value())
    for_x.equals_by_value(for_y)
  }
}

// Returns the remainder modulo this point that has the label, or none if the label is negative or
// isn't below the norm.
pub fn Point.remainder_at(self, label: Int) -> Point? fails DivisionByZero {
  spec listed = algebra.listed_remainders(@lattice.trace, @value())

  claim never panics except ["deep recursion"]
  claim terminates
  claim fails == (@value() == algebra.zero())
  claim if succeeds { (result is not none) == (0 <= label < @norm_value()) }
  claim if succeeds and result is some(point) {
    point.lattice == @lattice and listed.get(label) == point.value()
  }

  @remainder_at_big(Integer.from_int(label))
}

// The same as `remainder_at`, for a label of any size.
pub fn Point.remainder_at_big(self, label: Integer) -> Point? fails DivisionByZero {
  spec listed = algebra.listed_remainders(@lattice.trace, @value())

  claim never panics except ["deep recursion"]
  claim terminates
  claim fails == (@value() == algebra.zero())
  claim if succeeds { (result is not none) == (0 <= label.value() < @norm_value()) }
  claim if succeeds and result is some(point) {
    point.lattice == @lattice and listed.get(label.value()) == point.value()
  }

  if @is_zero() { fail DivisionByZero {} }
  if label.compare(Integer.from_int(0)) < 0 or label.compare(@norm()) >= 0 { return none }

  (block, _) = @block_and_slant()
  place = label.div_rem_floor(block.width) else panic("the width is positive")
  point = Point { lattice: @lattice, a: place.remainder, b: place.quotient }
  proof algebra.point_is_listed(
    @lattice.trace,
    @value(),
    block.width.value(),
    block.height.value(),
    point.value(),
  )
  point.reduce(self)
}
