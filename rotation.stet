// The rotations that take a lattice onto itself, and the standard choice among a point's rotations.

part of plane

// Returns the points at distance 1, counterclockwise from 1. There are four or six.
pub fn Lattice.units(self) -> List<Point> {
  claim result.size == algebra.unit_count(@trace)
  claim every count, unit in result {
    unit.lattice == self and unit.value() == algebra.turned_by(@trace, algebra.one(), count)
  }

  claim @are_at(1, result)

  @point(1, 0).rotations()
}

// Whether the point is at distance 1, so that multiplying by it only rotates.
pub fn Point.is_unit(self) -> Bool {
  claim result == (algebra.norm(@lattice.trace, @value()) == 1)

  @norm().to_int() == 1
}

// Turns the point counterclockwise about the origin, by 90° on the square lattice and by 60° on the
// triangular one.
pub fn Point.rotate(self) -> Point {
  claim result.lattice == @lattice
  claim result.value() == algebra.turned(@lattice.trace, @value())

  Point { lattice: @lattice, a: @a.mul_int(-@lattice.trace).sub(@b), b: copy @a }
}

// Returns the point's distinct rotations (its associates), counterclockwise from the point itself.
pub fn Point.rotations(self) -> List<Point> {
  spec trace = @lattice.trace
  spec size = if @value() == algebra.zero() { 1 } else { algebra.unit_count(trace) }

  claim result.size == size and @has_turns(result)

  var rotations: List<Point> = [self], next = @rotate()
  proof next.equals_by_value(self)
  while next != self {
    invariant 1 <= rotations.size <= size and @has_turns(rotations)
    invariant next.lattice == @lattice
      and next.value() == algebra.turned_by(trace, @value(), rotations.size)
    invariant (next == self) == (rotations.size == size)

    rotations.push(next)
    next = next.rotate()
    proof algebra.turns_come_full_circle(trace, @value(), rotations.size)
    proof next.equals_by_value(self)
  }

  rotations
}

// Whether the list starts with this point, and each item is one more turn on.
pub spec fn Point.has_turns(self, points: [Point]) -> Bool {
  every count, point in points {
    point.lattice == @lattice
      and point.value() == algebra.turned_by(@lattice.trace, @value(), count)
  }
}

// Returns the one rotation of the point whose angle is at least 0° and less than 90° (square) or
// 60° (triangular). Zero stays zero.
pub fn Point.standard(self) -> Point {
  claim result.is_standard_on(@lattice)
  claim algebra.is_rotation(@lattice.trace, @value(), result.value())
  claim result.norm_value() == @norm_value()
  claim terminates
  claim never panics

  proof algebra.is_own_rotation(@lattice.trace, @value())
  var point = self
  while not point.is_standard() {
    invariant point.lattice == @lattice
    decreases algebra.turns_to_standard(@lattice.trace, point.value())

    proof algebra.turning_is_rotation(@lattice.trace, @value(), point.value())
    point = point.rotate()
  }

  proof algebra.rotation_keeps_norm(@lattice.trace, @value(), point.value())
  point
}

pub spec fn Point.is_standard_on(self, lattice: Lattice) -> Bool {
  @lattice == lattice and algebra.is_standard(lattice.trace, @value())
}

fn Point.is_standard(self) -> Bool {
  claim result == algebra.is_standard(@lattice.trace, @value())

  is_past_first_edge = @b.compare(Integer.from_int(0)) >= 0
  is_before_second_edge = @a.compare(@b.mul_int(-@lattice.trace)) > 0
  @is_zero() or (is_past_first_edge and is_before_second_edge)
}

// Two points have the same standard representative exactly when one is a rotation of the other.
// `standard` is proved to end and not to panic, so it returns unless memory runs out.
pub proof fn rotations_share_a_standard(x: Point, y: Point) {
  require x.lattice == y.lattice
  claim if x.standard() returns for_x and y.standard() returns for_y {
    (for_x == for_y) == algebra.is_rotation(x.lattice.trace, x.value(), y.value())
  }

  if x.standard() returns for_x and y.standard() returns for_y {
    algebra.standard_is_unique(x.lattice.trace, x.value(), y.value(), for_x.value(), for_y.value())
    for_x.equals_by_value(for_y)
  }
}
