// The points that tests run on: every small one, or large ones that are generated.
import big { Integer }
import plane { Lattice, Point }

// Returns every point whose coordinates are both from -reach to reach.
pub fn grid(lattice: Lattice, reach: Int) -> List<Point> {
  var points = List<Point>()
  for a in -reach..=reach {
    for b in -reach..=reach { points.push(lattice.point(a, b)) }
  }

  points
}

// The same without zero, for use as divisors and moduli.
pub fn nonzero_grid(lattice: Lattice, reach: Int) -> List<Point> {
  grid(lattice, reach).filter(point => not point.is_zero())
}

// A pair for tests to generate, whose coordinates have up to about 128 bits.
pub data Pair { a: Int, b: Int, a_high: Int, b_high: Int }

pub fn Pair.on(self, lattice: Lattice) -> Point {
  Point {
    lattice,
    a: Integer.from_int(@a_high).shl(64).add_int(@a),
    b: Integer.from_int(@b_high).shl(64).add_int(@b),
  }
}
