// A slow, plain version of the lattices for small numbers. It calls none of the package's
// arithmetic, and works in Cartesian coordinates, so it shares none of its formulas.
import plane { Lattice, Point }
import ./inputs { grid }

// The complex number (x + y·√-d) / 2, where d is 1 for squares and 3 for triangles.
pub data Spot { lattice: Lattice, x: Int, y: Int }

pub fn spot(point: Point) -> Spot {
  (a, b) = point.to_ints() else panic("the model is for small points")
  match point.lattice {
    :square => Spot { lattice: :square, x: 2 * a, y: 2 * b }
    :triangular => Spot { lattice: :triangular, x: 2 * a - b, y: b }
  }
}

fn Spot.d(self) -> Int {
  if @lattice == :square { 1 } else { 3 }
}

pub fn Spot.norm(self) -> Int { (@x * @x + @d() * @y * @y) / 4 }

pub fn Spot.minus(self, other: Spot) -> Spot { Spot { ..self, x: @x - other.x, y: @y - other.y } }

pub fn Spot.times(self, other: Spot) -> Spot {
  Spot { ..self, x: (@x * other.x - @d() * @y * other.y) / 2, y: (@x * other.y + @y * other.x) / 2 }
}

// Whether other / self is on the lattice.
pub fn Spot.divides(self, other: Spot) -> Bool {
  norm = @norm()
  if norm == 0 { return other.norm() == 0 }

  scaled = other.times(Spot { ..self, y: -@y })
  if scaled.x % norm != 0 or scaled.y % norm != 0 { return false }
  (x, y) = (scaled.x / norm, scaled.y / norm)
  if @lattice == :square { x % 2 == 0 and y % 2 == 0 } else { (x + y) % 2 == 0 }
}

pub fn Spot.is_congruent(self, other: Spot, modulus: Spot) -> Bool {
  modulus.divides(@minus(other))
}

// Returns the nearest of the quotients that don't overshoot, however much it leaves. A tie goes to
// the lowest, and then to the leftmost.
pub fn Spot.inward_quotient(self, divisor: Spot, quotients: [Spot]) -> Spot {
  allowed = quotients.filter(quotient => quotient.times(divisor).norm() <= @norm())
  allowed.min_by(quotient => (@minus(quotient.times(divisor)).norm(), quotient.y, quotient.x))
    else panic("zero never overshoots")
}

// Whether the point has size, and no divisor but units and its own rotations. If it had one, it
// would have one whose norm is at most the square root of its own.
pub fn Spot.is_prime(self) -> Bool {
  limit = @norm().isqrt()
  divisors = grid(@lattice, 2 * limit.isqrt()).map(spot)
  @norm() > 1 and not divisors.any(d => 1 < d.norm() <= limit and d.divides(self))
}

// Whether the shorter turn from x to y is counterclockwise, by the sign of their cross product.
// This works at any size.
pub fn is_counterclockwise(x: Point, y: Point) -> Bool { x.a.mul(y.b).compare(x.b.mul(y.a)) > 0 }
