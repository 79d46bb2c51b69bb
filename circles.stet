// The lattice points on a circle around the origin, and sums of two squares.

part of plane

// Whether all the points are on the lattice, and have the norm n.
pub spec fn Lattice.are_at(self, n: Int, points: [Point]) -> Bool {
  every point in points { point.lattice == self and point.norm_value() == n }
}

// Whether every point whose norm is n is among these.
pub spec fn Lattice.has_all_at(self, n: Int, points: [Point]) -> Bool {
  every x: Number {
    if algebra.norm(@trace, x) == n { is_listed(x, points) }
  }
}

pub spec fn is_listed(x: Number, points: [Point]) -> Bool {
  any point in points { point.value() == x }
}

// Whether each point has a larger angle than all those before it.
pub spec fn are_counterclockwise(points: [Point]) -> Bool {
  every i in 0..points.size {
    every j in 0..i {
      algebra.has_smaller_angle(points[j].value(), points[i].value())
    }
  }
}

// Whether a² + b² is one of the ways to write n that `two_squares` lists.
pub spec fn is_way(n: Int, a: Int, b: Int) -> Bool { a * a + b * b == n and 0 <= a <= b }

// Returns every point whose squared distance from the origin (its norm) is the given one,
// counterclockwise from the positive real axis. A negative number has none.
pub fn Lattice.points_at(self, squared_distance: Int) -> List<Point> {
  claim @are_at(squared_distance, result) and are_counterclockwise(result)
  claim result.all_distinct(point => point.value())
  claim if primality.is_reliable_for(squared_distance) { @has_all_at(squared_distance, result) }

  @points_at_big(Integer.from_int(squared_distance))
}

// The same as `points_at`, for a number of any size. It factors that number, and beyond some 30
// digits the points can take gigabytes (see Memory in README.md).
pub fn Lattice.points_at_big(self, squared_distance: Integer) -> List<Point> {
  spec n = squared_distance.value()

  claim @are_at(n, result) and are_counterclockwise(result)
  claim result.all_distinct(point => point.value())
  claim if primality.is_reliable_for(n) { @has_all_at(n, result) }

  if squared_distance.is_zero() { return [@point(0, 0)] }

  sector = @standard_points_at(squared_distance)
  var circle = List<Point>()
  for turns, unit in @units() {
    invariant @are_at(n, circle) and @is_in_order_up_to(turns, circle)

    arc = sector.map(point => point.mul(unit))
    proof @next_arc_is_in_order(n, sector, turns, circle, arc)
    proof if @has_sector(n, sector) { @next_arc_is_complete(n, sector, turns, circle, arc) }
    circle.append(arc)
  }

  circle
}

// Returns every (a, b) for which a² + b² = n and 0 <= a <= b, smallest a first. For each order and
// sign as well, use `Lattice.square.points_at`.
pub fn two_squares(n: Int) -> List<(Int, Int)> {
  claim every way in result { is_way(n, way.0, way.1) }
  claim every i in 0..result.size {
    every j in 0..i { result[j].0 < result[i].0 }
  }

  claim if primality.is_reliable_for(n) {
    every x: Number {
      if is_way(n, x.a, x.b) {
        any way in result { way.0 == x.a and way.1 == x.b }
      }
    }
  }

  two_squares_big(Integer.from_int(n)).map(((a, b)) => {
    (a.to_int() else panic("a is at most n"), b.to_int() else panic("b is at most n"))
  })
}

// The same as `two_squares`, for a number of any size. It factors that number, and beyond some 40
// digits the pairs can take gigabytes (see Memory in README.md).
pub fn two_squares_big(n: Integer) -> List<(Integer, Integer)> {
  claim every way in result { is_way(n.value(), way.0.value(), way.1.value()) }
  claim every i in 0..result.size {
    every j in 0..i { result[j].0.value() < result[i].0.value() }
  }

  claim if primality.is_reliable_for(n.value()) {
    every x: Number {
      if is_way(n.value(), x.a, x.b) {
        any way in result { way.0.value() == x.a and way.1.value() == x.b }
      }
    }
  }

  if n.is_zero() { return [(n, n)] }

  sector = Lattice.square.standard_points_at(n)
  proof if primality.is_reliable_for(n.value()) { sector_has_each_way(n.value(), sector) }
  sector.filter(point => point.b.compare(point.a) <= 0).map(point => (point.b, point.a))
}

// Returns the standard points whose norm is n, in order of angle.
fn Lattice.standard_points_at(self, n: Integer) -> List<Point> {
  require not n.is_zero()
  claim @is_sector(n.value(), result)
  claim if primality.is_reliable_for(n.value()) { @has_sector(n.value(), result) }

  if n.negative { return [] }

  // Points factor uniquely, so each one is a product of one choice for each prime power in n.
  powers = prime_powers(n.magnitude)

  // Listing the choices can cost far more than factoring, so this rules out an empty circle first.
  if powers.find_where(power => @empties_circle(power)) is some(at) {
    proof if whole_factors.are_prime(powers) { @odd_inert_power_empties_circle(powers, at) }
    return []
  }

  var points: List<Point> = [@point(1, 0)]
  proof @one_divides_all(points)
  for at, power in powers {
    invariant @are_at(whole_factors.product(powers[..at]), points)

    // This is why none is missing: each point of that norm is a multiple of a listed one.
    invariant if whole_factors.are_prime(powers) {
      @divide_all_at(whole_factors.product(powers[..at]), points)
    }

    spec before = points
    options = @with_norm(power)
    points = @products(points, options)
    proof if whole_factors.are_prime(powers) {
      whole_factors.exponent_is_exact(powers[..at + 1], at)
      @products_divide_all(whole_factors.product(powers[..at]), power, before, options, points)
    }
  }

  proof if whole_factors.are_prime(powers) { @divisors_are_the_sector(n.value(), points) }

  // On one circle, within the standard sector, b grows with the angle.
  proof @b_tells_points_apart(n.value(), points)
  sort_by_b(edit points)
  points
}

// Returns each point times each option, as a standard representative.
fn Lattice.products(self, points: [Point], options: [Point]) -> List<Point> {
  proved require every point in points { point.lattice == self }
  claim @has_products(points, options, result)
  claim every product in result {
    product.is_standard_on(self) and any point in points {
      any option in options {
        product.norm_value() == point.norm_value() * option.norm_value()
      }
    }
  }

  points.flat_map(point => options.map(option => point.mul(option).standard()))
}

fn sort_by_b(edit points: List<Point>) {
  proved require differ_in_b(points)
  claim every point in points { (old points).has(point) }
  claim every point in old points { points.has(point) }
  claim every i in 0..points.size {
    every j in 0..i { points[j].b.value() < points[i].b.value() }
  }

  points.sort_with((x, y) => x.b.compare(y.b) < 0)

  // There could only be repeats if a composite number had fooled the prime test.
  points.dedup()
}

// Whether a number with just this power of an ordinary prime has an empty circle, whatever its
// other factors are. A prime that stays prime on the lattice only enters a norm as a square.
fn Lattice.empties_circle(self, power: PrimePower) -> Bool {
  power.exponent % 2 == 1 and @is_inert(power.prime)
}

// Returns the points, up to rotation, whose norm is this power of an ordinary prime.
fn Lattice.with_norm(self, power: PrimePower) -> List<Point> {
  proved require power.exponent % 2 == 0 or not algebra.is_inert(@trace, power.prime.value())
  claim @are_at(power.value(), result)
  claim if theory.is_prime(power.prime.value()) { @are_all_options(power, result) }

  splitting = @splitting(power.prime)
  exponent = power.exponent
  proof theory.power_of_square(power.prime.value(), exponent / 2)
  proof theory.power_splits(power.prime.value(), exponent)
  options: List<Point> = match splitting {
    :inert(prime) => [prime.pow(exponent / 2)]
    :ramified(prime) => [prime.pow(exponent)]
    :split(first, second) =>
      List.filled_by(exponent + 1, count => first.pow(count).mul(second.pow(exponent - count)))
  }

  proof @powers_are_all_options(power, splitting, options)
  options
}
