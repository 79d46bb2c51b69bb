// What the lemmas about numbers mean for lists of points.

part of plane

// Whether the points are standard, are on one circle, and are in strict order of b.
spec fn Lattice.is_sector(self, n: Int, points: [Point]) -> Bool {
  n != 0
    and @are_at(n, points)
    and (every point in points { point.is_standard_on(self) })
    and every i in 0..points.size {
      every j in 0..i { points[j].b.value() < points[i].b.value() }
    }
}

spec fn Lattice.is_turned(self, sector: [Point], count: Int, arc: [Point]) -> Bool {
  unit = algebra.turned_by(@trace, algebra.one(), count)
  arc.size == sector.size and every i in 0..arc.size {
    arc[i].value() == algebra.times(@trace, sector[i].value(), unit)
  }
}

// Whether the points are in order, and all in the first few sectors.
spec fn Lattice.is_in_order_up_to(self, count: Int, points: [Point]) -> Bool {
  opaque

  are_counterclockwise(points) and every point in points {
    point.value() != algebra.zero() and algebra.sector_of(@trace, point.value()) < count
  }
}

proof fn Lattice.next_arc_is_in_order(
  self,
  n: Int,
  sector: [Point],
  count: Int,
  done: [Point],
  arc: [Point],
) {
  require @is_sector(n, sector), 0 <= count < algebra.unit_count(@trace)
  require @is_in_order_up_to(count, done), @is_turned(sector, count, arc), @are_at(n, arc)
  claim @is_in_order_up_to(count + 1, done + arc)

  prove every i in 0..arc.size {
    arc[i].value() != algebra.zero() and algebra.sector_of(@trace, arc[i].value()) == count
  } by {
    // Each turn moves a point on by one sector.
    algebra.turns_reach_sector(@trace, sector[i].value(), count, arc[i].value())
  }

  all = done + arc
  prove every i in 0..all.size {
    every j in 0..i { algebra.has_smaller_angle(all[j].value(), all[i].value()) }
  } by {
    algebra.later_sector_has_larger_angle(@trace, all[j].value(), all[i].value())
    if j >= done.size {
      (x, y) = (sector[j - done.size].value(), sector[i - done.size].value())
      algebra.b_grows_with_angle(@trace, x, y)
      algebra.turning_keeps_cross(@trace, x, y, algebra.turned_by(@trace, algebra.one(), count))
    }
  }
}

spec fn differ_in_b(points: [Point]) -> Bool {
  every x in points {
    every y in points { x == y or x.b.value() != y.b.value() }
  }
}

proof fn Lattice.b_tells_points_apart(self, n: Int, points: [Point]) {
  require @are_at(n, points), every point in points { point.is_standard_on(self) }
  claim differ_in_b(points)

  prove every x in points {
    every y in points { x == y or x.b.value() != y.b.value() }
  } by {
    algebra.b_grows_with_angle(@trace, x.value(), y.value())
    x.equals_by_value(y)
  }
}

spec fn Lattice.has_divisor(self, points: [Point], x: Number) -> Bool {
  any point in points { algebra.divides(@trace, point.value(), x) }
}

// Whether every number with just this power of the prime in its norm is a multiple of an option.
spec fn Lattice.are_all_options(self, power: PrimePower, options: [Point]) -> Bool {
  opaque

  every x: Number {
    if theory.has_exponent(algebra.norm(@trace, x), power.prime.value(), power.exponent) {
      @has_divisor(options, x)
    }
  }
}

proof fn Lattice.powers_are_all_options(
  self,
  power: PrimePower,
  splitting: Splitting,
  options: [Point],
) {
  spec prime = power.prime.value()
  spec exponent = power.exponent

  require splitting.is_of(self, prime)
  require match splitting {
    :inert(only) =>
      options.size == 1 and options[0].value() == algebra.power(@trace, only.value(), exponent / 2)
    :ramified(root) =>
      options.size == 1 and options[0].value() == algebra.power(@trace, root.value(), exponent)
    :split(first, second) => options.size == exponent + 1 and every count, option in options {
      option.value()
        == algebra.mixed_power(@trace, first.value(), count, second.value(), exponent - count)
    }
  }

  claim if theory.is_prime(prime) { @are_all_options(power, options) }

  prove every x: Number {
    if theory.is_prime(prime) and theory.has_exponent(algebra.norm(@trace, x), prime, exponent) {
      @has_divisor(options, x)
    }
  } by {
    others = algebra.norm(@trace, x) / power.value()
    prove algebra.norm(@trace, x) == others * power.value()
    if splitting is :split(first, second) {
      count =
        algebra.count_of_first(@trace, prime, exponent, first.value(), second.value(), x, others)
      prove algebra.divides(@trace, options[count].value(), x)
    } else if splitting is :ramified(root) {
      count = algebra.count_of_first(@trace, prime, exponent, root.value(), root.value(), x, others)
      algebra.exponents_add(@trace, root.value(), count, exponent - count)
      prove algebra.divides(@trace, options[0].value(), x)
    } else {
      algebra.inert_power_divides(@trace, prime, exponent, x, others)
      prove algebra.divides(@trace, options[0].value(), x)
    }
  }
}

// Whether every number whose norm is n is a multiple of one of the points.
spec fn Lattice.divide_all_at(self, n: Int, points: [Point]) -> Bool {
  opaque

  every x: Number {
    if algebra.norm(@trace, x) == n { @has_divisor(points, x) }
  }
}

spec fn Lattice.has_products(self, points: [Point], options: [Point], products: [Point]) -> Bool {
  every point in points {
    every option in options {
      exact = algebra.times(@trace, point.value(), option.value())
      any product in products { algebra.is_rotation(@trace, exact, product.value()) }
    }
  }
}

// Whether every standard number whose norm is n is listed.
spec fn Lattice.has_sector(self, n: Int, points: [Point]) -> Bool {
  every x: Number {
    if algebra.norm(@trace, x) == n and algebra.is_standard(@trace, x) { is_listed(x, points) }
  }
}

spec fn Lattice.has_sectors_up_to(self, n: Int, count: Int, points: [Point]) -> Bool {
  every x: Number {
    if algebra.norm(@trace, x) == n and algebra.sector_of(@trace, x) < count {
      is_listed(x, points)
    }
  }
}

proof fn Lattice.odd_inert_power_empties_circle(self, powers: [PrimePower], at: Int) {
  require whole_factors.are_prime(powers), whole_factors.is_increasing(powers)
  require 0 <= at < powers.size

  spec power = powers[at]
  spec n = whole_factors.product(powers)

  require power.exponent % 2 == 1, algebra.is_inert(@trace, power.prime.value())

  claim every x: Number { algebra.norm(@trace, x) != n } by {
    whole_factors.exponent_is_exact(powers, at)
    if algebra.norm(@trace, x) == n {
      algebra.inert_power_divides(@trace, power.prime.value(), power.exponent, x, n / power.value())
    }
  }
}

proof fn Lattice.one_divides_all(self, points: [Point]) {
  require points.size == 1, points[0].value() == algebra.one()
  claim @divide_all_at(1, points)
}

proof fn Lattice.products_divide_all(
  self,
  n: Int,
  power: PrimePower,
  points: [Point],
  options: [Point],
  products: [Point],
) {
  require @divide_all_at(n, points), @has_products(points, options, products)
  require @are_all_options(power, options), @are_at(power.value(), options)
  require theory.has_exponent(n * power.value(), power.prime.value(), power.exponent)
  claim @divide_all_at(n * power.value(), products)

  prove every x: Number {
    if algebra.norm(@trace, x) == n * power.value() { @has_divisor(products, x) }
  } by {
    option = @divisor_of(options, x)
    rest = algebra.cofactor(@trace, option.value(), x)
    theory.cancel(power.value(), algebra.norm(@trace, rest), n)
    point = @divisor_of(points, rest)
    algebra.product_divides(@trace, point.value(), option.value(), rest, x)
    exact = algebra.times(@trace, point.value(), option.value())
    prove every product in products {
      if algebra.is_rotation(@trace, exact, product.value()) {
        algebra.divides(@trace, product.value(), x)
      }
    } by {
      algebra.rotation_has_same_multiples(@trace, exact, product.value(), x)
    }
  }
}

spec fn Lattice.divisor_of(self, points: [Point], x: Number) -> Point {
  opaque

  require @has_divisor(points, x)
  claim points.has(result) and algebra.divides(@trace, result.value(), x)

  points[points.find_where(point => algebra.divides(@trace, point.value(), x)) else never]
}

proof fn Lattice.divisors_are_the_sector(self, n: Int, points: [Point]) {
  require n != 0, @divide_all_at(n, points), @are_at(n, points)
  require every point in points { point.is_standard_on(self) }
  claim @has_sector(n, points)

  prove every x: Number {
    if algebra.norm(@trace, x) == n and algebra.is_standard(@trace, x) { is_listed(x, points) }
  } by {
    algebra.standard_divisor_of_same_size(@trace, @divisor_of(points, x).value(), x)
  }
}

proof fn sector_has_each_way(n: Int, sector: [Point]) {
  require Lattice.square.has_sector(n, sector)
  claim every x: Number {
    if is_way(n, x.a, x.b) { is_listed(Number { a: x.b, b: x.a }, sector) }
  }
}

proof fn Lattice.next_arc_is_complete(
  self,
  n: Int,
  sector: [Point],
  count: Int,
  done: [Point],
  arc: [Point],
) {
  require @has_sector(n, sector), @has_sectors_up_to(n, count, done), @is_turned(sector, count, arc)
  claim @has_sectors_up_to(n, count + 1, done + arc)

  prove every x: Number {
    if algebra.norm(@trace, x) == n and algebra.sector_of(@trace, x) == count { is_listed(x, arc) }
  } by {
    prove is_listed(algebra.turned_back(@trace, x), sector)
  }
}
