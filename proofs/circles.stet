// What the lemmas about numbers mean for lists of points.

part of plane

// Whether the points are standard, are on one circle, and are in strict order of b.
spec fn Lattice.is_sector(self, n: Int, points: [Point]) -> Bool {
  n != 0
    and @are_at(n, points)
    and (every point in points { point.is_standard_on(self) })
    and every i in 0..points.size {
      every j in 0..i { points[j].b.value() < points[i].b.value() }
    }
}

spec fn Lattice.is_turned(self, sector: [Point], count: Int, arc: [Point]) -> Bool {
  unit = algebra.turned_by(@trace, algebra.one(), count)
  arc.size == sector.size and every i in 0..arc.size {
    arc[i].value() == algebra.times(@trace, sector[i].value(), unit)
  }
}

// Whether the points are in order, and all in the first few sectors.
spec fn Lattice.is_in_order_up_to(self, count: Int, points: [Point]) -> Bool {
  opaque

  are_counterclockwise(points) and every point in points {
    point.value() != algebra.zero() and algebra.sector_of(@trace, point.value()) < count
  }
}

proof fn Lattice.next_arc_is_in_order(
  self,
  n: Int,
  sector: [Point],
  count: Int,
  done: [Point],
  arc: [Point],
) {
  require @is_sector(n, sector), 0 <= count < algebra.unit_count(@trace)
  require @is_in_order_up_to(count, done), @is_turned(sector, count, arc), @are_at(n, arc)
  claim @is_in_order_up_to(count + 1, done + arc)

  unfold @is_in_order_up_to(count, done)
  prove every i in 0..arc.size {
    arc[i].value() != algebra.zero() and algebra.sector_of(@trace, arc[i].value()) == count
  } by {
    algebra.turns_reach_sector(@trace, sector[i].value(), count, arc[i].value())
  }

  all = done + arc
  prove every i in 0..all.size {
    every j in 0..i { algebra.has_smaller_angle(all[j].value(), all[i].value()) }
  } by {
    algebra.later_sector_has_larger_angle(@trace, all[j].value(), all[i].value())
    if j >= done.size {
      (x, y) = (sector[j - done.size].value(), sector[i - done.size].value())
      algebra.b_grows_with_angle(@trace, x, y)
      algebra.turning_keeps_cross(@trace, x, y, algebra.turned_by(@trace, algebra.one(), count))
    }
  }
}

spec fn differ_in_b(points: [Point]) -> Bool {
  every x in points {
    every y in points { x == y or x.b.value() != y.b.value() }
  }
}

proof fn Lattice.b_tells_points_apart(self, n: Int, points: [Point]) {
  require @are_at(n, points), every point in points { point.is_standard_on(self) }
  claim differ_in_b(points)

  prove every x in points {
    every y in points { x == y or x.b.value() != y.b.value() }
  } by {
    algebra.b_grows_with_angle(@trace, x.value(), y.value())
    x.equals_by_value(y)
  }
}

spec fn Lattice.has_divisor(self, points: [Point], x: Number) -> Bool {
  any point in points { algebra.divides(@trace, point.value(), x) }
}

// Whether every number with just this power of the prime in its norm is a multiple of an option.
spec fn Lattice.are_all_options(self, power: PrimePower, options: [Point]) -> Bool {
  opaque

  every x: Number {
    if theory.has_exponent(algebra.norm(@trace, x), power.prime.value(), power.exponent) {
      @has_divisor(options, x)
    }
  }
}

proof fn Lattice.powers_are_all_options(
  self,
  power: PrimePower,
  splitting: Splitting,
  options: [Point],
) {
  spec prime = power.prime.value()
  spec exponent = power.exponent

  require splitting.is_of(self, prime)
  require match splitting {
    :inert(only) => exponent % 2 == 1
      or (options.size == 1
        and options[0].value() == algebra.power(@trace, only.value(), exponent / 2))
    :ramified(root) =>
      options.size == 1 and options[0].value() == algebra.power(@trace, root.value(), exponent)
    :split(first, second) => options.size == exponent + 1 and every count, option in options {
      option.value()
        == algebra.mixed_power(@trace, first.value(), count, second.value(), exponent - count)
    }
  }

  claim if theory.is_prime(prime) { @are_all_options(power, options) }

  prove every x: Number {
    if theory.is_prime(prime) and theory.has_exponent(algebra.norm(@trace, x), prime, exponent) {
      @has_divisor(options, x)
    }
  } by {
    others = algebra.norm(@trace, x) / power.value()
    prove algebra.norm(@trace, x) == others * power.value()
    if splitting is :split(first, second) {
      count =
        algebra.count_of_first(@trace, prime, exponent, first.value(), second.value(), x, others)
      prove algebra.divides(@trace, options[count].value(), x)
    } else if splitting is :ramified(root) {
      count = algebra.count_of_first(@trace, prime, exponent, root.value(), root.value(), x, others)
      algebra.exponents_add(@trace, root.value(), count, exponent - count)
      prove algebra.divides(@trace, options[0].value(), x)
    } else {
      algebra.inert_power_divides(@trace, prime, exponent, x, others)
      prove algebra.divides(@trace, options[0].value(), x)
    }
  }
}
