// The candidates for a point's factors are prime, and sorting them puts them in order of angle.

part of plane

proof fn Splitting.parts_are_prime(self, lattice: Lattice, n: Int) {
  require @is_of(lattice, n)

  spec trace = lattice.trace

  claim if theory.is_prime(n) {
    match self {
      :inert(prime) | :ramified(prime) => algebra.is_prime(trace, prime.value())
      :split(first, second) =>
        algebra.is_prime(trace, first.value()) and algebra.is_prime(trace, second.value())
    }
  }

  if self is :inert(prime) { algebra.inert_means_prime(trace, n, prime.value()) }
  if self is :ramified(prime) { algebra.prime_norm_means_prime(trace, prime.value()) }
  if self is :split(first, second) {
    algebra.prime_norm_means_prime(trace, first.value())
    algebra.prime_norm_means_prime(trace, second.value())
  }
}

spec fn is_ordered_by_key(x: Point, y: Point) -> Bool {
  (x == y or sort_key(x) != sort_key(y)) and (sort_key(x) >= sort_key(y) or is_listed_before(x, y))
}

proof fn Lattice.norm_and_b_give_the_order(self, points: [Point]) {
  require every point in points { point.is_standard_on(self) }
  claim every x in points {
    every y in points { is_ordered_by_key(x, y) }
  } by {
    if x.norm_value() == y.norm_value() {
      algebra.b_grows_with_angle(@trace, x.value(), y.value())
      x.equals_by_value(y)
    }
  }
}

proof fn dedup_makes_order_strict(points: [Point]) {
  require every x in points {
    every y in points { x == y or sort_key(x) != sort_key(y) }
  }

  require every i in 0..points.size {
    every j in 0..i { sort_key(points[j]) <= sort_key(points[i]) }
  }

  spec kept = points.deduped()
  claim every i in 0..kept.size {
    every j in 0..i { sort_key(kept[j]) < sort_key(kept[i]) }
  }
}
