// The primes of a lattice, and how ordinary primes break into them.

part of plane

// What becomes of an ordinary prime on a lattice. Each point is a standard representative.
type Splitting =
  | inert(Point)         // It's still prime.
  | ramified(Point)      // It's a rotation of this prime's square.
  | split(Point, Point)  // It's a rotation of the product of these two, which are mirror images.

spec fn Splitting.is_of(self, lattice: Lattice, n: Int) -> Bool {
  match self {
    :inert(prime) => prime.is_standard_on(lattice)
      and prime.value() == algebra.whole(n)
      and algebra.is_inert(lattice.trace, n)
    :ramified(prime) => prime.is_standard_on(lattice)
      and algebra.is_split(lattice.trace, n, prime.value(), prime.value())
    :split(first, second) => first.is_standard_on(lattice)
      and second.is_standard_on(lattice)
      and algebra.is_split(lattice.trace, n, first.value(), second.value())
  }
}

// Whether the point is neither zero nor a unit, and isn't a product of two smaller points. This is
// fast even where factoring is slow.
pub fn Point.is_prime(self) -> Bool {
  claim if result and primality.is_reliable_for(@norm_value()) {
    algebra.is_prime(@lattice.trace, @value())
  }

  proof algebra.prime_norm_means_prime(@lattice.trace, @value())
  standard = @standard()
  if not standard.b.is_zero() { return primality.is_prime(@norm().magnitude) }

  whole = standard.a.magnitude
  proof if whole.value() > 0 {
    algebra.inert_means_prime(@lattice.trace, whole.value(), @value())
  }

  primality.is_prime(whole) and @lattice.is_inert(whole)
}

fn Lattice.unit_count(self) -> Int {
  if self == :square { 4 } else { 6 }
}

// The one ordinary prime that's a rotation of a square.
fn Lattice.ramified_prime(self) -> Nat {
  nat(if self == :square { 2 } else { 3 })
}

fn Lattice.is_inert(self, prime: Nat) -> Bool {
  claim result == algebra.is_inert(@trace, prime.value())

  prime != @ramified_prime() and small_modulo(prime, @unit_count()) != 1
}

// Returns a whole number as a point on the real axis.
fn Lattice.whole(self, n: Nat) -> Point {
  claim result.lattice == self and result.value() == algebra.whole(n.value())

  Point { lattice: self, a: n.to_integer(), b: Integer.from_int(0) }
}

fn Lattice.splitting(self, prime: Nat) -> Splitting {
  claim result.is_of(self, prime.value())

  if @is_inert(prime) { return :inert(@whole(prime)) }

  turn = @point(1, 0).rotate()
  if prime == @ramified_prime() { return :ramified(turn.add(@point(1, 0))) }

  // Modulo one of the prime's two factors, `turn` equals a whole number of the same order, 4 or 6.
  // That factor then divides their difference.
  root = if self == :square { unity.fourth_root(prime) } else { unity.sixth_root(prime) }
  difference = @whole(root).sub(turn)
  if not modulo(difference.norm().magnitude, prime).is_zero() { panic("a prime has such a root") }

  factor = difference.gcd(@whole(prime))
  mirrored = factor.conjugate().standard()
  proof algebra.gcd_has_norm(@trace, prime.value(), difference.value(), factor.value())
  :split(factor, mirrored)
}
