// Ordinary whole numbers and primes, as they appear on a lattice. This isn't a .tests file, since
// the programs that check time import it too.
import big { Integer }
import plane { Lattice, Point }
import /integers/primality { primes_below }

// Returns a whole number as a point on the real axis.
pub fn whole(lattice: Lattice, n: Integer) -> Point {
  Point { lattice, a: n, b: Integer.from_int(0) }
}

// An ordinary prime splits if it leaves 1 modulo this, and stays prime if it leaves -1. The package
// has its own rule for that, which the tests check against this one.
pub fn splitting_modulus(lattice: Lattice) -> Int {
  if lattice == :square { 4 } else { 3 }
}

pub fn splitting_primes_below(lattice: Lattice, limit: Size) -> List<Int> {
  primes_below(limit).filter(prime => prime % splitting_modulus(lattice) == 1)
}
