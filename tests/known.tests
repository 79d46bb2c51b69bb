// Large primes that were found with another program (sympy), so that no test needs the package to
// judge its own answers.
import big { Integer }
import plane { Lattice, Point }

pub fn integer(digits: Str) -> Integer { Integer.parse_decimal(digits) else panic("not a number") }

// Returns standard points whose norms are prime, and have about 10, 20, 25, 50 and 80 digits.
pub fn known_primes(lattice: Lattice) -> List<Point> {
  offsets = if lattice == :square { [10, 21, 7, 11, 31] } else { [8, 51, 11, 71, 173] }
  sizes: [(Size, Size); 5] = [(5, 0), (10, 9), (12, 11), (25, 20), (40, 39)]
  List.filled_by(5, at => Point {
    lattice,
    a: integer("10").pow(sizes[at].0),
    b: integer("10").pow(sizes[at].1).add_int(offsets[at]),
  })
}

// Returns the first ordinary primes above 2³², 2⁶⁴ and 10³⁰ that leave this remainder modulo 12.
pub fn ordinary_primes(remainder: Int) -> List<Integer> {
  primes = match remainder {
    1 => ["4294967377", "18446744073709551697", "1000000000000000000000000000057"]
    5 => ["4294967357", "18446744073709551629", "1000000000000000000000000000469"]
    7 => ["4294967311", "18446744073709551667", "1000000000000000000000000000099"]
    11 => ["4294967387", "18446744073709551923", "1000000000000000000000000000211"]
    else => panic("no large prime leaves that")
  }

  primes.map(integer)
}
