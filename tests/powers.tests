import big { Integer }
import plane { DivisionByZero, Lattice, NoInverse, gaussian }
import ./inputs { Pair, grid, nonzero_grid }
import ./known { integer, known_primes }
import ./model { spot }

expect gaussian(2, 1).pow_mod_big(integer("10").pow(30), gaussian(7, 0)) == gaussian(-3, 0)
expect gaussian(2, 1).pow_mod(-2, gaussian(7, 0)) == gaussian(-1, -1)
expect gaussian(0, 0).pow_mod(0, gaussian(7, 0)) == gaussian(1, 0)
expect gaussian(3, 1).pow_mod(0, gaussian(1, 1)) == gaussian(0, 1)
expect gaussian(3, 1).pow_mod(-1, gaussian(5, 0)) fails NoInverse { gcd: gaussian(1, 2) }

test "a modulus of zero fails, whatever the exponent is" {
  lattice = each(Lattice.all)
  x = lattice.point(each(0, 1, 2), 0)
  expect x.pow_mod(each(-1, 0, 1), lattice.point(0, 0)) fails DivisionByZero {}
}

test "a power is the remainder of a repeated product, of the point or of its inverse" {
  lattice = each(Lattice.all)
  for modulus in nonzero_grid(lattice, 3) {
    remainders = modulus.remainders().list()
    for x in grid(lattice, 2) {
      one = spot(lattice.point(1, 0))
      var product = one
      for exponent in 0..7 {
        powers = remainders.filter(y => spot(y).is_congruent(product, spot(modulus)))
        expect [x.pow_mod(exponent, modulus)] == powers

        inverses = remainders.filter(y => spot(y).times(product).is_congruent(one, spot(modulus)))
        if inverses.is_empty() {
          expect x.pow_mod(-exponent, modulus) fails NoInverse { gcd: x.gcd(modulus) }
        } else {
          expect [x.pow_mod(-exponent, modulus)] == inverses
        }

        product = product.times(spot(x))
      }
    }
  }
}

// This is Fermat's little theorem.
test "modulo a large prime, the powers repeat after one less than its norm" (
  lattice: Lattice,
  pair: Pair,
  laps: Int,
) {
  (x, prime) = (pair.on(lattice), known_primes(lattice)[4])
  if prime.divides(x) { return }

  exponent = prime.norm().sub_int(1).mul_int(laps).add_int(3)
  expect x.pow_mod_big(exponent, prime) == x.pow(3).div_rem(prime).remainder
}

test "the most negative Int is an exponent like any other" {
  (x, modulus) = (gaussian(2, 1), gaussian(1_000_003, 0))
  expect x.pow_mod(Int.min_value(), modulus)
    == x.inverse_mod(modulus).pow_mod_big(Integer.from_int(1).shl(63), modulus)
}
