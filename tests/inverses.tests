import big { Integer }
import plane { DivisionByZero, Lattice, NoInverse, eisenstein, gaussian }
import ./inputs { Pair, grid, nonzero_grid }
import ./model { spot }
import ./ordinary { whole }

expect eisenstein(2, 0).inverse_mod(eisenstein(3, 1)) == eisenstein(0, 1)
expect gaussian(2, 1).inverse_mod(gaussian(7, 0)) == gaussian(-1, -3)
expect gaussian(0, 0).inverse_mod(gaussian(0, 1)) == gaussian(0, 0)
expect gaussian(3, 1).inverse_mod(gaussian(5, 0)) fails NoInverse { gcd: gaussian(1, 2) }
expect gaussian(1, 0).inverse_mod(gaussian(0, 0)) fails DivisionByZero {}
expect eisenstein(0, 0).inverse_mod(eisenstein(0, 0)) fails DivisionByZero {}

expect "{NoInverse { gcd: gaussian(1, 2) }}"
  == "there's no inverse, since 1 + 2i divides both the point and the modulus"

test "an inverse is a remainder modulo the given rotation of the modulus" {
  expect gaussian(1, 0).inverse_mod(gaussian(2, 0)) == gaussian(1, 0)
  expect gaussian(1, 0).inverse_mod(gaussian(-2, 0)) == gaussian(-1, 0)
}

test "an inverse doesn't need the modulus's factors" {
  one = Integer.from_int(1)
  modulus = one.shl(521).sub(one).mul(one.shl(607).sub(one))
  expect gaussian(2, 0).inverse_mod(whole(:square, modulus))
    == whole(:square, one.sub(modulus).shr(1))
}

test "the inverse is what a search of the remainders finds" {
  lattice = each(Lattice.all)
  one = spot(lattice.point(1, 0))
  for modulus in nonzero_grid(lattice, 4) {
    remainders = modulus.remainders().list()
    for x in grid(lattice, 4) {
      found = remainders.filter(y => spot(x).times(spot(y)).is_congruent(one, spot(modulus)))
      if found.is_empty() {
        expect x.inverse_mod(modulus) fails NoInverse { gcd: x.gcd(modulus) }
      } else {
        expect [x.inverse_mod(modulus)] == found
      }
    }
  }
}

test "a large point has an inverse unless it shares a factor" (
  lattice: Lattice,
  first: Pair,
  second: Pair,
) {
  (x, modulus) = (first.on(lattice), second.on(lattice))
  if modulus.is_zero() { return }

  if x.gcd(modulus).is_unit() {
    inverse = x.inverse_mod(modulus)
    expect modulus.divides(x.mul(inverse).sub(lattice.point(1, 0)))
    expect inverse.div_rem(modulus).remainder == inverse
  } else {
    expect x.inverse_mod(modulus) fails NoInverse { gcd: x.gcd(modulus) }
  }
}
