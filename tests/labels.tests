import plane { DivisionByZero, Lattice, eisenstein, gaussian }
import ./inputs { Pair, grid, nonzero_grid }
import ./known { integer }
import ./ordinary { whole }

expect eisenstein(10, -4).label(eisenstein(3, 1)).to_int() == 1
expect eisenstein(0, 1).label(eisenstein(3, 1)).to_int() == 4
expect eisenstein(3, 1).remainder_at(2) == eisenstein(-1, -1)
expect eisenstein(3, 1).remainder_at(7) is none
expect eisenstein(3, 1).remainder_at(-1) is none
expect gaussian(-1, -1).label(gaussian(2, 2)).to_int() == 5
expect gaussian(5, 3).label(gaussian(2, 2)).to_int() == 7

expect gaussian(1, 0).label(gaussian(0, 0)) fails DivisionByZero {}
expect gaussian(0, 0).remainder_at(-1) fails DivisionByZero {}

test "a modulus with too many remainders to list has labels" {
  side = integer("10").pow(20)
  modulus = whole(:square, side)
  expect gaussian(3, 5).label(modulus) == side.mul_int(5).add_int(3)
  expect modulus.remainder_at_big(side.mul(side).sub_int(1)) == gaussian(-1, -1)
  expect modulus.remainder_at_big(side.mul(side)) is none
}

test "a long modulus whose coordinates share a factor numbers its remainders row by row" {
  scale = integer("10").pow(40)
  modulus = whole(:triangular, scale).mul(eisenstein(-6, 4))
  var remainders = modulus.remainders()
  for a in 0..3 { expect remainders.next() == eisenstein(a, 0) }
  expect eisenstein(0, 1).label(modulus) == scale.mul_int(38)
  expect eisenstein(-1, 0).label(modulus) == scale.mul_int(38).sub_int(1)
}

test "a label is a position in the list of remainders" {
  lattice = each(Lattice.all)
  for modulus in nonzero_grid(lattice, 6) {
    remainders = modulus.remainders().list()
    for label in -2..remainders.size + 2 {
      expect modulus.remainder_at(label) == remainders.get(label)
    }

    for x in grid(lattice, 5) {
      expect x.label(modulus).to_int() == remainders.find(x.div_rem(modulus).remainder)
    }
  }
}

test "a large point's label leads back to its remainder, and no multiple changes it" (
  lattice: Lattice,
  first: Pair,
  second: Pair,
  step: Pair,
  scale: Int,
) {
  (x, modulus) = (first.on(lattice), second.on(lattice).mul(lattice.point(scale, 0)))
  if modulus.is_zero() { return }

  label = x.label(modulus)
  expect modulus.remainder_at_big(label) == x.div_rem(modulus).remainder
  expect x.add(step.on(lattice).mul(modulus)).label(modulus) == label
}
