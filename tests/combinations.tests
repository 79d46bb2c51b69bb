import plane { Combination, Condition, Lattice, eisenstein, gaussian }
import ./inputs { Pair, grid }
import ./model { spot }

expect gaussian(11, 3).extended_gcd(gaussian(1, 8))
  == Combination { gcd: gaussian(2, 1), s: gaussian(-1, -1), t: gaussian(2, -1) }

expect eisenstein(7, 0).extended_gcd(eisenstein(5, 4))
  == Combination { gcd: eisenstein(3, 1), s: eisenstein(0, 1), t: eisenstein(-1, -2) }

expect eisenstein(0, -3).extended_gcd(eisenstein(0, 0))
  == Combination { gcd: eisenstein(3, 0), s: eisenstein(1, 1), t: eisenstein(0, 0) }

expect gaussian(11, 3).lcm(gaussian(1, 8)) == gaussian(13, 39)
expect eisenstein(7, 0).lcm(eisenstein(5, 4)) == eisenstein(14, 7)

test "zero takes no part in a combination, and makes the common multiple zero" {
  (zero, x, gcd, i) = (gaussian(0, 0), gaussian(0, -3), gaussian(3, 0), gaussian(0, 1))
  expect x.extended_gcd(zero) == Combination { gcd, s: i, t: zero }
  expect zero.extended_gcd(x) == Combination { gcd, s: zero, t: i }
  expect zero.extended_gcd(zero) == Combination { gcd: zero, s: zero, t: zero }
  expect x.lcm(zero) == zero and zero.lcm(x) == zero and zero.lcm(zero) == zero
}

test "a combination makes the gcd, and its s is the solution of a condition" {
  lattice = each(Lattice.all)
  for x in grid(lattice, 4) {
    for y in grid(lattice, 4) {
      Combination { gcd, s, t } = x.extended_gcd(y)
      expect gcd == x.gcd(y)
      expect spot(gcd).minus(spot(s).times(spot(x))) == spot(t).times(spot(y))
      if y.is_zero() {
        expect t.is_zero()
      } else {
        expect lattice.solve([Condition { coefficient: x, target: gcd, modulus: y }])?.solution == s
      }
    }
  }
}

test "the common multiples of two points are the multiples of their lcm" {
  lattice = each(Lattice.all)
  spots = grid(lattice, 12).map(spot)
  for x in grid(lattice, 2) {
    for y in grid(lattice, 2) {
      (first, second, lcm) = (spot(x), spot(y), spot(x.lcm(y)))
      expect x.lcm(y).standard() == x.lcm(y)
      expect first.divides(lcm) and second.divides(lcm)
      expect spots.all(z => (first.divides(z) and second.divides(z)) == lcm.divides(z))
    }
  }
}

test "large points combine, and their gcd times their lcm is their product" (
  lattice: Lattice,
  first: Pair,
  second: Pair,
  shared: Pair,
) {
  (x, y) = (first.on(lattice).mul(shared.on(lattice)), second.on(lattice).mul(shared.on(lattice)))
  Combination { gcd, s, t } = x.extended_gcd(y)
  expect gcd == x.gcd(y) and s.mul(x).add(t.mul(y)) == gcd
  expect gcd.mul(x.lcm(y)).standard() == x.mul(y).standard()
}
