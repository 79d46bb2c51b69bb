import plane { Lattice, eisenstein, gaussian }
import ./inputs { Pair, grid }
import ./model { spot }

expect gaussian(11, 3).gcd(gaussian(1, 8)) == gaussian(2, 1)
expect eisenstein(3, 0).gcd(eisenstein(1, -1)) == eisenstein(2, 1)
expect gaussian(0, 0).gcd(gaussian(0, -4)) == gaussian(4, 0)
expect gaussian(0, 0).gcd(gaussian(0, 0)) == gaussian(0, 0)

test "a high power of a prime divides only what has all of it" {
  power = gaussian(2, 1).pow(200)
  expect power.divides(gaussian(5, 0).pow(200))
  expect not power.divides(gaussian(5, 0).pow(199))
}

test "the common divisors of two points are the divisors of their gcd" {
  points = grid(each(Lattice.all), 4)
  spots = points.map(spot)
  for x in points {
    for y in points {
      (first, second, gcd) = (spot(x), spot(y), spot(x.gcd(y)))
      expect x.divides(y) == first.divides(second)
      expect gcd.divides(first) and gcd.divides(second)
      expect spots.all(d => (d.divides(first) and d.divides(second)) == d.divides(gcd))
    }
  }
}

test "a shared factor multiplies the gcd" (lattice: Lattice, x: Pair, y: Pair, factor: Pair) {
  (first, second, common) = (x.on(lattice), y.on(lattice), factor.on(lattice))
  expect first.mul(common).gcd(second.mul(common)) == second.gcd(first).mul(common).standard()
}
