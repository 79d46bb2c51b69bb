import big { Integer }
import plane { Lattice, eisenstein, gaussian }
import ./inputs { Pair, grid }
import ./model { Spot, spot }

expect gaussian(0, 1).mul(gaussian(0, 1)) == gaussian(-1, 0)
expect eisenstein(0, 1).mul(eisenstein(0, 1)) == eisenstein(-1, -1)
expect gaussian(3, 4).norm().to_int() == 25
expect eisenstein(3, 1).norm().to_int() == 7

test "arithmetic agrees with that of complex numbers" {
  points = grid(each(Lattice.all), 3)
  for x in points {
    expect x.norm().to_int() == spot(x).norm()
    expect spot(x.conjugate()) == Spot { ..spot(x), y: -spot(x).y }
    expect x.add(x.neg()).is_zero()
    for y in points {
      expect spot(x.mul(y)) == spot(x).times(spot(y))
      expect spot(x.sub(y)) == spot(x).minus(spot(y))
      expect x.sub(y).add(y) == x
    }
  }
}

test "the norms of large points multiply" (lattice: Lattice, x: Pair, y: Pair) {
  expect x.on(lattice).mul(y.on(lattice)).norm() == x.on(lattice).norm().mul(y.on(lattice).norm())
}

test "a power is a repeated product" (lattice: Lattice, pair: Pair) {
  var product = lattice.point(1, 0)
  for exponent in 0..12 {
    expect pair.on(lattice).pow(exponent) == product
    product = product.mul(pair.on(lattice))
  }
}

test "the ends of an Int's range don't overflow" {
  corner = gaussian(Int.min_value(), Int.min_value())
  expect corner.to_ints() == (Int.min_value(), Int.min_value())
  expect corner.neg().to_ints() is none
  expect corner.norm() == Integer.from_int(2).pow(127)
  expect "{corner.mul(corner)}" == "170141183460469231731687303715884105728i"
}

test "points print as they're written by hand" {
  printed = [(0, 0), (-7, 0), (0, 1), (0, -1), (0, -2), (3, 1), (-3, -12)].map(
    ((a, b)) => "{gaussian(a, b)}"
  )
  expect printed == ["0", "-7", "i", "-i", "-2i", "3 + i", "-3 - 12i"]
  expect "{eisenstein(2, -1)}" == "2 - ω"
}
