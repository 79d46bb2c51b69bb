import plane { Lattice, eisenstein, gaussian }
import ./inputs { Pair, grid }
import ./model { spot }

expect Lattice.square.units().map(unit => "{unit}") == ["1", "i", "-1", "-i"]
expect Lattice.triangular.units().map(unit => "{unit}") == ["1", "1 + ω", "ω", "-1", "-1 - ω", "-ω"]
expect gaussian(0, 0).rotations() == [gaussian(0, 0)]

test "a standard point may lie on its sector's first edge, but not on its second" {
  expect gaussian(0, 5).standard() == gaussian(5, 0)
  expect gaussian(2, -1).standard() == gaussian(1, 2)
  expect eisenstein(5, 5).standard() == eisenstein(5, 0)
  expect eisenstein(1, -1).standard() == eisenstein(2, 1)
  expect eisenstein(0, 0).standard() == eisenstein(0, 0)
}

test "points share a standard exactly when one is a rotation of the other" {
  points = grid(each(Lattice.all), 4)
  units = points.map(spot).filter(unit => unit.norm() == 1)
  for x in points {
    expect x.is_unit() == units.has(spot(x))
    for y in points {
      is_rotation = units.any(unit => spot(x).times(unit) == spot(y))
      expect (x.standard() == y.standard()) == is_rotation
      expect x.rotations().has(y) == is_rotation
    }
  }
}

test "a large point's rotations share one of them as their standard" (
  lattice: Lattice,
  pair: Pair,
) {
  rotations = pair.on(lattice).rotations()
  standard = rotations[0].standard()
  expect rotations.has(standard) and rotations.all(point => point.standard() == standard)
}
