import plane { DivisionByZero, Lattice, eisenstein, gaussian }
import ./model { grid, spot }

expect gaussian(2, 0).remainders().map(point => "{point}") == ["0", "1", "i", "1 + i"]
expect gaussian(0, -1).remainders().list() == [gaussian(0, 0)]
expect eisenstein(0, 0).remainders() fails DivisionByZero {}

test "the remainders modulo 3 + ω are a hexagon and its center" {
  expected = Lattice.triangular.units() + [eisenstein(0, 0)]
  expect Set.of(eisenstein(3, 1).remainders().list()) == Set.of(expected)
}

test "every point is congruent to just one listed remainder, which is the one that it leaves" {
  lattice = each(Lattice.all)
  for modulus in grid(lattice, 4).filter(point => not point.is_zero()) {
    remainders = modulus.remainders().list()
    expect remainders.size == spot(modulus).norm() and remainders[0].is_zero()
    for x in grid(lattice, 5) {
      congruent = remainders.filter(listed => spot(modulus).divides(spot(x).minus(spot(listed))))
      expect congruent == [x.div_rem(modulus).remainder]
    }
  }
}

test "a modulus with too many remainders to store can still be stepped through" {
  expect gaussian(Int.max_value(), Int.min_value()).remainders().get(3) == gaussian(3, 0)
}
