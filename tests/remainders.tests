import plane { DivisionByZero, Lattice, eisenstein, gaussian }
import ./inputs { grid, nonzero_grid }
import ./model { spot }

expect gaussian(2, 0).remainders().map(point => "{point}") == ["0", "1", "i", "1 + i"]
expect gaussian(0, -1).remainders().list() == [gaussian(0, 0)]
expect eisenstein(0, 0).remainders() fails DivisionByZero {}

test "the remainders modulo 3 + ω are a hexagon and its center" {
  expected = Lattice.triangular.units() + [eisenstein(0, 0)]
  expect Set.of(eisenstein(3, 1).remainders().list()) == Set.of(expected)
}

test "the remainders come in a fixed order" {
  expect "{eisenstein(4, 2).remainders().list()}"
    == "[0, 1, 2ω, 1 + 2ω, 2 + 2ω, -1, ω, 1 + ω, 2 + ω, -1 - ω, -ω, -1 + ω]"
  expect "{gaussian(-2, -2).remainders().list()}" == "[0, 1, -2i, -1, i, -1 - i, -i, 1 - i]"
}

test "a finished iterator stays finished, and a copy keeps its own place" {
  var original = gaussian(2, 0).remainders()
  expect original.next() == gaussian(0, 0)
  var copied = copy original
  for (a, b) in [(1, 0), (0, 1), (1, 1)] { expect original.next() == gaussian(a, b) }
  expect original.next() is none
  expect original.next() is none
  expect copied.next() == gaussian(1, 0)
}

test "every point is congruent to just one listed remainder, which is the one that it leaves" {
  lattice = each(Lattice.all)
  for modulus in nonzero_grid(lattice, 4) {
    remainders = modulus.remainders().list()
    expect remainders.size == spot(modulus).norm() and remainders[0].is_zero()
    for x in grid(lattice, 5) {
      congruent = remainders.filter(listed => spot(modulus).divides(spot(x).minus(spot(listed))))
      expect congruent == [x.div_rem(modulus).remainder]
    }
  }
}

test "a modulus with too many remainders to store can still be stepped through" {
  expect gaussian(Int.max_value(), Int.min_value()).remainders().get(3) == gaussian(3, 0)
}
