import plane { Condition, DivisionByZero, Lattice, Point, Solutions, eisenstein, gaussian }
import ./inputs { Pair, grid, nonzero_grid }
import ./model { spot }

fn condition(coefficient: Point, target: Point, modulus: Point) -> Condition {
  Condition { coefficient, target, modulus }
}

fn leaves(target: Point, modulus: Point) -> Condition {
  condition(target.lattice.point(1, 0), target, modulus)
}

test "conditions have the same solution in any order" {
  var conditions = [
    leaves(gaussian(1, 0), gaussian(2, 1)),
    leaves(gaussian(0, 1), gaussian(3, 0)),
    leaves(gaussian(2, 0), gaussian(3, 2)),
  ]
  conditions.swap(0, each(0, 1, 2))
  conditions.swap(1, each(1, 2))
  expect Lattice.square.solve(conditions)
    == Solutions { solution: gaussian(12, -2), period: gaussian(12, 21) }
}

test "moduli may share a factor" {
  first = leaves(gaussian(1, 0), gaussian(4, 0))
  expect Lattice.square.solve([first, leaves(gaussian(3, 2), gaussian(6, 0))])
    == Solutions { solution: gaussian(-3, -4), period: gaussian(12, 0) }
  expect Lattice.square.solve([first, leaves(gaussian(2, 0), gaussian(6, 0))]) is none
}

test "a modulus of zero fails, even after conditions that can't be met" {
  conditions = [(1, 4), (2, 6), (1, 0)].map(((b, m)) => leaves(gaussian(b, 0), gaussian(m, 0)))
  expect Lattice.square.solve(conditions) fails DivisionByZero {}
}

test "a coefficient may share a factor with its modulus" {
  (lattice, modulus) = (Lattice.triangular, eisenstein(0, 6))
  expect lattice.solve([condition(eisenstein(2, 1), eisenstein(3, 0), modulus)])
    == Solutions { solution: eisenstein(-1, 1), period: eisenstein(4, 2) }
  expect lattice.solve([condition(eisenstein(2, 1), eisenstein(1, 0), modulus)]) is none

  both = [
    condition(eisenstein(2, 0), eisenstein(4, 2), modulus),
    leaves(eisenstein(1, 0), eisenstein(3, 1)),
  ]
  expect lattice.solve(both) == Solutions { solution: eisenstein(2, -2), period: eisenstein(9, 3) }
}

test "every point meets an empty list, and a coefficient of zero allows every point or none" {
  (lattice, zero, modulus) = (Lattice.triangular, eisenstein(0, 0), eisenstein(3, 1))
  everything = Solutions { solution: zero, period: eisenstein(1, 0) }
  expect lattice.solve([]) == everything
  expect lattice.solve([condition(zero, eisenstein(6, 2), modulus)]) == everything
  expect lattice.solve([condition(zero, eisenstein(1, 0), modulus)]) is none
}

// Compares the answer with a search of the points, which have to include a solution if there is
// one.
fn expect_search_agrees(lattice: Lattice, conditions: [Condition], points: [Point]) {
  spots = conditions.map(c => (spot(c.coefficient), spot(c.target), spot(c.modulus)))
  met = points.map(spot).filter(x => spots.all(((a, b, m)) => a.times(x).is_congruent(b, m)))
  Solutions { solution, period } = lattice.solve(conditions) else {
    expect met.is_empty()
    return
  }

  expect not met.is_empty()
  expect met == points.map(spot).filter(x => x.is_congruent(spot(solution), spot(period)))
  expect period.standard() == period and solution.div_rem(period).remainder == solution
}

test "one condition has the solutions that a search finds" {
  lattice = each(Lattice.all)
  points = grid(lattice, 4)
  for modulus in nonzero_grid(lattice, 2) {
    for coefficient in grid(lattice, 2) {
      for target in grid(lattice, 2) {
        expect_search_agrees(lattice, [condition(coefficient, target, modulus)], points)
      }
    }
  }
}

type Small = Int where -3 <= it <= 3
data SmallCondition { a: (Small, Small), b: (Small, Small), m: (Small, Small) }

test "three conditions have the solutions that a search finds" (
  lattice: Lattice,
  drawn: [SmallCondition; 3],
  x: (Small, Small),
  is_met: Bool,
) {
  conditions = drawn.map(c => {
    (a, b, m) =
      (lattice.point(c.a.0, c.a.1), lattice.point(c.b.0, c.b.1), lattice.point(c.m.0, c.m.1))

    // Random targets seldom agree, so some runs choose them for x to meet.
    condition(a, if is_met { a.mul(lattice.point(x.0, x.1)).add(b.mul(m)) } else { b }, m)
  })

  if conditions.any(c => c.modulus.is_zero()) {
    expect lattice.solve(conditions) fails DivisionByZero {}
    return
  }

  // The product of the moduli is a period, so a solution is nearer than that to the origin.
  var norm = 1
  for c in conditions { norm *= spot(c.modulus).norm() }
  expect_search_agrees(lattice, conditions, grid(lattice, norm.isqrt()))
}

test "large conditions that a point meets lead back to it" (
  lattice: Lattice,
  pair: Pair,
  shared: Pair,
  drawn: [(Pair, Pair); 3],
) {
  x = pair.on(lattice)
  conditions = drawn.map(
    ((a, m)) => condition(
      a.on(lattice),
      a.on(lattice).mul(x),
      m.on(lattice).mul(shared.on(lattice)),
    )
  )
  if conditions.any(c => c.modulus.is_zero()) { return }

  Solutions { solution, period } = lattice.solve(conditions) else panic("x meets them")
  expect solution == x.div_rem(period).remainder
  expect conditions.all(c => c.modulus.divides(c.coefficient.mul(period)))
}
