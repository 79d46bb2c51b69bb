import plane { Division, DivisionByZero, Lattice, Point, eisenstein, gaussian }
import ./inputs { Pair, grid }
import ./known { integer }
import ./model { spot }
import ./ordinary { whole }

fn answer(quotient: Point, remainder: Point) -> Division { Division { quotient, remainder } }

fn overshoots(x: Point, quotient: Point, divisor: Point) -> Bool {
  quotient.mul(divisor).norm().compare(x.norm()) > 0
}

test "whole numbers round toward zero, where div_rem takes the nearest" {
  lattice = each(Lattice.all)
  (x, ten) = (lattice.point(19, 0), lattice.point(10, 0))
  expect x.div_rem_inward(ten) == answer(lattice.point(1, 0), lattice.point(9, 0))
  expect x.neg().div_rem_inward(ten) == answer(lattice.point(-1, 0), lattice.point(-9, 0))
  expect x.div_rem(ten) == answer(lattice.point(2, 0), lattice.point(-1, 0))
}

test "a nearest quotient that doesn't overshoot is kept" {
  (x, divisor, expected) = each(
    (gaussian(27, -23), gaussian(8, 1), answer(gaussian(3, -3), gaussian(0, -2))),
    (gaussian(7, 4), gaussian(2, -1), answer(gaussian(2, 3), gaussian(0, 0))),
    (eisenstein(10, -4), eisenstein(3, 1), answer(eisenstein(2, -3), eisenstein(1, 0))),
  )
  expect x.div_rem_inward(divisor) == expected and x.div_rem(divisor) == expected
}

expect gaussian(47, 16).div_rem(gaussian(10, 0)).quotient == gaussian(5, 2)
expect gaussian(47, 16).div_rem_inward(gaussian(10, 0)) == answer(gaussian(4, 2), gaussian(7, -4))

expect eisenstein(20, 7).div_rem_inward(eisenstein(3, 1))
  == answer(eisenstein(6, 0), eisenstein(2, 1))

expect eisenstein(-13, 8).div_rem_inward(eisenstein(5, 2))
  == answer(eisenstein(-1, 3), eisenstein(-2, 1))

test "exactly as far from the origin is fine" {
  expect gaussian(4, 3).div_rem_inward(gaussian(5, 0)) == answer(gaussian(1, 0), gaussian(-1, 3))
}

test "a tie goes to the smaller b, and then the smaller a" {
  ten = gaussian(10, 0)
  expect gaussian(36, 36).div_rem_inward(ten) == answer(gaussian(4, 3), gaussian(-4, 6))
  expect gaussian(-36, -36).div_rem_inward(ten) == answer(gaussian(-3, -4), gaussian(-6, 4))
  expect eisenstein(7, -7).div_rem_inward(eisenstein(4, 0))
    == answer(eisenstein(1, -2), eisenstein(3, 1))
}

test "a point that's smaller than the divisor is all remainder" {
  (x, divisor) = each(
    (gaussian(3, 3), gaussian(5, 0)),
    (eisenstein(2, 0), eisenstein(3, 1)),
    (gaussian(0, 0), gaussian(5, 0)),
    (eisenstein(0, 0), eisenstein(5, 0)),
  )
  expect x.div_rem_inward(divisor) == answer(x.lattice.point(0, 0), x)
}

test "a divisor of zero fails" {
  lattice = each(Lattice.all)
  expect lattice.point(each(0, 5), 0).div_rem_inward(lattice.point(0, 0)) fails DivisionByZero {}
}

test "the least overshoot counts, however large the numbers are" {
  n = integer("10").pow(each(30, 300))
  x = Point { lattice: :square, a: n.mul(n).mul_int(3).sub_int(1), b: n.mul(n).mul_int(4) }
  quotient = Point { lattice: :square, a: n.mul_int(3).sub_int(1), b: n.mul_int(4) }
  expect x.div_rem_inward(whole(:square, n)) == answer(quotient, whole(:square, n.sub_int(1)))
  expect whole(:triangular, n.mul_int(5).sub_int(1)).div_rem_inward(whole(:triangular, n))
    == answer(eisenstein(4, 0), whole(:triangular, n.sub_int(1)))
}

test "the remainder stays smaller than the divisor, even if the quotient then has to overshoot" {
  // The quotient i would leave 5 + 9i, whose norm is 106.
  expect gaussian(5, 19).div_rem_inward(gaussian(10, 0)) == answer(gaussian(0, 2), gaussian(5, -1))

  // Here it would leave 7 + 24i, which is exactly as large as the divisor.
  expect gaussian(7, 49).div_rem_inward(gaussian(25, 0)) == answer(gaussian(0, 2), gaussian(7, -1))

  // A norm of 97 is small enough.
  expect gaussian(4, 19).div_rem_inward(gaussian(10, 0)) == answer(gaussian(0, 1), gaussian(4, 9))
}

test "a point at the rim of a round pattern can overshoot" {
  (x, step, expected) = each(
    (gaussian(295, 54), gaussian(100, 0), answer(gaussian(3, 1), gaussian(-5, -46))),
    (gaussian(99, -5), gaussian(10, 0), answer(gaussian(10, -1), gaussian(-1, 5))),
  )
  expect x.div_rem_inward(step) == expected and overshoots(x, expected.quotient, step)
}

// Snaps a round pattern to a square grid. Returns how many points it has, how many of them move
// outward, and how many leave it.
fn snap_counts(step: Int, radius: Int) -> (Int, Int, Int) {
  var total = 0, outward = 0, outside = 0
  for x in grid(:square, radius) {
    if spot(x).norm() > radius * radius { continue }
    snapped = x.sub(x.div_rem_inward(gaussian(step, 0)).remainder)
    total += 1
    if spot(snapped).norm() > spot(x).norm() { outward += 1 }
    if spot(snapped).norm() > radius * radius { outside += 1 }
  }

  (total, outward, outside)
}

// README.md gives these figures.
test "how many points move outward depends on the step" {
  set_time_limit(120s)
  expect snap_counts(step: 10, radius: 100) == (31_417, 96, 4)
  expect snap_counts(step: 100, radius: 300) == (282_697, 2760, 484)
}

test "the quotient is the one that a search of them all finds, unless that leaves too much" {
  lattice = each(Lattice.all)
  divisor = lattice.point(each(2, -3, 5, 10), each(0, -1, 2))

  // No quotient outside this grid can avoid overshooting.
  reach = 3 * spot(divisor).norm().isqrt()
  quotients = grid(lattice, 7).map(spot)
  for x in grid(lattice, reach) {
    wanted = spot(x).inward_quotient(spot(divisor), quotients)
    left = spot(x).minus(wanted.times(spot(divisor)))
    division = x.div_rem_inward(divisor)
    if left.norm() < spot(divisor).norm() {
      expect spot(division.quotient) == wanted and spot(division.remainder) == left
    } else {
      expect lattice == :square and division == x.div_rem(divisor)
    }
  }
}

test "large points divide" (lattice: Lattice, x: Pair, y: Pair, z: Pair) {
  (dividend, divisor) = (x.on(lattice).mul(z.on(lattice)), y.on(lattice))
  if divisor.is_zero() {
    expect dividend.div_rem_inward(divisor) fails DivisionByZero {}
    return
  }

  (division, nearest) = (dividend.div_rem_inward(divisor), dividend.div_rem(divisor))
  expect division.quotient.mul(divisor).add(division.remainder) == dividend
  expect division.remainder.norm().compare(divisor.norm()) < 0
  if not overshoots(dividend, nearest.quotient, divisor) { expect division == nearest }
  if overshoots(dividend, division.quotient, divisor) {
    expect lattice == :square and division == nearest
  }
}
