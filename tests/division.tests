import plane { Division, DivisionByZero, Lattice, eisenstein, gaussian }
import ./inputs { Pair, grid, nonzero_grid }
import ./model { spot }

expect gaussian(27, -23).div_rem(gaussian(8, 1))
  == Division { quotient: gaussian(3, -3), remainder: gaussian(0, -2) }

expect gaussian(1, 2).div_rem(gaussian(0, 0)) fails DivisionByZero {}
expect eisenstein(0, 0).div_rem(eisenstein(0, 0)) fails DivisionByZero {}

test "dividing by zero says what went wrong" {
  message = ("{gaussian(1, 2).div_rem(gaussian(0, 0))}") catch failure { "{failure}" }
  expect message == "can't divide by zero"
}

test "a tie goes to the quotient with the smaller coordinates" {
  expect gaussian(1, 1).div_rem(gaussian(2, 0)).quotient == gaussian(0, 0)
  expect gaussian(-1, -1).div_rem(gaussian(2, 0)).quotient == gaussian(-1, -1)
  expect eisenstein(2, 1).div_rem(eisenstein(3, 0)).quotient == eisenstein(0, 0)
}

test "no other quotient leaves a smaller remainder" {
  lattice = each(Lattice.all)
  steps = grid(lattice, 2).map(spot)
  for divisor in nonzero_grid(lattice, 4) {
    for x in grid(lattice, 5) {
      Division { quotient, remainder } = x.div_rem(divisor)
      left = spot(remainder)
      expect spot(x).minus(spot(quotient).times(spot(divisor))) == left
      expect left.norm() < spot(divisor).norm()
      expect steps.all(step => left.minus(step.times(spot(divisor))).norm() >= left.norm())
    }
  }
}

test "of the nearest quotients, the one with the smallest b wins, and then the smallest a" {
  lattice = each(Lattice.all)
  for divisor in nonzero_grid(lattice, 3) {
    for x in grid(lattice, 3) {
      quotient = x.div_rem(divisor).quotient
      nearby = grid(lattice, 1).map(step => spot(quotient.add(step)))
      best =
        nearby.min_by(other => (spot(x).minus(other.times(spot(divisor))).norm(), other.y, other.x))
      expect best == spot(quotient)
    }
  }
}

test "adding a multiple of the divisor leaves the remainder alone, even in a tie" {
  lattice = each(Lattice.all)
  for divisor in nonzero_grid(lattice, 3) {
    for x in grid(lattice, 3) {
      remainder = x.div_rem(divisor).remainder
      for step in grid(lattice, 1) {
        expect x.add(step.mul(divisor)).div_rem(divisor).remainder == remainder
      }
    }
  }
}

test "large points divide" (lattice: Lattice, x: Pair, y: Pair, z: Pair) {
  dividend = x.on(lattice).mul(z.on(lattice))
  divisor = y.on(lattice)
  if divisor.is_zero() {
    expect dividend.div_rem(divisor) fails DivisionByZero {}
    return
  }

  Division { quotient, remainder } = dividend.div_rem(divisor)
  expect quotient.mul(divisor).add(remainder) == dividend
  expect remainder.norm().compare(divisor.norm()) < 0
}
