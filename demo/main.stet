// A tour of the package. It ends by tiling the triangular lattice with remainders, which is how
// mobile networks share seven frequencies so that no two nearby cells have the same one.
import plane { Condition, Lattice, Point, eisenstein, gaussian }

fn main() {
  (x, y) = (gaussian(27, -23), gaussian(8, 1))
  division = x.div_rem(y)
  Console.print("{x} = ({division.quotient})({y}) + ({division.remainder})")
  Console.print("gcd(11 + 3i, 1 + 8i) = {gaussian(11, 3).gcd(gaussian(1, 8))}")
  Console.print("The standard rotation of {x} is {x.standard()}")
  print_divisions()

  for lattice in Lattice.all {
    Console.print("\nOn the {lattice.name} lattice:")
    Console.print("  30 = {lattice.point(30, 0).factor()}")
    Console.print("  At squared distance 13: {listed(lattice.points_at(13))}")
  }

  ways = plane.two_squares(1105).map(((a, b)) => "{a}² + {b}²")
  Console.print("\n1105 = {ways.join(" = ")}")
  print_modular()
  print_tiling(eisenstein(3, 1))
}

// The last of these has to overshoot, or its remainder wouldn't be smaller than the divisor.
fn print_divisions() {
  ten = gaussian(10, 0)
  Console.print("\nDividing by {ten}:")
  for x in [gaussian(19, 0), gaussian(47, 16), gaussian(5, 19)] {
    (nearest, inward) = (x.div_rem(ten), x.div_rem_inward(ten))
    Console.print("  {x} to the nearest is {nearest.quotient}, with {nearest.remainder} left")
    Console.print("  {x} inward is {inward.quotient}, with {inward.remainder} left")
    if inward.quotient.mul(ten).norm().compare(x.norm()) > 0 {
      Console.print("  That overshoots, since no quotient farther in leaves less than {ten}")
    }
  }
}

fn print_modular() {
  (x, seven) = (gaussian(2, 1), gaussian(7, 0))
  Console.print("\nModulo 7, the inverse of {x} is {x.inverse_mod(seven)}")
  Console.print("Modulo 7, {x} to the power -2 is {x.pow_mod(-2, seven)}")
  _ = x.inverse_mod(gaussian(5, 0)) catch plane.NoInverse(failure) {
    Console.print("Modulo 5 it has no inverse, since both are multiples of {failure.gcd}")
  }

  (first, second) = (gaussian(11, 3), gaussian(1, 8))
  plane.Combination { gcd, s, t } = first.extended_gcd(second)
  Console.print("{gcd} = ({s})({first}) + ({t})({second})")
  Console.print("lcm({first}, {second}) = {first.lcm(second)}")

  print_meeting(gaussian(3, 2))
  print_meeting(gaussian(2, 0))
}

// Finds where two patterns meet. One repeats every 4 from 1, and the other every 6 from `start`.
fn print_meeting(start: Point) {
  one = gaussian(1, 0)
  found = Lattice.square.solve([
    Condition { coefficient: one, target: one, modulus: gaussian(4, 0) },
    Condition { coefficient: one, target: start, modulus: gaussian(6, 0) },
  ])
  answer = if found is some(points) {
    "x ≡ {points.solution} (mod {points.period})"
  } else {
    "no solution"
  }

  Console.print("x ≡ 1 (mod 4) and x ≡ {start} (mod 6): {answer}")
}

fn listed(points: [Point]) -> Text { points.map(point => "{point}").join(", ") }

// Draws a hexagon of lattice points, each as its label: its remainder's position in the list.
fn print_tiling(modulus: Point) {
  remainders = modulus.remainders().list()
  Console.print("\nThe remainders modulo {modulus} are {listed(remainders)}\n")

  radius = 4
  for b in reverse -radius..=radius {
    var row = " ".repeat(Size(b.abs()))
    for a in max(-radius, b - radius)..=min(radius, b + radius) {
      row.add(" {eisenstein(a, b).label(modulus)}")
    }

    Console.print(row)
  }
}
