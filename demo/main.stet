// A tour of the package. It ends by tiling the triangular lattice with remainders, which is how
// mobile networks share seven frequencies so that no two nearby cells have the same one.
import plane { Lattice, Point, eisenstein, gaussian }

fn main() {
  (x, y) = (gaussian(27, -23), gaussian(8, 1))
  division = x.div_rem(y)
  Console.print("{x} = ({division.quotient})({y}) + ({division.remainder})")
  Console.print("gcd(11 + 3i, 1 + 8i) = {gaussian(11, 3).gcd(gaussian(1, 8))}")
  Console.print("The standard rotation of {x} is {x.standard()}")

  for lattice in Lattice.all {
    Console.print("\nOn the {lattice.name} lattice:")
    Console.print("  30 = {lattice.point(30, 0).factor()}")
    Console.print("  At squared distance 13: {listed(lattice.points_at(13))}")
  }

  ways = plane.two_squares(1105).map(((a, b)) => "{a}² + {b}²")
  Console.print("\n1105 = {ways.join(" = ")}")
  print_tiling(eisenstein(3, 1))
}

fn listed(points: [Point]) -> Text { points.map(point => "{point}").join(", ") }

// Draws a hexagon of lattice points, and labels each with its remainder's position in the list.
fn print_tiling(modulus: Point) {
  remainders = modulus.remainders().list()
  Console.print("\nThe remainders modulo {modulus} are {listed(remainders)}\n")

  radius = 4
  for b in reverse -radius..=radius {
    var row = " ".repeat(Size(b.abs()))
    for a in max(-radius, b - radius)..=min(radius, b + radius) {
      remainder = eisenstein(a, b).div_rem(modulus).remainder
      row.add(" {remainders.find(remainder) else panic("every remainder is listed")}")
    }

    Console.print(row)
  }
}
