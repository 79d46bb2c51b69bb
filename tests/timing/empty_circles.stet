// The empty circles of very long numbers have to take under ten seconds, in a built program.
import big { Integer }
import plane { Lattice, two_squares_big }
import ./limits { limited }

fn main() {
  n = Integer.from_int(10).pow(100_000).mul_int(3)
  if limited("square circle of 3·10¹⁰⁰⁰⁰⁰", 10s, () => Lattice.square.points_at_big(n)) != [] {
    panic("it has a point")
  }

  if limited("two squares of 3·10¹⁰⁰⁰⁰⁰", 10s, () => two_squares_big(n)) != [] {
    panic("it has a pair")
  }

  m = Integer.from_int(7).pow(50_000).mul_int(2)
  if limited("triangular circle of 2·7⁵⁰⁰⁰⁰", 10s, () => Lattice.triangular.points_at_big(m))
      != [] {
    panic("it has a point")
  }
}
