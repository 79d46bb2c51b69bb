// Puzzle primes of thousands of digits have to take under ten seconds a call, in a built program.
import big { Integer }
import plane { Factor, Factorization, Lattice, Point, eisenstein, two_squares_big }
import /tests/ordinary { whole }
import ./limits { limited }

fn main() {
  prime = factorial(872).add_int(1)
  check_two_squares("872! + 1", prime)
  check_triangular_circle("872! + 1", prime)
  check_square_factors("872! + 1", prime)
  check_two_squares("1477! + 1", factorial(1477).add_int(1))

  k = factorial(450).mul_int(111)
  point = Point { lattice: :triangular, a: Integer.from_int(1), b: k }
  standard = Point { lattice: :triangular, a: k, b: k.sub_int(1) }
  expected = Factorization { unit: eisenstein(1, 1), factors: [once(standard)] }
  if limited("factors of 1 + Kω", 10s, () => point.factor()) != expected {
    panic("it isn't a unit times that prime")
  }

  check_triangular_circle("K² - K + 1", point.norm())
  check_two_squares("K² - K + 1", point.norm())
}

fn check_two_squares(name: Str, prime: Integer) {
  ways = limited("two squares of {name}", 10s, () => two_squares_big(prime))
  [(a, b)] = ways else panic("there isn't just one way")
  if a.mul(a).add(b.mul(b)) != prime { panic("the squares don't add up") }
}

fn check_triangular_circle(name: Str, prime: Integer) {
  circle = limited("circle of {name}", 10s, () => Lattice.triangular.points_at_big(prime))
  if circle.size != 12 { panic("there aren't 12 points") }
}

fn check_square_factors(name: Str, prime: Integer) {
  point = whole(:square, prime)
  factored = limited("factors of {name}", 10s, () => point.factor())
  if factored.factors.map(factor => factor.exponent) != [1, 1] { panic("there aren't two primes") }

  for factor in factored.factors {
    again = limited("factors of one of those", 10s, () => factor.prime.factor())
    if again.factors != [factor] { panic("a prime isn't its own factor") }
  }
}

fn once(prime: Point) -> Factor { Factor { prime, exponent: 1 } }

fn factorial(n: Int) -> Integer {
  var product = Integer.from_int(1)
  for k in 2..=n { product = product.mul_int(k) }
  product
}
