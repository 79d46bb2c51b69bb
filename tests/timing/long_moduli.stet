// The inward division and each calculation modulo a point have to take under a second at 300
// digits, and so do 200 conditions of three digits. Nobody could factor such long random moduli.
import big { Integer }
import plane { Condition, Lattice, Point }
import random { Rng }
import ./limits { limited }

// Unoptimized code is up to four times slower, and this keeps even that within the second.
const limit = 200ms

fn main() {
  var rng = random.new(1)
  for lattice in Lattice.all {
    Console.print("On the {lattice.name} lattice:")
    check_inward_division(edit rng, lattice, divisor_digits: 150)
    check_inward_division(edit rng, lattice, divisor_digits: 300)
    check_single_calls(edit rng, lattice)
    check_list(edit rng, lattice, count: 200, digits: 3)
    check_list(edit rng, lattice, count: 20, digits: 300)
  }
}

// The point is just short of a multiple, so the nearest quotient overshoots and others are tried.
fn check_inward_division(edit rng: Rng, lattice: Lattice, divisor_digits: Size) {
  divisor = point(edit rng, lattice, divisor_digits)
  multiple = point(edit rng, lattice, 301 - divisor_digits).mul(divisor)
  x = lattice.units()
      .map(unit => multiple.add(unit))
      .first_where(near => is_smaller(near, multiple))
    else panic("some neighbor is nearer to the origin")

  division =
    limited("div_rem_inward by {divisor_digits} digits", limit, () => x.div_rem_inward(divisor))
  if not is_smaller(division.remainder, divisor) { panic("the remainder is too large") }
}

fn is_smaller(x: Point, y: Point) -> Bool { x.norm().compare(y.norm()) < 0 }

fn check_single_calls(edit rng: Rng, lattice: Lattice) {
  (x, exponent) = (point(edit rng, lattice, 300), number(edit rng, 300).abs())
  var modulus = point(edit rng, lattice, 300)
  while not x.gcd(modulus).is_unit() { modulus = point(edit rng, lattice, 300) }

  inverse = limited("inverse_mod", limit, () => x.inverse_mod(modulus))
  power = limited("pow_mod_big", limit, () => inverse.pow_mod_big(exponent, modulus))
  if limited("a negative power", limit, () => x.pow_mod_big(exponent.neg(), modulus)) != power {
    panic("the powers differ")
  }

  if limited("extended_gcd", limit, () => x.extended_gcd(modulus)).s != inverse {
    panic("s isn't the inverse")
  }

  if limited("lcm", limit, () => x.lcm(modulus)) != x.mul(modulus).standard() {
    panic("the lcm isn't the product")
  }

  label = limited("label", limit, () => x.label(modulus))
  remainder = limited("remainder_at_big", limit, () => modulus.remainder_at_big(label))
  if remainder != x.div_rem(modulus).remainder { panic("the label leads to another remainder") }
}

// The conditions are chosen for one point to meet, so that all of them have to be worked through.
fn check_list(edit rng: Rng, lattice: Lattice, count: Size, digits: Size) {
  x = point(edit rng, lattice, count * digits)
  var conditions = List<Condition>()
  for _ in 0..count {
    (coefficient, modulus) = (point(edit rng, lattice, digits), point(edit rng, lattice, digits))
    conditions.push(Condition {
      coefficient,
      target: coefficient.mul(x).div_rem(modulus).remainder,
      modulus,
    })
  }

  found = limited("{count} conditions of {digits} digits", limit, () => lattice.solve(conditions))
    else panic("x meets them")
  if found.solution != x.div_rem(found.period).remainder { panic("the solution doesn't lead to x") }
}

fn point(edit rng: Rng, lattice: Lattice, digits: Size) -> Point {
  Point { lattice, a: number(edit rng, digits), b: number(edit rng, digits) }
}

// Returns a number of either sign, with just this many digits.
fn number(edit rng: Rng, digits: Size) -> Integer {
  var n = Integer.from_int(1 + rng.below(9))
  for _ in 1..digits { n = n.mul_int(10).add_int(rng.below(10)) }
  if rng.below(2) == 0 { n } else { n.neg() }
}
