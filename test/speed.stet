// Times the inward division and each calculation modulo a point in a built program, at the sizes
// that have to take under a second: 300 digits, and 200 conditions of three digits. Nobody could
// factor such random moduli.
import big { Integer }
import plane { Condition, Lattice, Point }
import random { Rng }

data TooSlow { name: Text, time: Duration }

fn main() {
  var rng = random.new(1)
  for lattice in Lattice.all {
    Console.print("On the {lattice.name} lattice:")
    time_inward_division(edit rng, lattice, divisor_digits: 150)
    time_inward_division(edit rng, lattice, divisor_digits: 300)
    time_single_calls(edit rng, lattice)
    time_list(edit rng, lattice, count: 200, digits: 3)
    time_list(edit rng, lattice, count: 20, digits: 300)
  }
}

// The point is just short of a multiple, so the nearest quotient overshoots and others are tried.
fn time_inward_division(edit rng: Rng, lattice: Lattice, divisor_digits: Size) {
  divisor = point(edit rng, lattice, divisor_digits)
  multiple = point(edit rng, lattice, 301 - divisor_digits).mul(divisor)
  x = lattice.units()
      .map(unit => multiple.add(unit))
      .first_where(near => is_smaller(near, multiple))
    else panic("some neighbor is nearer to the origin")

  division = timed("div_rem_inward by {divisor_digits} digits", () => x.div_rem_inward(divisor))
  if not is_smaller(division.remainder, divisor) { panic("the remainder is too large") }
}

fn is_smaller(x: Point, y: Point) -> Bool { x.norm().compare(y.norm()) < 0 }

fn time_single_calls(edit rng: Rng, lattice: Lattice) {
  (x, exponent) = (point(edit rng, lattice, 300), number(edit rng, 300).abs())
  var modulus = point(edit rng, lattice, 300)
  while not x.gcd(modulus).is_unit() { modulus = point(edit rng, lattice, 300) }

  inverse = timed("inverse_mod", () => x.inverse_mod(modulus))
  power = timed("pow_mod_big", () => inverse.pow_mod_big(exponent, modulus))
  if timed("a negative power", () => x.pow_mod_big(exponent.neg(), modulus)) != power {
    panic("the powers differ")
  }

  if timed("extended_gcd", () => x.extended_gcd(modulus)).s != inverse {
    panic("s isn't the inverse")
  }

  if timed("lcm", () => x.lcm(modulus)) != x.mul(modulus).standard() {
    panic("the lcm isn't the product")
  }

  label = timed("label", () => x.label(modulus))
  remainder = timed("remainder_at_big", () => modulus.remainder_at_big(label))
  if remainder != x.div_rem(modulus).remainder { panic("the label leads to another remainder") }
}

// The conditions are chosen for one point to meet, so that all of them have to be worked through.
fn time_list(edit rng: Rng, lattice: Lattice, count: Size, digits: Size) {
  x = point(edit rng, lattice, count * digits)
  var conditions = List<Condition>()
  for _ in 0..count {
    (coefficient, modulus) = (point(edit rng, lattice, digits), point(edit rng, lattice, digits))
    conditions.push(Condition {
      coefficient,
      target: coefficient.mul(x).div_rem(modulus).remainder,
      modulus,
    })
  }

  found = timed("{count} conditions of {digits} digits", () => lattice.solve(conditions))
    else panic("x meets them")
  if found.solution != x.div_rem(found.period).remainder { panic("the solution doesn't lead to x") }
}

fn timed<T, E>(name: Str, call: fn() -> T fails E) -> T {
  start = Clock.monotonic()
  answer = call()
  time = Clock.monotonic() - start
  Console.print("  {name}: {time}")
  if time >= 1s { fail TooSlow { name, time } }
  answer
}

fn point(edit rng: Rng, lattice: Lattice, digits: Size) -> Point {
  Point { lattice, a: number(edit rng, digits), b: number(edit rng, digits) }
}

// Returns a number of either sign, with just this many digits.
fn number(edit rng: Rng, digits: Size) -> Integer {
  var n = Integer.from_int(1 + rng.below(9))
  for _ in 1..digits { n = n.mul_int(10).add_int(rng.below(10)) }
  if rng.below(2) == 0 { n } else { n.neg() }
}
