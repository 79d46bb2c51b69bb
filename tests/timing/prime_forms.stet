// A prime has to take about as long as others of its length, whatever its form. This draws primes
// of many forms, and limits each call to a few times what factoring an ordinary prime took.
import big { Integer }
import plane { Lattice, Point, two_squares_big }
import random { Rng }
import /integers/primality { is_prime, primes_below }
import /tests/ordinary { whole }
import ./limits { limited, time_of }

const bits = 2400

fn main() {
  var rng = random.new(1)
  limit = ordinary_time(edit rng) * 5
  Console.print("The limit is {limit}.")

  // Next to a round number, a prime leaves the same remainders as 1 or -1 does, modulo many small
  // numbers. Any search that starts with those can be led a long way.
  for (name, step) in round_numbers(bits) {
    check("k·{name} + 1", draw_prime(edit rng, bits, step, k => k.add_int(1)), limit)
    check("k·{name} - 1", draw_prime(edit rng, bits, step, k => k.sub_int(1)), limit)
  }

  // The same goes for a point next to a round one, and its norm.
  for (name, step) in round_numbers(bits / 2) {
    for lattice in Lattice.all {
      prime = draw_prime(edit rng, bits / 2, step, k => {
        Point { lattice, a: Integer.from_int(1), b: k }.norm()
      })

      check("the norm of 1 + k·{name}·{lattice.symbol}", prime, limit)
    }
  }
}

// Returns the time to factor a prime of no special form, which splits on both lattices.
fn ordinary_time(edit rng: Rng) -> Duration {
  prime = draw_prime(edit rng, bits, Integer.from_int(12), k => k.add_int(1))
  time_of(() => Lattice.all.map(lattice => whole(lattice, prime).factor())) / 2
}

fn check(name: Str, prime: Integer, limit: Duration) {
  Console.print("{name}:")
  _ = limited("two squares", limit, () => two_squares_big(prime))
  for lattice in Lattice.all {
    _ = limited("{lattice.name} circle", limit, () => lattice.points_at_big(prime))
    factored = limited("{lattice.name} factors", limit, () => whole(lattice, prime).factor())
    for factor in factored.factors {
      again = limited("factors of one of those", limit, () => factor.prime.factor())
      if again.factors != [factor] { panic("a prime isn't its own factor") }
    }
  }
}

// Returns numbers that are a little shorter than the size, in bits, and have only small factors.
fn round_numbers(size: Size) -> List<(Text, Integer)> {
  [
    ("2·3·5·7…", product(size, primes_below(size))),
    ("1·2·3·4…", product(size, List.filled_by(size, at => at + 1))),
    ("2ⁿ", product(size, List.filled(size, 2))),
    ("3ⁿ", product(size, List.filled(size, 3))),
  ]
}

// Multiplies the first of the factors, and leaves room in the size for a multiplier.
fn product(size: Size, factors: [Int]) -> Integer {
  var n = Integer.from_int(1)
  for factor in factors {
    if n.magnitude.bit_length() > size - 40 { break }
    n = n.mul_int(factor)
  }

  n
}

// Returns a prime that the form makes from a random multiple of the step, with about `size` bits.
fn draw_prime(edit rng: Rng, size: Size, step: Integer, form: fn(Integer) -> Integer) -> Integer {
  loop {
    var k = Integer.from_int(1)
    for _ in step.magnitude.bit_length()..size { k = k.shl(1).add_int(rng.below(2)) }
    n = form(k.mul(step))
    if is_prime(n.magnitude) { return n }
  }
}
