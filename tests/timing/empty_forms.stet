// An empty circle has to take about as long as factoring its number, at most. This draws numbers
// whose circles would be costly, but for one prime that leaves them empty.
import big { Integer }
import plane { Lattice, two_squares_big }
import random { Rng }
import /integers/factors { prime_powers }
import /integers/primality { primes_below }
import /tests/ordinary { splitting_modulus, splitting_primes_below }
import ./limits { limited, time_of }

const bits = 30_000

fn main() {
  var rng = random.new(1)
  for lattice in Lattice.all {
    modulus = splitting_modulus(lattice)
    for reach in [20, 1000, 20_000] {
      primes = primes_below(Size(reach))
      inert = primes.filter(prime => prime % modulus == modulus - 1)
      splitting = splitting_primes_below(lattice, Size(reach))

      // The rest of the number is a few high powers or many low ones, and may be of any primes.
      for count in [1, 2, 10, 1000] {
        for others in [copy splitting, copy primes] {
          spoiler = rng.choice(inert) else panic("some prime is inert")
          rest = draw_product(edit rng, others.filter(prime => prime != spoiler), count)
          n = rest.mul(Integer.from_int(spoiler).pow(Size(1 + 2 * rng.below(3))))
          check("{lattice.name}, {count} of {others.size} primes, and {spoiler}", lattice, n)
        }
      }
    }
  }
}

fn check(name: Str, lattice: Lattice, n: Integer) {
  // A shorter time than this couldn't be measured reliably.
  limit = max(time_of(() => prime_powers(n.magnitude)) * 4, 100ms)
  Console.print("{name}, within {limit}:")
  if limited("circle", limit, () => lattice.points_at_big(n)) != [] { panic("it has a point") }
  if lattice == :square and limited("two squares", limit, () => two_squares_big(n)) != [] {
    panic("it has a pair")
  }
}

// Returns a number of about `bits` bits, as a product of this many powers of random primes.
fn draw_product(edit rng: Rng, primes: [Int], count: Int) -> Integer {
  var n = Integer.from_int(1)
  for _ in 0..count {
    prime = rng.choice(primes) else panic("there are primes")
    n = n.mul(Integer.from_int(prime).pow(Size(bits / count / prime.bit_width())))
  }

  n
}
