// Pollard's rho method, in Brent's form. It finds a prime factor p in about √p steps.

import big { Nat }
import ./montgomery { Modulus, Residue }
import ./naturals { nat, without_primes_of }

// A gcd costs far more than a step, so this many steps share one.
const batch_size = 128

// This reaches factors of about nine digits. Beyond that, elliptic curves are faster.
const longest_lap = 1 << 14

// Splits an odd composite number into smaller parts, which share no factor, and between them have
// just its primes. Returns none if its factors are too large to be found quickly.
pub fn split(n: Nat) -> List<Nat>? { split_within(n, longest_lap) }

// The same, but it gives up after about as much work as a prime test of n, so n may be prime.
pub fn split_quickly(n: Nat) -> List<Nat>? {
  last_lap = min(n.bit_length() / 4, longest_lap)
  if last_lap < batch_size { none } else { split_within(n, last_lap) }
}

fn split_within(n: Nat, last_lap: Int) -> List<Nat>? {
  var ring = Modulus.new(n), increment = 1
  loop {
    parts = try walk(edit ring, ring.residue(increment), last_lap)
    if parts[0] != n { return parts }
    increment += 1
  }
}

// Repeats x → x² + increment until x meets an earlier value modulo some factor, and then finishes
// that lap, since a number may have many factors of one size. Returns a part for each step that met
// any, and one for what's left. That's the whole modulus if every prime is met at the same step.
fn walk(edit ring: Modulus, increment: Residue, last_lap: Int) -> List<Nat>? {
  var x = ring.residue(2), lap = batch_size, parts = List<Nat>(), rest = ring.n
  while lap <= last_lap {
    marker = copy x
    for _ in 0..lap by batch_size {
      var replay = x, product = ring.residue(1)
      for _ in 0..batch_size {
        x = step(edit ring, x, increment)
        product = ring.mul(product, ring.sub(copy x, marker))
      }

      // The batch may have met several factors, so this goes back for each.
      var met = product.gcd(rest)
      while met != nat(1) {
        replay = step(edit ring, replay, increment)
        divisor = ring.sub(copy replay, marker).gcd(met)
        if divisor == nat(1) { continue }
        met = without_primes_of(met, divisor)
        rest = without_primes_of(rest, divisor)
        parts.push(divisor)
      }

      if rest == nat(1) { return parts }
    }

    if not parts.is_empty() { return parts + [rest] }
    lap *= 2
  }

  none
}

fn step(edit ring: Modulus, take x: Residue, increment: Residue) -> Residue {
  ring.add(ring.square(x), increment)
}
