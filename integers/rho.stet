// Pollard's rho method, in Brent's form. It finds a prime factor p in about √p steps.

import big { Nat }
import ./modular { Modulus, Residue }
import ./naturals { nat }

// A gcd costs far more than a step, so this many steps share one.
const batch_size = 128

// This reaches factors of about nine digits. Beyond that, elliptic curves are faster.
const longest_lap = 1 << 14

// Returns a divisor of an odd composite number, other than 1 and the number itself, or none if its
// factors are too large to be found quickly.
pub fn find_divisor(n: Nat) -> Nat? {
  var ring = Modulus.new(n), increment = 1
  loop {
    divisor = try walk(edit ring, ring.residue(increment))
    if divisor != n { return divisor }
    increment += 1
  }
}

// Repeats x → x² + increment until x meets an earlier value modulo some factor, and returns that
// factor. It's the whole modulus if that happens for every prime at the same step.
fn walk(edit ring: Modulus, increment: Residue) -> Nat? {
  var x = ring.residue(2), lap = batch_size
  while lap <= longest_lap {
    marker = copy x
    for _ in 0..lap by batch_size {
      var replay = x, product = ring.residue(1)
      for _ in 0..batch_size {
        x = step(edit ring, x, increment)
        product = ring.mul(product, ring.sub(copy x, marker))
      }

      if ring.common_factor(product) == nat(1) { continue }

      // The batch may have met several factors, so this goes back for the first.
      loop {
        replay = step(edit ring, replay, increment)
        divisor = ring.common_factor(ring.sub(copy replay, marker))
        if divisor != nat(1) { return divisor }
      }
    }

    lap *= 2
  }

  none
}

fn step(edit ring: Modulus, take x: Residue, increment: Residue) -> Residue {
  ring.add(ring.square(x), increment)
}
