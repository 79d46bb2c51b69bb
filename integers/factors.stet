// Factors whole numbers into primes.

import big { Nat }
import ./curves
import ./naturals { exact_quotient, exact_sqrt, nat }
import ./primality { is_prime, small_primes }
import ./rho

pub data PrimePower { prime: Nat, exponent: Size }

// Returns the prime factors of n, smallest first.
pub fn prime_powers(n: Nat) -> List<PrimePower> {
  require not n.is_zero()

  var powers = List<PrimePower>(), rest = n
  for prime in small_primes {
    if rest.compare(nat(prime * prime)) < 0 { break }
    if divide_out(edit rest, nat(prime)) is some(power) { powers.push(power) }
  }

  while rest != nat(1) {
    prime = any_prime_factor(rest)
    powers.push(divide_out(edit rest, prime) else panic("a factor divides its number"))
  }

  powers.sort_with((x, y) => x.prime.compare(y.prime) < 0)
  powers
}

// Divides by the prime as often as it can, and returns what it took out, if anything.
fn divide_out(edit n: Nat, prime: Nat) -> PrimePower? {
  var exponent: Size = 0
  while exact_quotient(n, prime) is some(quotient) {
    n = quotient
    exponent += 1
  }

  if exponent > 0 { PrimePower { prime, exponent } } else { none }
}

// Returns a prime factor of a number that's either prime, or odd and above 1.
fn any_prime_factor(n: Nat) -> Nat {
  var factor = n
  while not is_prime(factor) {
    // Squares are common here, as squared distances, and their roots may be too large to search
    // for.
    factor = exact_sqrt(factor) else rho.find_divisor(factor) else curves.find_divisor(factor)
  }

  factor
}
