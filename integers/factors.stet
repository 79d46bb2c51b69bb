// Factors whole numbers into primes.

part proofs/factors

import big { Nat }
import ./curves
import ./naturals { exact_quotient, nat }
import ./primality { is_prime, is_reliable_for, small_primes }
import ./rho
import ./roots
import ./theory

pub data PrimePower { prime: Nat, exponent: Size }

pub spec fn PrimePower.value(self) -> Int { big.power(@prime.value(), @exponent) }

pub spec fn product(powers: [PrimePower]) -> Int {
  last = powers.last() else return 1
  product(powers[..powers.size - 1]) * last.value()
}

pub spec fn is_increasing(powers: [PrimePower]) -> Bool {
  every i in 0..powers.size {
    every j in 0..i { powers[j].prime.value() < powers[i].prime.value() }
  }
}

pub spec fn are_prime(powers: [PrimePower]) -> Bool {
  every power in powers { theory.is_prime(power.prime.value()) }
}

// Returns the prime factors of n, smallest first.
pub fn prime_powers(n: Nat) -> List<PrimePower> {
  require not n.is_zero()
  claim product(result) == n.value()
  claim is_increasing(result)
  claim if is_reliable_for(n.value()) { are_prime(result) }

  proof primality.small_primes_are_prime()
  var powers = List<PrimePower>(), rest = n
  for prime in small_primes {
    // Both loops move one prime at a time from `rest` to `powers`.
    invariant is_partly_factored(n.value(), powers, rest.value()) and are_prime(powers)

    if rest.compare(nat(prime * prime)) < 0 { break }
    if divide_out(edit rest, nat(prime)) is some(power) { powers.push(power) }
  }

  var parts: List<Nat> = [rest]
  while rest != nat(1) {
    invariant is_partly_factored(n.value(), powers, rest.value())
    invariant if is_reliable_for(n.value()) { are_prime(powers) }

    spec before = rest.value()
    prime = take_prime(edit parts)
    power = divide_out(edit rest, prime) else panic("a factor divides its number")
    proof one_more_power(n.value(), powers, before, power, rest.value())
    powers.push(power)
  }

  spec unsorted = powers
  powers.sort_with((x, y) => x.prime.compare(y.prime) < 0)
  proof order_keeps_the_product(powers, unsorted)
  proof permutation_distinct(powers, unsorted, power => power.prime.value())
  powers
}

// Divides by the prime as often as it can, and returns what it took out, if anything.
fn divide_out(edit n: Nat, prime: Nat) -> PrimePower? {
  claim not theory.divides(prime.value(), n.value())
  claim if result is some(power) {
    power.prime == prime and power.exponent > 0 and power.value() * n.value() == (old n).value()
  } else {
    n.value() == (old n).value()
  }

  var exponent: Size = 0
  while exact_quotient(n, prime) is some(quotient) {
    n = quotient
    exponent += 1
  }

  if exponent > 0 { PrimePower { prime, exponent } } else { none }
}

// Splits the parts until one is prime, and removes that one. The others are kept for the next call,
// so that no search is repeated. The parts share no factor, and each is either prime, or above 1
// with no factor below the trial limit.
fn take_prime(edit parts: List<Nat>) -> Nat {
  claim is_prime(result) returns _ and is_prime(result)

  loop {
    number = parts.pop() else panic("each prime that's left is in one of the parts")

    // The prime test is slow on a long number, so whatever costs less comes before it.
    if roots.find_root(number) is some(root) {
      parts.push(root)
    } else if rho.split_quickly(number) is some(smaller) {
      parts.append(smaller)
    } else if is_prime(number) {
      return number
    } else {
      parts.append(rho.split(number) else curves.split(number))
    }
  }
}
