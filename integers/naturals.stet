// Shorthands for arithmetic on big natural numbers, where a divisor is known not to be zero.

import big { Nat }
import ./theory

pub fn nat(n: Int) -> Nat {
  require n >= 0
  claim result.value() == n

  Nat.from_u64(u64(n))
}

pub fn modulo(n: Nat, divisor: Nat) -> Nat {
  claim divisor.value() > 0 and result.value() == n.value() % divisor.value()

  division = n.div_rem(divisor) else panic("the divisor isn't zero")
  division.remainder
}

pub fn small_modulo(n: Nat, divisor: Int) -> Int {
  require divisor > 0

  Int(modulo(n, nat(divisor)).to_u64() else panic("a remainder is below its divisor"))
}

// Returns the square root, or none if n isn't a square.
pub fn exact_sqrt(n: Nat) -> Nat? {
  root = n.sqrt()
  if root.mul(root) == n { root } else { none }
}

// Returns n / divisor, or none if that isn't a whole number.
pub fn exact_quotient(n: Nat, divisor: Nat) -> Nat? {
  claim (result is not none) == theory.divides(divisor.value(), n.value())
  claim if result is some(quotient) { quotient.value() * divisor.value() == n.value() }

  division = try n.div_rem(divisor)
  if division.remainder.is_zero() { division.quotient } else { none }
}

// Returns what's left of a positive n without any of the primes that divide `other`.
pub fn without_primes_of(take n: Nat, other: Nat) -> Nat {
  var common = n.gcd(other), rest = n
  while common != nat(1) {
    rest = exact_quotient(rest, common) else panic("a gcd divides its numbers")

    // Squaring takes out a high power in a few passes.
    common = rest.gcd(common.mul(common))
  }

  rest
}
