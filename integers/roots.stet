// Notices whole numbers that are powers, whose roots may be far too large to search for.

import big { Nat }
import ./naturals { nat }
import ./primality { is_prime, primes_below, trial_limit }

// Returns a number of which n is the square or a higher power, or none if there isn't one. n has to
// be above 1, and have no factor below the trial limit.
pub fn find_root(n: Nat) -> Nat? {
  // A root is above the trial limit, so each time that it's multiplied in adds this many bits.
  least_bits = trial_limit.bit_width() - 1
  for exponent in primes_below(Size(n.bit_length() / least_bits + 1)) {
    if not could_be_power(n, exponent) { continue }
    root = floor_root(n, Size(exponent))
    if root.pow(Size(exponent)) == n { return root }
  }

  none
}

// A quick test that every such power passes, and most other numbers fail. Modulo a prime
// k·exponent + 1, the kth power of such a power is 0 or 1, by Fermat's little theorem.
fn could_be_power(n: Nat, exponent: Int) -> Bool {
  var k = 2
  while not is_prime(nat(k * exponent + 1)) { k += 2 }
  left = big.pow_mod(n, nat(k), nat(k * exponent + 1)) else panic("a prime isn't zero")
  left.compare(nat(1)) <= 0
}

// Returns the root of a positive number, rounded down, by Newton's method.
fn floor_root(n: Nat, exponent: Size) -> Nat {
  require not n.is_zero(), exponent > 0

  low_bits = Size(n.bit_length().ceil_div(exponent) / 2)
  if low_bits == 0 { return nat(1) }

  // The root of n's upper half gives a start that's a little too large. Each step then goes down,
  // until it reaches the root.
  // allow(may-not-terminate): each call's root has half as many bits, rounded up.
  var root = floor_root(n.shr(Size(low_bits * exponent)), exponent).add(nat(1)).shl(low_bits)
  loop {
    other = quotient(n, root.pow(Size(exponent - 1)))
    next = quotient(root.mul(nat(exponent - 1)).add(other), nat(exponent))
    if next.compare(root) >= 0 { return root }
    root = next
  }
}

fn quotient(n: Nat, divisor: Nat) -> Nat {
  (n.div_rem(divisor) else panic("the divisor isn't zero")).quotient
}
