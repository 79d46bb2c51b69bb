// Roots of unity modulo a prime.
//
// Each takes one long calculation, whatever the prime, since only cheap Jacobi symbols are used to
// search for its start. Trying powers of 2, 3, 4… until one is a root would take hundreds for a
// prime such as 872! + 1, modulo which every small number is a square.

import big { Nat }
import ./montgomery { Modulus }
import ./naturals { exact_quotient, nat, small_modulo }
import ./primality { jacobi }

// Returns an x for which x² + 1 is a multiple of the prime, which has to leave 1 modulo 4.
pub fn fourth_root(prime: Nat) -> Nat {
  // By Euler's criterion, a number that isn't a square gives -1 to the power (prime - 1) / 2.
  var base = 2
  while jacobi(base, prime) == 1 { base += 1 }
  big.pow_mod(nat(base), prime.shr(2), prime) else panic("a prime isn't zero")
}

// Returns an x for which x² - x + 1 is a multiple of the prime, which has to leave 1 modulo 6.
pub fn sixth_root(prime: Nat) -> Nat { divide(sqrt_of_minus_three(prime).add(nat(1)), 2, prime) }

fn sqrt_of_minus_three(prime: Nat) -> Nat {
  // For these primes, a square to the power (prime + 1) / 4 is its own square root.
  if small_modulo(prime, 4) == 3 {
    square = prime.checked_sub(nat(3)) else panic("the prime is above 3")
    return big.pow_mod(square, prime.shr(2).add(nat(1)), prime) else panic("a prime isn't zero")
  }

  // Müller's method. If 3t² + 4 isn't a square, then in the Lucas sequence for 3t² + 2, the term
  // V((prime - 1) / 4) is t times a square root of -3. Some t below the prime always qualifies.
  var t = 1
  while jacobi(3 * t * t + 4, prime) != -1 { t += 1 }
  divide(lucas_term(3 * t * t + 2, prime.shr(2), prime), t, prime)
}

// Returns V(k) modulo an odd n, where V(0) = 2, V(1) = p and V(k + 1) = p·V(k) - V(k - 1). The
// prime test has its own loop for this, since Montgomery form would slow it on some long numbers.
fn lucas_term(p: Int, k: Nat, n: Nat) -> Nat {
  var ring = Modulus.new(n)
  (two, first) = (ring.residue(2), ring.residue(p))

  // V(2k) = V(k)² - 2, and V(2k + 1) = V(k)·V(k + 1) - p.
  var v = copy two, v_next = copy first
  for bit in reverse 0..k.bit_length() {
    if k.has_bit(bit) {
      v = ring.sub(ring.mul(v, v_next), first)
      v_next = ring.sub(ring.square(v_next), two)
    } else {
      v_next = ring.sub(ring.mul(v_next, v), first)
      v = ring.sub(ring.square(v), two)
    }
  }

  ring.to_nat(v)
}

// Returns x over a small divisor, modulo a prime that's larger than the divisor. The two share no
// factor, so each time that the prime is added, the sum leaves a new remainder modulo the divisor.
// One of the first `divisor` tries therefore leaves zero.
fn divide(take x: Nat, divisor: Int, prime: Nat) -> Nat {
  var dividend = x
  loop {
    if exact_quotient(dividend, nat(divisor)) is some(quotient) { return quotient }
    dividend = dividend.add(prime)
  }
}
