// Tells prime whole numbers from composite ones.

import big { Nat }
import ./naturals { exact_sqrt, modulo, nat, small_modulo }
import ./theory

// The primes below this are tried as divisors before anything slower.
pub const trial_limit = 1000

pub const small_primes: List<Int> = primes_below(trial_limit)

const small_primes_product: Nat = product_of(small_primes)

fn product_of(factors: [Int]) -> Nat {
  var product = nat(1)
  for factor in factors { product = product.mul(nat(factor)) }
  product
}

pub proof fn small_primes_are_prime() {
  claim every prime in small_primes { theory.is_prime(prime) }
}

// The sieve of Eratosthenes.
pub fn primes_below(limit: Size) -> List<Int> {
  var primes = List<Int>(), is_composite = List.filled(limit, false)
  for n in 2..limit {
    if is_composite[n] { continue }
    primes.push(n)
    for k in n..limit.ceil_div(n) { is_composite[k * n] = true }
  }

  primes
}

// Whether no composite divisor of a positive n fools `is_prime`. No number is known for which this
// is false.
pub spec fn is_reliable_for(n: Int) -> Bool {
  every divisor: Nat {
    if n > 0 and theory.divides(divisor.value(), n) and is_prime(divisor) returns true {
      theory.is_prime(divisor.value())
    }
  }
}

pub proof fn is_reliable_for_divisor(n: Int, part: Int, rest: Int) {
  require n > 0, n == rest * part
  claim if is_reliable_for(n) { is_reliable_for(part) }
}

// The Baillie-PSW test. It accepts every prime. It's known to accept no composite below 2^64, and
// nobody has found a larger one that it does accept.
pub fn is_prime(n: Nat) -> Bool {
  claim if result { n.value() >= 2 }

  if n.to_u64() is some(word) and word < trial_limit * trial_limit {
    small = Int(word)
    return small >= 2 and small_primes.all(prime => prime * prime > small or small % prime != 0)
  }

  if n.gcd(small_primes_product) != nat(1) { return false }
  passes_miller_rabin(n) and exact_sqrt(n) is none and passes_lucas(n)
}

// The strong test to base 2, for an odd n above 2.
fn passes_miller_rabin(n: Nat) -> Bool {
  minus_one = n.checked_sub(nat(1)) else panic("n is above 2")
  (odd, twos) = without_twos(minus_one)
  var x = big.pow_mod(nat(2), odd, n) else panic("n isn't zero")
  if x == nat(1) { return true }

  for _ in 0..twos {
    if x == minus_one { return true }
    x = modulo(x.mul(x), n)
  }

  false
}

// The extra strong Lucas test, for an odd n above 3 that isn't a square. It follows the sequence
// V(0) = 2, V(1) = p, V(k + 1) = p·V(k) - V(k - 1), for the first p from 3 that suits n.
fn passes_lucas(n: Nat) -> Bool {
  var p = 3
  while jacobi(p * p - 4, n) == 1 { p += 1 }

  // A symbol of 0 means that n shares a factor with p + 2, and a prime n could only be p + 2.
  if jacobi(p * p - 4, n) == 0 { return n == nat(p + 2) }

  // V(2k) = V(k)² - 2, and V(2k + 1) = V(k)·V(k + 1) - p.
  minus_two = negated(2, n)
  minus_p = negated(p, n)
  (odd, twos) = without_twos(n.add(nat(1)))
  var v = nat(2), v_next = nat(p)
  for bit in reverse 0..odd.bit_length() {
    middle = modulo(v.mul(v_next).add(minus_p), n)
    if odd.has_bit(bit) {
      v = middle
      v_next = modulo(v_next.mul(v_next).add(minus_two), n)
    } else {
      v = modulo(v.mul(v).add(minus_two), n)
      v_next = middle
    }
  }

  // The companion sequence U is zero exactly where p·V(k) = 2·V(k + 1).
  is_u_zero = modulo(v.mul(nat(p)), n) == modulo(v_next.shl(1), n)
  if is_u_zero and (v == nat(2) or v == minus_two) { return true }

  for _ in 1..twos {
    if v.is_zero() { return true }
    v = modulo(v.mul(v).add(minus_two), n)
  }

  false
}

// The Jacobi symbol (a / n), for a positive a and an odd n.
pub fn jacobi(a: Int, n: Nat) -> Int {
  // It depends only on n modulo 4a, which is still odd.
  var top = a, bottom = small_modulo(n, 4 * a), sign = 1
  while top != 0 {
    if top % 2 == 0 {
      top /= 2
      if bottom % 8 is 3 | 5 { sign = -sign }
    } else {
      if top % 4 == 3 and bottom % 4 == 3 { sign = -sign }
      swap(edit top, edit bottom)
      top %= bottom
    }
  }

  if bottom == 1 { sign } else { 0 }
}

// Returns the odd number and the count of twos whose product is n.
fn without_twos(n: Nat) -> (Nat, Size) {
  twos = Size(n.trailing_zeros() else panic("n isn't zero"))
  (n.shr(twos), twos)
}

// Returns a number that's congruent to -x modulo n.
fn negated(x: Int, n: Nat) -> Nat {
  n.checked_sub(modulo(nat(x), n)) else panic("a remainder is below its divisor")
}
