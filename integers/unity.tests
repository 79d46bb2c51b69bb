import ./naturals { modulo }
import ./primality { is_prime, primes_below }

fn expect_roots(prime: Nat) {
  if small_modulo(prime, 4) == 1 {
    x = fourth_root(prime)
    expect modulo(x.mul(x).add(nat(1)), prime).is_zero()
  }

  if small_modulo(prime, 6) == 1 {
    x = sixth_root(prime)
    expect modulo(x.mul(x).add(nat(1)), prime) == x
  }
}

test "every small prime has its roots" {
  for prime in primes_below(100_000) { expect_roots(nat(prime)) }
}

test "a prime of any few limbs has its roots" (limbs: [u64; 3]) {
  var n = Nat.from_limbs(limbs)
  while not is_prime(n) { n = n.add(nat(1)) }
  expect_roots(n)
}

test "a prime has its roots, even if every small number is a square modulo it" {
  var factorial = nat(1)
  for k in 2..=each(11, 27, 37, 41, 73, 77, 116, 154) { factorial = factorial.mul(nat(k)) }
  prime = factorial.add(nat(1))
  expect is_prime(prime)
  expect_roots(prime)
}
