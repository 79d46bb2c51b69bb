import random
import ./primality

fn by_trial(n: Int) -> List<PrimePower> {
  var powers = List<PrimePower>(), rest = n
  for divisor in 2..=n.isqrt() {
    var exponent: Size = 0
    while rest % divisor == 0 {
      rest /= divisor
      exponent += 1
    }

    if exponent > 0 { powers.push(PrimePower { prime: nat(divisor), exponent }) }
  }

  if rest > 1 { powers.push(PrimePower { prime: nat(rest), exponent: 1 }) }
  powers
}

fn factored(digits: Str) -> Text {
  n = Nat.parse_decimal(digits) else panic("not a number")
  prime_powers(n).map(power => "{power.prime}^{power.exponent}").join(" ")
}

test "it agrees with trial division" {
  start = each(1, 993_500, 1_018_000, 10_000_000_000)
  for n in start..start + 1000 { expect prime_powers(nat(n)) == by_trial(n) }
}

test "products of primes just past the small ones come apart" {
  primes = primality.primes_below(1100).filter(prime => prime > 990)
  for p in primes {
    for q in primes {
      for n in [p * q, p * p * q] { expect prime_powers(nat(n)) == by_trial(n) }
    }
  }
}

expect factored("18446744073709551615") == "3^1 5^1 17^1 257^1 641^1 65537^1 6700417^1"
expect factored("18446744073709551617") == "274177^1 67280421310721^1"
expect factored("18446743979220271189") == "4294967279^1 4294967291^1"
expect factored("1000000021000000147000000343") == "1000000007^3"

expect factored("383123885216472214589586755549637256619304505646776321")
  == "618970019642690137449562111^2"

expect factored("340282366920938463463374607431768211457")
  == "59649589127497217^1 5704689200685129054721^1"

fn next_prime(start: Int) -> Nat {
  var n = start
  while not is_prime(nat(n)) { n += 1 }
  nat(n)
}

// A search may meet several primes at once, or just part of a prime's power.
test "a product of known powers comes apart, whichever search finds each prime" {
  var rng = random.new(each(0..60)), expected = List<PrimePower>(), n = nat(1), start = 1000
  gap = 10.pow(1 + rng.below(10))
  for _ in 0..2 + rng.below(6) {
    power = PrimePower {
      prime: next_prime(start + rng.below(gap)),
      exponent: Size(1 + rng.below(4)),
    }

    start = Int(power.prime.to_u64() else never) + 1
    n = n.mul(power.prime.pow(power.exponent))
    expected.push(power)
  }

  expect prime_powers(n) == expected
}
