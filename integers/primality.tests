fn is_prime_by_trial(n: Int) -> Bool {
  for divisor in 2..=n.isqrt() {
    if n % divisor == 0 { return false }
  }

  n >= 2
}

fn parsed(digits: Str) -> Nat { Nat.parse_decimal(digits) else panic("not a number") }

expect primes_below(26) == [2, 3, 5, 7, 11, 13, 17, 19, 23]

test "it agrees with trial division, on each side of where the method changes" {
  start = each(0, 995_000, 4_294_965_000)
  for n in start..start + 10_000 { expect is_prime(nat(n)) == is_prime_by_trial(n) }
}

test "each half of the test is fooled by just the published composites" {
  var fool_miller_rabin = List<Int>(), fool_lucas = List<Int>()
  for n in 5..11_000 by 2 {
    if exact_sqrt(nat(n)) is not none { continue }
    verdicts = (passes_miller_rabin(nat(n)), passes_lucas(nat(n)))
    if is_prime_by_trial(n) {
      expect verdicts == (true, true)
    } else {
      if verdicts.0 { fool_miller_rabin.push(n) }
      if verdicts.1 { fool_lucas.push(n) }
    }
  }

  expect fool_miller_rabin == [2047, 3277, 4033, 4681, 8321]  // OEIS A001262
  expect fool_lucas == [989, 3239, 5777, 10_877]              // OEIS A217719
}

test "composites that fool Miller-Rabin are refused" {
  n = parsed(
    each(
      "1194649",  // 1093²
      "3215031751",
      "3825123056546413051",
      "3317044064679887385961981",  // It passes for every prime base up to 41.
    )
  )

  expect passes_miller_rabin(n) and not is_prime(n)
}

test "the Mersenne primes are found" {
  exponents =
    primes_below(128).filter(e => is_prime(nat(1).shl(Size(e)).checked_sub(nat(1)) else never))
  expect exponents == [2, 3, 5, 7, 13, 17, 19, 31, 61, 89, 107, 127]
}

// Returns how far each prime within 400 of the number is from it.
fn prime_offsets(center: Nat) -> List<Int> {
  offsets = List.filled_by(800, at => at - 400)
  offsets.filter(offset => is_prime(center.to_integer().add_int(offset).magnitude))
}

// The proofs about factors and circles rest on `is_prime`. These answers are sympy's.
expect prime_offsets(nat(2).pow(64)) == [
  -363, -353, -323, -279, -257, -189, -179, -95, -83, -59, 13, 37, 51, 81, 93, 141, 307, 331, 393,
]

expect prime_offsets(nat(2).pow(128)) == [-357, -275, -237, -233, -173, -159, 51, 81, 165, 273, 385]
expect prime_offsets(nat(10).pow(100)) == [267]
