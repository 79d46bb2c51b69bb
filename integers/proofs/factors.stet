// Taking out one prime at a time finds distinct primes, whose product doesn't depend on their
// order.

part of factors

// Whether the powers are of distinct primes, and `rest` is what's left of n without any of those.
spec fn is_partly_factored(n: Int, powers: [PrimePower], rest: Int) -> Bool {
  opaque

  product(powers) * rest == n
    and powers.all_distinct(power => power.prime.value())
    and every power in powers { not theory.divides(power.prime.value(), rest) }
}

proof fn one_more_power(n: Int, powers: [PrimePower], before: Int, power: PrimePower, rest: Int) {
  require is_partly_factored(n, powers, before), power.exponent > 0, power.value() * rest == before
  require not theory.divides(power.prime.value(), rest), n > 0
  claim is_partly_factored(n, powers + [power], rest) and theory.divides(power.prime.value(), n)

  prime = power.prime.value()
  theory.divides_with(prime, big.power(prime, power.exponent - 1) * rest, before)
}

proof fn product_without(powers: [PrimePower], at: Int) {
  require 0 <= at < powers.size
  claim product(powers) == product(powers.without(at)) * powers[at].value()

  if at < powers.size - 1 {
    front = powers[..powers.size - 1]
    product_without(front, at)
  }
}

proof fn order_keeps_the_product(powers: [PrimePower], others: [PrimePower]) {
  require is_permutation(powers, others)
  decreases powers.size
  claim product(powers) == product(others)

  if powers.last() is some(last) {
    if others.find(last) is some(at) {
      product_without(others, at)
      order_keeps_the_product(powers[..powers.size - 1], others.without(at))
    }
  }
}

proof fn other_prime_divides_no_product(prime: Int, powers: [PrimePower]) {
  require theory.is_prime(prime), are_prime(powers)
  require every power in powers { power.prime.value() != prime }
  claim product(powers) > 0 and not theory.divides(prime, product(powers))

  if powers.last() is some(last) {
    front = powers[..powers.size - 1]
    other_prime_divides_no_product(prime, front)
    theory.prime_divides_no_other_power(prime, last.prime.value(), last.exponent)
    theory.prime_divides_a_factor(prime, product(front), last.value())
  }
}

pub proof fn exponent_is_exact(powers: [PrimePower], at: Int) {
  require are_prime(powers), is_increasing(powers), 0 <= at < powers.size
  claim theory.has_exponent(product(powers), powers[at].prime.value(), powers[at].exponent)

  product_without(powers, at)
  other_prime_divides_no_product(powers[at].prime.value(), powers.without(at))
}
