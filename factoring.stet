// Factors points into primes.

part of plane

pub data Factor { prime: Point, exponent: Size }

// A point, as a unit times powers of primes. The primes are distinct standard representatives, in
// order of norm, and then of angle.
pub data Factorization { unit: Point, factors: List<Factor> }

pub data ZeroHasNoFactorization {}

pub ZeroHasNoFactorization is Shown {
  fn text(self) -> Text { "zero can't be factored into primes" }
}

// The product of the factors' powers.
pub spec fn product(trace: Int, factors: [Factor]) -> Number {
  last = factors.last() else return algebra.one()
  others = product(trace, factors[..factors.size - 1])
  algebra.times(trace, others, algebra.power(trace, last.prime.value(), last.exponent))
}

// Whether x has the smaller norm, or the same norm and the smaller angle.
pub spec fn is_listed_before(x: Point, y: Point) -> Bool {
  x.norm_value() < y.norm_value()
    or (x.norm_value() == y.norm_value() and algebra.has_smaller_angle(x.value(), y.value()))
}

// Factors the point into primes. A unit has none. The time grows quickly with the norm's second
// largest prime factor, and also with its length (see Speed in README.md).
pub fn Point.factor(self) -> Factorization fails ZeroHasNoFactorization {
  spec trace = @lattice.trace

  claim fails == (@value() == algebra.zero())
  claim if succeeds {
    algebra.times(trace, product(trace, result.factors), result.unit.value()) == @value()
  }

  claim if succeeds { result.unit.lattice == @lattice and result.unit.is_unit() }
  claim if succeeds {
    every factor in result.factors {
      factor.prime.is_standard_on(@lattice) and factor.exponent > 0
    }
  }

  claim if succeeds {
    every i in 0..result.factors.size {
      every j in 0..i {
        is_listed_before(result.factors[j].prime, result.factors[i].prime)
      }
    }
  }

  claim if succeeds and primality.is_reliable_for(@norm_value()) {
    every factor in result.factors { algebra.is_prime(trace, factor.prime.value()) }
  }

  if @is_zero() { fail ZeroHasNoFactorization {} }

  candidates = @candidate_primes()
  var factors = List<Factor>(), rest = self
  for at, prime in candidates {
    invariant every factor in factors {
      any i in 0..at { candidates[i] == factor.prime }
    }

    invariant rest.lattice == @lattice
    invariant algebra.times(trace, product(trace, factors), rest.value()) == @value()

    exponent = rest.divide_out(prime)
    proof algebra.times_is_associative(
      trace,
      product(trace, factors),
      algebra.power(trace, prime.value(), exponent),
      rest.value(),
    )
    if exponent > 0 { factors.push(Factor { prime, exponent }) }
  }

  if not rest.is_unit() { panic("every prime factor is among the candidates") }
  Factorization { unit: rest, factors }
}

// Returns the standard primes that divide the norm, in a Factorization's order.
fn Point.candidate_primes(self) -> List<Point> {
  proved require @value() != algebra.zero()
  spec is_reliable = primality.is_reliable_for(@norm_value())

  claim every prime in result { prime.is_standard_on(@lattice) }
  claim every i in 0..result.size {
    every j in 0..i { is_listed_before(result[j], result[i]) }
  }

  claim if is_reliable {
    every prime in result { algebra.is_prime(@lattice.trace, prime.value()) }
  }

  // What the coordinates share is far easier to factor by itself than as part of the norm.
  content = @content().magnitude
  rest = exact_quotient(@norm().magnitude, content.mul(content))
    else panic("its square divides the norm")
  proof algebra.only_zero_has_no_size(@lattice.trace, @value())

  // Both numbers divide the norm, so their divisors are among the norm's.
  proof {
    (norm, shared) = (@norm_value(), content.value())
    prove rest.value() * (shared * shared) == norm
    primality.is_reliable_for_divisor(norm, shared, shared * rest.value())
    primality.is_reliable_for_divisor(norm, rest.value(), shared * shared)
  }

  var primes = List<Point>()
  for power in prime_powers(content) + prime_powers(rest) {
    invariant every prime in primes { prime.is_standard_on(@lattice) }
    invariant if is_reliable {
      every prime in primes { algebra.is_prime(@lattice.trace, prime.value()) }
    }

    splitting = @lattice.splitting(power.prime)
    proof splitting.parts_are_prime(@lattice, power.prime.value())
    match take splitting {
      :inert(prime) | :ramified(prime) => primes.push(prime)
      :split(first, second) => primes.append([first, second])
    }
  }

  proof @lattice.norm_and_b_give_the_order(primes)
  sort_by_norm(edit primes)
  primes
}

// Sorts standard points by norm, and then by angle, and drops repeats.
fn sort_by_norm(edit points: List<Point>) {
  proved require every x in points {
    every y in points { x == y or sort_key(x) != sort_key(y) }
  }

  claim every point in points { (old points).has(point) }
  claim every i in 0..points.size {
    every j in 0..i { sort_key(points[j]) < sort_key(points[i]) }
  }

  var sized = points.map(point => (point.norm(), point))
  prove every pair in sized { pair.0.value() == pair.1.norm_value() and points.has(pair.1) }
  sized.sort_with(((x_norm, x), (y_norm, y)) => (x_norm.compare(y_norm), x.b.compare(y.b)) < (0, 0))
  points = sized.map(((_, point)) => point)
  prove every i in 0..points.size {
    every j in 0..i { sort_key(points[j]) <= sort_key(points[i]) }
  }

  proof dedup_makes_order_strict(points)
  points.dedup()
}

spec fn sort_key(point: Point) -> (Int, Int) { (point.norm_value(), point.b.value()) }

// Divides by the prime as often as it can, and returns how often that was.
fn Point.divide_out(edit self, prime: Point) -> Size {
  require prime.lattice == @lattice
  spec trace = prime.lattice.trace

  claim @lattice == prime.lattice
  claim algebra.times(trace, algebra.power(trace, prime.value(), result), @value())
    == (old self).value()

  var exponent: Size = 0
  loop {
    invariant algebra.times(trace, algebra.power(trace, prime.value(), exponent), @value())
      == (old self).value()

    division = @div_rem_nonzero(prime)
    if not division.remainder.is_zero() { return exponent }
    proof algebra.times_is_associative(
      trace,
      algebra.power(trace, prime.value(), exponent),
      prime.value(),
      division.quotient.value(),
    )
    self = division.quotient
    exponent += 1
  }
}

// A factorization prints as a product, as in "(-i)(1 + i)^2(3)". A unit of 1 is left out, unless
// it's all that there is.
pub Factorization is Shown {
  fn text(self) -> Text {
    if @factors.is_empty() { return "{@unit}" }

    var text = if @unit.to_ints() == (1, 0) { "" } else { "({@unit})" }
    for factor in @factors {
      text.add("({factor.prime})")
      if factor.exponent != 1 { text.add("^{factor.exponent}") }
    }

    text
  }
}
