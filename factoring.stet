// Factors points into primes.

part of plane

pub data Factor { prime: Point, exponent: Size }

// A point, as a unit times powers of primes. The primes are distinct standard representatives, in
// order of norm, and then of angle.
pub data Factorization { unit: Point, factors: List<Factor> }

pub data ZeroHasNoFactorization {}

pub ZeroHasNoFactorization is Shown {
  fn text(self) -> Text { "zero can't be factored into primes" }
}

// The product of the factors' powers.
pub spec fn product(trace: Int, factors: [Factor]) -> Number {
  last = factors.last() else return algebra.one()
  others = product(trace, factors[..factors.size - 1])
  algebra.times(trace, others, algebra.power(trace, last.prime.value(), last.exponent))
}

// Factors the point into primes. A unit has none. The time depends on the second largest prime
// factor of the norm, and grows quickly with it.
pub fn Point.factor(self) -> Factorization fails ZeroHasNoFactorization {
  spec trace = @lattice.trace

  claim fails == (@value() == algebra.zero())
  claim if succeeds {
    algebra.times(trace, product(trace, result.factors), result.unit.value()) == @value()
  }

  claim if succeeds { result.unit.lattice == @lattice and result.unit.is_unit() }
  claim if succeeds {
    every factor in result.factors { factor.prime.lattice == @lattice and factor.exponent > 0 }
  }

  if @is_zero() { fail ZeroHasNoFactorization {} }

  var factors = List<Factor>(), rest = self
  for prime in @candidate_primes() {
    invariant rest.lattice == @lattice
    invariant algebra.times(trace, product(trace, factors), rest.value()) == @value()

    exponent = rest.divide_out(prime)
    proof algebra.times_is_associative(
      trace,
      product(trace, factors),
      algebra.power(trace, prime.value(), exponent),
      rest.value(),
    )
    if exponent > 0 { factors.push(Factor { prime, exponent }) }
  }

  if not rest.is_unit() { panic("every prime factor is among the candidates") }
  Factorization { unit: rest, factors }
}

// Returns the standard primes that divide the norm, in a Factorization's order.
fn Point.candidate_primes(self) -> List<Point> {
  // What the coordinates share is far easier to factor by itself than as part of the norm.
  content = @content().magnitude
  rest = exact_quotient(@norm().magnitude, content.mul(content))
    else panic("its square divides the norm")

  var primes = List<Point>()
  for power in prime_powers(content) + prime_powers(rest) {
    match @lattice.splitting(power.prime) {
      :inert(prime) | :ramified(prime) => primes.push(prime)
      :split(first, second) => primes.append([first, second])
    }
  }

  primes.sort_with(comes_before)
  primes.dedup()
  primes
}

// Orders standard points by norm, and then by angle.
fn comes_before(x: Point, y: Point) -> Bool {
  (x.norm().compare(y.norm()), x.b.compare(y.b)) < (0, 0)
}

// Divides by the prime as often as it can, and returns how often that was.
fn Point.divide_out(edit self, prime: Point) -> Size {
  require prime.lattice == @lattice
  spec trace = prime.lattice.trace

  claim @lattice == prime.lattice
  claim algebra.times(trace, algebra.power(trace, prime.value(), result), @value())
    == (old self).value()

  var exponent: Size = 0
  loop {
    invariant algebra.times(trace, algebra.power(trace, prime.value(), exponent), @value())
      == (old self).value()

    division = @div_rem(prime) catch DivisionByZero(_) { panic("a prime isn't zero") }
    if not division.remainder.is_zero() { return exponent }
    proof algebra.times_is_associative(
      trace,
      algebra.power(trace, prime.value(), exponent),
      prime.value(),
      division.quotient.value(),
    )
    self = division.quotient
    exponent += 1
  }
}

// A factorization prints as a product, as in "(-i)(1 + i)^2(3)". A unit of 1 is left out, unless
// it's all that there is.
pub Factorization is Shown {
  fn text(self) -> Text {
    if @factors.is_empty() { return "{@unit}" }

    var text = if @unit.to_ints() == (1, 0) { "" } else { "({@unit})" }
    for factor in @factors {
      text.add("({factor.prime})")
      if factor.exponent != 1 { text.add("^{factor.exponent}") }
    }

    text
  }
}
