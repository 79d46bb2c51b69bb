// Inverses and powers modulo a point.

part of plane

// A point has no inverse if it shares a factor with the modulus. This has their greatest common
// divisor, which isn't 1.
pub data NoInverse { gcd: Point }

pub NoInverse is Shown {
  fn text(self) -> Text {
    "there's no inverse, since {@gcd} divides both the point and the modulus"
  }
}

// Returns the remainder y for which self·y ≡ 1. Modulo a unit, that's zero.
pub fn Point.inverse_mod(self, modulus: Point) -> Point fails DivisionByZero | NoInverse {
  require modulus.lattice == @lattice
  spec trace = @lattice.trace

  claim never panics except ["deep recursion"]
  claim terminates
  claim (fails DivisionByZero) == (modulus.value() == algebra.zero())
  claim if modulus.value() != algebra.zero() {
    succeeds == algebra.has_inverse(trace, @value(), modulus.value())
  }

  claim if fails NoInverse(failure) { failure.gcd == @gcd(modulus) }
  claim if succeeds {
    result.lattice == @lattice
      and algebra.is_remainder(trace, result.value(), modulus.value())
      and algebra.meets(trace, result.value(), @value(), algebra.one(), modulus.value())
  }

  if modulus.is_zero() { fail DivisionByZero {} }

  condition = Condition { coefficient: self, target: @lattice.point(1, 0), modulus }
  inverses = condition.solve() else fail NoInverse { gcd: @gcd(modulus) }

  // The period is only a rotation of the modulus, and in a tie their remainders can differ.
  inverse = inverses.solution.reduce(modulus)
  proof algebra.is_own_congruent(trace, inverses.solution.value(), inverses.period.value())
  proof algebra.congruent_number_meets(
    trace,
    @value(),
    algebra.one(),
    modulus.value(),
    inverses.solution.value(),
    inverse.value(),
  )
  inverse
}

// Returns the remainder of the point to a power. A negative exponent means that power of the
// inverse, and anything to the power 0 leaves the remainder of 1.
pub fn Point.pow_mod(self, exponent: Int, modulus: Point) -> Point
    fails DivisionByZero | NoInverse {
  require modulus.lattice == @lattice
  spec trace = @lattice.trace

  claim never panics except ["deep recursion"]
  claim terminates
  claim (fails DivisionByZero) == (modulus.value() == algebra.zero())
  claim if modulus.value() != algebra.zero() {
    succeeds == (exponent >= 0 or algebra.has_inverse(trace, @value(), modulus.value()))
  }

  claim if fails NoInverse(failure) { failure.gcd == @gcd(modulus) }
  claim if succeeds {
    result.lattice == @lattice
      and algebra.is_power_mod(trace, result.value(), @value(), exponent, modulus.value())
  }

  @pow_mod_big(Integer.from_int(exponent), modulus)
}

// The same as `pow_mod`, for an exponent of any size.
pub fn Point.pow_mod_big(self, exponent: Integer, modulus: Point) -> Point
    fails DivisionByZero | NoInverse {
  require modulus.lattice == @lattice
  spec trace = @lattice.trace

  claim never panics except ["deep recursion"]
  claim terminates
  claim (fails DivisionByZero) == (modulus.value() == algebra.zero())
  claim if modulus.value() != algebra.zero() {
    succeeds == (exponent.value() >= 0 or algebra.has_inverse(trace, @value(), modulus.value()))
  }

  claim if fails NoInverse(failure) { failure.gcd == @gcd(modulus) }
  claim if succeeds {
    result.lattice == @lattice
      and algebra.is_power_mod(trace, result.value(), @value(), exponent.value(), modulus.value())
  }

  if modulus.is_zero() { fail DivisionByZero {} }
  if exponent.compare(Integer.from_int(0)) >= 0 {
    return @reduced_power(exponent.magnitude, modulus)
  }

  inverse = @inverse_mod(modulus)
  proof algebra.power_of_inverse(
    trace,
    @value(),
    inverse.value(),
    modulus.value(),
    -exponent.value(),
  )
  inverse.reduced_power(exponent.magnitude, modulus)
}

// Squares and multiplies as `pow` does, but keeps only the remainder at each step.
fn Point.reduced_power(self, exponent: Nat, modulus: Point) -> Point {
  proved require modulus.lattice == @lattice and modulus.value() != algebra.zero()
  spec trace = @lattice.trace

  claim result.lattice == @lattice
  claim result.value() == algebra.power_mod(trace, @value(), exponent.value(), modulus.value())

  base = @reduce(modulus)
  var power = @lattice.point(1, 0).reduce(modulus)
  proof algebra.first_powers(trace, @value(), modulus.value())
  for bit in reverse 0..exponent.bit_length() {
    invariant power.value()
      == algebra.power_mod(trace, @value(), theory.shifted(exponent.value(), bit), modulus.value())

    spec done = theory.shifted(exponent.value(), bit + 1)
    proof theory.shift_drops_a_bit(exponent.value(), bit)
    proof algebra.exponents_add_mod(trace, @value(), done, done, modulus.value())
    proof algebra.exponents_add_mod(trace, @value(), 2 * done, 1, modulus.value())
    power = power.mul(power).reduce(modulus)
    if exponent.has_bit(bit) { power = power.mul(base).reduce(modulus) }
  }

  power
}
