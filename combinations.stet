// The greatest common divisor as a combination of its points, and least common multiples.

part of plane

// The greatest common divisor of x and y, which equals s·x + t·y.
pub data Combination { gcd: Point, s: Point, t: Point }

// Returns the gcd, with s and t for which s·self + t·other equals it. Of the many choices for s,
// this is the solution that `solve` gives for self·s ≡ gcd (mod other). If `other` is zero then t
// is zero, and if both points are then s is too.
pub fn Point.extended_gcd(self, other: Point) -> Combination {
  require other.lattice == @lattice
  spec trace = @lattice.trace

  claim never panics except ["deep recursion"]
  claim terminates
  claim result.gcd == @gcd(other) and result.s.lattice == @lattice and result.t.lattice == @lattice
  claim result.gcd.value() == algebra.plus(
    algebra.times(trace, result.s.value(), @value()),
    algebra.times(trace, result.t.value(), other.value()),
  )

  claim if other.is_zero() {
    result.t.is_zero() and (result.s.is_zero() or not @is_zero())
  } else {
    spec condition = Condition { coefficient: self, target: result.gcd, modulus: other }
    @lattice.solve([condition]) is some(points) and points.solution == result.s
  }

  gcd = @gcd(other)
  spec bezout = algebra.combination(trace, @value(), other.value(), gcd.value())
  s = if other.is_zero() {
    proof algebra.divides_with(trace, @value(), bezout.u, gcd.value())
    gcd.div_exact(self) else panic("the gcd is a rotation of the point")
  } else {
    conditions = [Condition { coefficient: self, target: gcd, modulus: other }]
    found = @lattice.solve(conditions) catch DivisionByZero(_) { panic("the modulus isn't zero") }
    prove meets_all(bezout.u, conditions)
    points = found else panic("a gcd is a combination of its points")
    proof algebra.is_own_congruent(trace, points.solution.value(), points.period.value())
    proof algebra.shortfall_is_a_multiple(
      trace,
      @value(),
      gcd.value(),
      other.value(),
      points.solution.value(),
    )
    points.solution
  }

  t = gcd.sub(@mul(s)).div_exact(other) else panic("s leaves a multiple of the other point")
  Combination { gcd, s, t }
}

// Returns the least common multiple, as a standard representative. It's zero if either point is.
pub fn Point.lcm(self, other: Point) -> Point {
  require other.lattice == @lattice
  spec trace = @lattice.trace

  claim never panics except ["deep recursion"]
  claim terminates
  claim result.is_standard_on(@lattice)
  claim if @is_zero() or other.is_zero() { result.is_zero() }
  claim every z: Number {
    algebra.divides(trace, result.value(), z)
      == (algebra.divides(trace, @value(), z) and algebra.divides(trace, other.value(), z))
  }

  gcd = @gcd(other)
  unshared = @div_exact(gcd) else panic("a gcd divides its points")
  lcm = unshared.mul(other).standard()
  proof algebra.least_common_multiple(
    trace,
    @value(),
    other.value(),
    gcd.value(),
    unshared.value(),
    lcm.value(),
  )
  lcm
}
