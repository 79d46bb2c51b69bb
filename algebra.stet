// The mathematics that the package's claims are written in. None of this is compiled.

// The number a + bw, where w is i on the square lattice and ω on the triangular one. Either way,
// w² = trace·w - 1, and the trace is 0 for i and -1 for ω.
pub spec data Number { a: Int, b: Int }

pub spec fn zero() -> Number { Number { a: 0, b: 0 } }

pub spec fn one() -> Number { Number { a: 1, b: 0 } }

pub spec fn plus(x: Number, y: Number) -> Number { Number { a: x.a + y.a, b: x.b + y.b } }

pub spec fn times(trace: Int, x: Number, y: Number) -> Number {
  Number { a: x.a * y.a - x.b * y.b, b: x.a * y.b + x.b * y.a + trace * x.b * y.b }
}

// The squared distance from the origin.
pub spec fn norm(trace: Int, x: Number) -> Int { x.a * x.a + trace * x.a * x.b + x.b * x.b }

// The mirror image in the real axis.
pub spec fn conjugate(trace: Int, x: Number) -> Number { Number { a: x.a + trace * x.b, b: -x.b } }
