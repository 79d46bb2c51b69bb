// Solves lists of congruences, whose moduli may share factors.

part of plane

// The condition on x that coefficient·x ≡ target (mod modulus), which means that the modulus
// divides coefficient·x - target.
pub data Condition { coefficient: Point, target: Point, modulus: Point }

// The points that are `solution` plus a multiple of `period`.
pub data Solutions { solution: Point, period: Point }

pub fn Condition.is_on(self, lattice: Lattice) -> Bool {
  @coefficient.lattice == lattice and @target.lattice == lattice and @modulus.lattice == lattice
}

// Returns the points that meet all of the conditions, or none if no point does. The period is a
// standard representative, and the solution is a remainder modulo the period. It fails if any
// modulus is zero.
pub fn Lattice.solve(self, conditions: [Condition]) -> Solutions? fails DivisionByZero {
  require conditions.all(condition => condition.is_on(self))

  if conditions.any(condition => condition.modulus.is_zero()) { fail DivisionByZero {} }

  var found = Solutions { solution: @point(0, 0), period: @point(1, 0) }
  for condition in conditions { found = try found.that_meet(condition) }

  // The period grows with the list, so dividing by it is left until the end.
  period = found.period.standard()
  Solutions { solution: found.solution.reduce(period), period }
}

// Returns those of these points that meet one more condition, or none if there aren't any.
fn Solutions.that_meet(self, condition: Condition) -> Solutions? {
  // Putting solution + k·period in place of x leaves a condition on k.
  steps = try Condition {
    coefficient: condition.coefficient.mul(@period),
    target: condition.target.sub(condition.coefficient.mul(@solution)),
    modulus: condition.modulus,
  }.solve()

  Solutions {
    solution: @solution.add(steps.solution.mul(@period)),
    period: steps.period.mul(@period),
  }
}

// Returns the points that meet this condition, with any rotation of their period.
fn Condition.solve(self) -> Solutions? {
  (gcd, multiplier) = @coefficient.gcd_as_multiple(@modulus)
  count = try @target.div_exact(gcd)
  period = @modulus.div_exact(gcd) else panic("a gcd divides its points")
  Solutions { solution: multiplier.mul(count).reduce(period), period }
}
