// Solves lists of congruences, whose moduli may share factors.

part of plane

// The condition on x that coefficient·x ≡ target (mod modulus), which means that the modulus
// divides coefficient·x - target.
pub data Condition { coefficient: Point, target: Point, modulus: Point }

// The points that are `solution` plus a multiple of `period`.
pub data Solutions { solution: Point, period: Point }

pub fn Condition.is_on(self, lattice: Lattice) -> Bool {
  @coefficient.lattice == lattice and @target.lattice == lattice and @modulus.lattice == lattice
}

pub spec fn Condition.is_met_by(self, x: Number) -> Bool {
  algebra.meets(@modulus.lattice.trace, x, @coefficient.value(), @target.value(), @modulus.value())
}

pub spec fn meets_all(x: Number, conditions: [Condition]) -> Bool {
  every condition in conditions { condition.is_met_by(x) }
}

pub spec fn Solutions.has(self, x: Number) -> Bool {
  algebra.is_congruent(@period.lattice.trace, x, @solution.value(), @period.value())
}

// Whether both points are on the lattice, and the period isn't zero.
pub spec fn Solutions.repeat_on(self, lattice: Lattice) -> Bool {
  @solution.lattice == lattice and @period.lattice == lattice and @period.value() != algebra.zero()
}

// Returns the points that meet all of the conditions, or none if no point does. The period is a
// standard representative, and the solution is a remainder modulo the period. It fails if any
// modulus is zero.
pub fn Lattice.solve(self, conditions: [Condition]) -> Solutions? fails DivisionByZero {
  require conditions.all(condition => condition.is_on(self))
  claim never panics except ["deep recursion"]
  claim terminates
  claim fails == any condition in conditions { condition.modulus.value() == algebra.zero() }
  claim if succeeds and result is none {
    every x: Number { not meets_all(x, conditions) }
  }

  claim if succeeds and result is some(points) {
    every x: Number { meets_all(x, conditions) == points.has(x) }
  }

  claim if succeeds and result is some(points) {
    points.repeat_on(self)
      and points.period.is_standard_on(self)
      and algebra.is_remainder(@trace, points.solution.value(), points.period.value())
  }

  if conditions.any(condition => condition.modulus.is_zero()) { fail DivisionByZero {} }

  var found = Solutions { solution: @point(0, 0), period: @point(1, 0) }
  for at, condition in conditions {
    invariant found.repeat_on(self)
    invariant every x: Number { meets_all(x, conditions[..at]) == found.has(x) }

    found = try found.that_meet(condition)
  }

  // The period grows with the list, so dividing by it is left until the end.
  period = found.period.standard()
  solution = found.solution.reduce(period)
  proof algebra.same_points(
    @trace,
    found.solution.value(),
    found.period.value(),
    solution.value(),
    period.value(),
  )
  Solutions { solution, period }
}

// Returns those of these points that meet one more condition, or none if there aren't any.
fn Solutions.that_meet(self, condition: Condition) -> Solutions? {
  spec lattice = @period.lattice

  proved require @repeat_on(lattice) and condition.is_on(lattice)
  proved require condition.modulus.value() != algebra.zero()
  claim if result is some(points) {
    points.repeat_on(lattice)
      and every x: Number { points.has(x) == (@has(x) and condition.is_met_by(x)) }
  } else {
    every x: Number { not (@has(x) and condition.is_met_by(x)) }
  }

  // Putting solution + k·period in place of x leaves a condition on k.
  on_steps = Condition {
    coefficient: condition.coefficient.mul(@period),
    target: condition.target.sub(condition.coefficient.mul(@solution)),
    modulus: condition.modulus,
  }

  proof algebra.substitution(
    lattice.trace,
    condition.coefficient.value(),
    condition.target.value(),
    condition.modulus.value(),
    @solution.value(),
    @period.value(),
    on_steps.coefficient.value(),
    on_steps.target.value(),
  )
  steps = try on_steps.solve()
  points = Solutions {
    solution: @solution.add(steps.solution.mul(@period)),
    period: steps.period.mul(@period),
  }

  proof algebra.steps_give_points(
    lattice.trace,
    @solution.value(),
    @period.value(),
    steps.solution.value(),
    steps.period.value(),
    points.solution.value(),
    points.period.value(),
  )
  points
}

// Returns the points that meet this condition, with any rotation of their period.
fn Condition.solve(self) -> Solutions? {
  spec lattice = @modulus.lattice

  proved require @is_on(lattice) and @modulus.value() != algebra.zero()
  claim if result is some(points) {
    points.repeat_on(lattice) and every x: Number { points.has(x) == @is_met_by(x) }
  } else {
    every x: Number { not @is_met_by(x) }
  }

  (gcd, multiplier) = @coefficient.gcd_as_multiple(@modulus)
  proof algebra.common_divisor_divides_target(
    lattice.trace,
    @coefficient.value(),
    @target.value(),
    @modulus.value(),
    gcd.value(),
  )
  count = try @target.div_exact(gcd)
  period = @modulus.div_exact(gcd) else panic("a gcd divides its points")
  solution = multiplier.mul(count).reduce(period)
  proof algebra.one_condition(
    lattice.trace,
    @coefficient.value(),
    @target.value(),
    @modulus.value(),
    gcd.value(),
    multiplier.value(),
    count.value(),
    solution.value(),
    period.value(),
  )
  Solutions { solution, period }
}
