import plane { Condition, Lattice, Point }
import sim
import tasks

type Operation =
  | add
  | sub
  | mul
  | div_rem
  | div_rem_inward
  | divides
  | gcd
  | inverse_mod
  | pow_mod
  | extended_gcd
  | lcm
  | label

fn Operation.run(self, x: Point, y: Point) {
  match self {
    :add => _ = x.add(y)
    :sub => _ = x.sub(y)
    :mul => _ = x.mul(y)
    :div_rem => _ = x.div_rem(y) catch plane.DivisionByZero(_) { return }
    :div_rem_inward => _ = x.div_rem_inward(y) catch plane.DivisionByZero(_) { return }
    :divides => _ = x.divides(y)
    :gcd => _ = x.gcd(y)
    :inverse_mod => _ = x.inverse_mod(y) catch _ { return }
    :pow_mod => _ = x.pow_mod(0, y) catch _ { return }
    :extended_gcd => _ = x.extended_gcd(y)
    :lcm => _ = x.lcm(y)
    :label => _ = x.label(y) catch plane.DivisionByZero(_) { return }
  }
}

// A zero matters, since with one some operations would have an answer before they combined
// anything.
test "combining points of different lattices panics, even if one is zero" {
  operation = each(Operation.all)
  (lattice, other) = each((Lattice.square, Lattice.triangular), (:triangular, :square))
  x = lattice.point(each(0, 7), 0)
  (a, b) = each((0, 0), (2, 1))
  expect tasks.isolated(() => operation.run(x, lattice.point(a, b))) succeeds

  sim.allow_panics(1)
  expect tasks.isolated(() => operation.run(x, other.point(a, b))) fails tasks.StopReport {
    reason: :panic,
    ..,
  }
}

test "a point of another lattice in a condition panics, even after one that settles the answer" {
  (lattice, other) = each((Lattice.square, Lattice.triangular), (:triangular, :square))
  (zero, one, stray) = (lattice.point(0, 0), lattice.point(1, 0), other.point(1, 0))
  first = Condition { coefficient: zero, target: one, modulus: lattice.point(each(0, 1, 2), 0) }
  second = each(
    Condition { coefficient: stray, target: one, modulus: one },
    Condition { coefficient: one, target: stray, modulus: one },
    Condition { coefficient: one, target: one, modulus: stray },
    Condition { coefficient: stray, target: stray, modulus: stray },
  )

  sim.allow_panics(1)
  expect tasks.isolated(() => lattice.solve([first, second])) fails tasks.StopReport {
    reason: :panic,
    ..,
  }
}
