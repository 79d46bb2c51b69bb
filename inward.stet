// Division that rounds toward the origin. A quotient overshoots if it times the divisor is farther
// from the origin than the point that was divided.

part of plane

// Divides, and takes the nearest quotient that doesn't overshoot, so 19 over 10 is 1 with 9 left. A
// tie goes to the smaller b, and then the smaller a.
//
// The remainder is always smaller than the divisor. On the square lattice, a few divisions can't
// have that without overshooting, such as 5 + 19i over 10. Those get `div_rem`'s answer, which
// overshoots.
pub fn Point.div_rem_inward(self, divisor: Point) -> Division fails DivisionByZero {
  require divisor.lattice == @lattice
  spec trace = @lattice.trace
  spec x = @value()
  spec d = divisor.value()

  claim never panics except ["deep recursion"]
  claim terminates
  claim fails == (d == algebra.zero())
  claim if succeeds { result.adds_up_to(self, divisor) }
  claim if succeeds { result.remainder.norm_value() < divisor.norm_value() }

  // If any quotient leaves less than the divisor without overshooting, this is the best of them.
  claim if succeeds {
    spec chosen = result.quotient.value()
    every other: Number {
      if algebra.is_inward(trace, x, d, other) {
        algebra.is_inward(trace, x, d, chosen)
          and (other == chosen or algebra.beats(trace, x, d, chosen, other))
      }
    }
  }

  // It's the same as `div_rem` if that doesn't overshoot, or if this does.
  claim if succeeds {
    spec (chosen, usual) = (result.quotient.value(), algebra.quotient_of(trace, x, d))
    if not algebra.overshoots(trace, x, d, usual) or algebra.overshoots(trace, x, d, chosen) {
      chosen == usual
    }
  }

  // On the triangular lattice, it never overshoots.
  claim if succeeds and @lattice == :triangular {
    not algebra.overshoots(trace, x, d, result.quotient.value())
  } by {
    algebra.triangular_has_inward_quotient(x, d)
  }

  nearest = @div_rem(divisor)
  spec center = nearest.quotient.value()
  proof algebra.nearest_is_central(trace, x, d)
  reach = @norm()
  if @sub(nearest.remainder).norm().compare(reach) <= 0 { return nearest }

  // Only a quotient next to the nearest can leave less than the divisor. A tie goes to the first.
  var best = copy nearest, least = divisor.norm()
  for b in -1..2 {
    invariant algebra.is_best_before(trace, x, d, best.quotient.value(), least.value(), Number {
      a: center.a - 1,
      b: center.b + b,
    })

    for a in -1..2 {
      invariant algebra.is_best_before(trace, x, d, best.quotient.value(), least.value(), Number {
        a: center.a + a,
        b: center.b + b,
      })

      quotient = nearest.quotient.add(@lattice.point(a, b))
      multiple = quotient.mul(divisor)
      remainder = @sub(multiple)
      left = remainder.norm()
      prove left.value() == algebra.left_by(trace, x, d, quotient.value())
      prove (multiple.norm_value() > reach.value())
        == algebra.overshoots(trace, x, d, quotient.value())
      if left.compare(least) < 0 and multiple.norm().compare(reach) <= 0 {
        best = Division { quotient, remainder }
        least = left
      }
    }
  }

  best
}

// Wherever `div_rem` doesn't overshoot, the two divisions give the same answer.
pub proof fn divisions_agree(x: Point, divisor: Point) {
  require x.lattice == divisor.lattice
  claim if x.div_rem(divisor) returns nearest and x.div_rem_inward(divisor) returns inward {
    algebra.overshoots(x.lattice.trace, x.value(), divisor.value(), nearest.quotient.value())
      or inward == nearest
  }

  if x.div_rem(divisor) returns nearest and x.div_rem_inward(divisor) returns inward {
    inward.quotient.equals_by_value(nearest.quotient)
    inward.remainder.equals_by_value(nearest.remainder)
  }
}
