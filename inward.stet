// Division that rounds toward the origin. A quotient overshoots if it times the divisor is farther
// from the origin than the point that was divided.

part of plane

// Divides, and takes the nearest quotient that doesn't overshoot, so 19 over 10 is 1 with 9 left. A
// tie goes to the smaller b, and then the smaller a.
//
// The remainder is always smaller than the divisor. On the square lattice, a few divisions can't
// have that without overshooting, such as 5 + 19i over 10. Those get `div_rem`'s answer, which
// overshoots.
pub fn Point.div_rem_inward(self, divisor: Point) -> Division fails DivisionByZero {
  require divisor.lattice == @lattice

  nearest = @div_rem(divisor)
  reach = @norm()
  if @sub(nearest.remainder).norm().compare(reach) <= 0 { return nearest }

  // Only a quotient next to the nearest can leave less than the divisor. A tie goes to the first.
  var best = copy nearest, least = divisor.norm()
  for b in -1..2 {
    for a in -1..2 {
      quotient = nearest.quotient.add(@lattice.point(a, b))
      multiple = quotient.mul(divisor)
      remainder = @sub(multiple)
      left = remainder.norm()
      if left.compare(least) < 0 and multiple.norm().compare(reach) <= 0 {
        best = Division { quotient, remainder }
        least = left
      }
    }
  }

  best
}
