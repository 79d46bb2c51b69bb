// The distinct remainders modulo a point.

part of plane

// An iterator over the remainders modulo a point.
//
// The modulus's multiples lie in every `height`th row of the lattice, and are `width` apart in each
// of those rows. So a block of width by height points has exactly one point for each remainder.
pub type Remainders { modulus: Point, width: Integer, height: Integer, a: Integer, b: Integer }

// Returns each remainder that `div_rem` can leave when it divides by this point, once, starting
// with zero. There are `norm()` of them, so they're worked out one at a time. Loop over them with
// `for`, or call `list()`.
pub fn Point.remainders(self) -> Remainders fails DivisionByZero {
  height = @content()
  division = @norm().div_rem_floor(height) else fail DivisionByZero {}
  zero = Integer.from_int(0)
  Remainders { modulus: self, width: division.quotient, height, a: zero, b: zero }
}

pub Remainders is Iterator {
  fn next(edit self) -> Point? {
    if @b == @height { return none }

    point = Point { lattice: @modulus.lattice, a: @a, b: @b }
    @a = @a.add_int(1)
    if @a == @width {
      @a = Integer.from_int(0)
      @b = @b.add_int(1)
    }

    division = point.div_rem(@modulus) catch DivisionByZero(_) { panic("the modulus isn't zero") }
    division.remainder
  }
}

// Returns the greatest common divisor of the two coordinates.
fn Point.content(self) -> Integer { @a.magnitude.gcd(@b.magnitude).to_integer() }
