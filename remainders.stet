// The distinct remainders modulo a point.

part of plane

// An iterator over the remainders modulo a point.
//
// The modulus's multiples lie in every `height`th row of the lattice, and are `width` apart in each
// of those rows. So a block of width by height points has exactly one point for each remainder.
pub type Remainders { modulus: Point, width: Integer, height: Integer, a: Integer, b: Integer }
  claim @modulus.value() != algebra.zero()
  claim 0 <= @a.value() < @width.value() and 0 <= @b.value() <= @height.value()

// The remainders that are still to come, in order.
pub spec fn Remainders.remaining(self) -> [Number] {
  width = @width.value()
  all = algebra.block_remainders(
    @modulus.lattice.trace,
    @modulus.value(),
    width,
    width * @height.value(),
  )
  all[min(@b.value() * width + @a.value(), all.size)..]
}

pub spec fn Remainders.lattice(self) -> Lattice { @modulus.lattice }

// Returns each remainder that `div_rem` can leave when it divides by this point, once, starting
// with zero. There are `norm()` of them, so they're worked out one at a time. Loop over them with
// `for`, or call `list()`.
pub fn Point.remainders(self) -> Remainders fails DivisionByZero {
  spec trace = @lattice.trace

  claim fails == (@value() == algebra.zero())
  claim if succeeds { result.lattice() == @lattice }
  claim if succeeds and @has_true_gcd() {
    algebra.has_each_remainder_once(trace, @value(), result.remaining())
      and result.remaining().size == algebra.norm(trace, @value())
  }

  claim if succeeds and @has_true_gcd() {
    result.remaining() == algebra.listed_remainders(trace, @value())
  }

  if @is_zero() { fail DivisionByZero {} }

  height = @content()
  width = exact_quotient(@norm().magnitude, height.magnitude) else panic("it divides the norm")
  proof algebra.only_zero_has_no_size(trace, @value())
  proof if @has_true_gcd() {
    algebra.block_has_each_remainder(trace, @value(), width.value(), height.value())
    algebra.block_is_listed(trace, @value(), width.value(), height.value())
  }

  zero = Integer.from_int(0)
  Remainders { modulus: self, width: width.to_integer(), height, a: zero, b: zero }
}

pub Remainders is Iterator {
  fn next(edit self) -> Point? {
    claim @lattice() == (old self).lattice()
    claim if result is some(point) {
      point.lattice == @lattice() and (old self).remaining() == [point.value()] + @remaining()
    } else {
      (old self).remaining() == [] and @remaining() == []
    }

    proof @b.equals_by_value(@height)
    if @b == @height { return none }

    point = Point { lattice: @modulus.lattice, a: @a, b: @b }
    @a = @a.add_int(1)
    proof algebra.index_of_point(@width.value(), @height.value(), point.value())
    proof @a.equals_by_value(@width)
    if @a == @width {
      @a = Integer.from_int(0)
      @b = @b.add_int(1)
    }

    point.reduce(@modulus)
  }
}

// Returns the greatest common divisor of the two coordinates.
fn Point.content(self) -> Integer { @a.magnitude.gcd(@b.magnitude).to_integer() }

// Whether `big` finds the coordinates' greatest common divisor. It tests its gcd, but has no claim.
pub spec fn Point.has_true_gcd(self) -> Bool {
  @a.magnitude.gcd(@b.magnitude) returns _
    and @a.magnitude.gcd(@b.magnitude).value() == algebra.content(@value())
}
