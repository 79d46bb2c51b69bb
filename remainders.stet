// The distinct remainders modulo a point.

part of plane

// An iterator over the remainders modulo a point. The next is that of its block's point (a, b).
pub type Remainders { modulus: Point, block: Block, a: Integer, b: Integer }
  claim @modulus.value() != algebra.zero()
  claim 0 <= @a.value() < @block.width.value() and 0 <= @b.value() <= @block.height.value()

// The remainders that are still to come, in order.
pub spec fn Remainders.remaining(self) -> [Number] {
  width = @block.width.value()
  all = algebra.block_remainders(
    @modulus.lattice.trace,
    @modulus.value(),
    width,
    width * @block.height.value(),
  )
  all[min(@b.value() * width + @a.value(), all.size)..]
}

pub spec fn Remainders.lattice(self) -> Lattice { @modulus.lattice }

// Returns each remainder that `div_rem` can leave when it divides by this point, once, starting
// with zero. There are `norm()` of them, so they're worked out one at a time. Loop over them with
// `for`, or call `list()`.
pub fn Point.remainders(self) -> Remainders fails DivisionByZero {
  spec trace = @lattice.trace

  claim fails == (@value() == algebra.zero())
  claim if succeeds { result.lattice() == @lattice }
  claim if succeeds and @has_true_gcd() {
    algebra.has_each_remainder_once(trace, @value(), result.remaining())
      and result.remaining().size == algebra.norm(trace, @value())
  }

  claim if succeeds and @has_true_gcd() {
    result.remaining() == algebra.listed_remainders(trace, @value())
  }

  if @is_zero() { fail DivisionByZero {} }

  block = @quick_block()
  proof if @has_true_gcd() {
    algebra.block_has_each_remainder(trace, @value(), block.width.value(), block.height.value())
  }

  zero = Integer.from_int(0)
  Remainders { modulus: self, block, a: zero, b: zero }
}

pub Remainders is Iterator {
  fn next(edit self) -> Point? {
    claim @lattice() == (old self).lattice()
    claim if result is some(point) {
      point.lattice == @lattice() and (old self).remaining() == [point.value()] + @remaining()
    } else {
      (old self).remaining() == [] and @remaining() == []
    }

    proof @b.equals_by_value(@block.height)
    if @b == @block.height { return none }

    point = Point { lattice: @modulus.lattice, a: @a, b: @b }
    @a = @a.add_int(1)
    proof algebra.index_of_point(@block.width.value(), @block.height.value(), point.value())
    proof @a.equals_by_value(@block.width)
    if @a == @block.width {
      @a = Integer.from_int(0)
      @b = @b.add_int(1)
    }

    point.reduce(@modulus)
  }
}
