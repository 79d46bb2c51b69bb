// The block of points that stands for a modulus's remainders. `remainders` steps through it row by
// row, and a label is a position in it.

part of plane

// A modulus's multiples lie in every `height`th row of the lattice, and are `width` apart in each
// of those rows. So a block of width by height points has exactly one point for each remainder. The
// height is the gcd of the modulus's coordinates, and the area is its norm.
data Block { width: Integer, height: Integer }

spec fn Block.is_of(self, modulus: Point) -> Bool {
  algebra.is_block(modulus.lattice.trace, modulus.value(), @width.value(), @height.value())
}

// Returns the block, by way of `big`'s gcd. That gcd isn't proved, but at 300 digits it lets
// `remainders` start ten times sooner than `block_and_slant` would.
fn Point.quick_block(self) -> Block {
  proved require @value() != algebra.zero()
  claim if @has_true_gcd() { result.is_of(self) }

  @block_of_height(@content())
}

// Returns the same block, and a slant for which (slant, height) is a multiple of the modulus.
// Labels can't use `big`'s gcd: the slant comes from the multipliers that only `euclid.bezout`
// finds, and their claims hold without `has_true_gcd` only because that one is proved.
fn Point.block_and_slant(self) -> (Block, Integer) {
  proved require @value() != algebra.zero()
  spec trace = @lattice.trace

  claim result.0.is_of(self)
  claim algebra.divides(trace, @value(), Number { a: result.1.value(), b: result.0.height.value() })

  euclid.Bezout { gcd: height, u, v } = euclid.bezout(@a, @b)
  proof algebra.modulus_has_a_block(trace, @value())

  // This multiple's second coordinate is u·a + v·b, which is the height.
  factor = Point { lattice: @lattice, a: v.sub(u.mul_int(@lattice.trace)), b: u }
  multiple = factor.mul(self)
  (@block_of_height(height), multiple.a)
}

fn Point.block_of_height(self, take height: Integer) -> Block {
  proved require @value() != algebra.zero() and height.value() >= 0
  claim result.height.value() == height.value() and result.width.value() > 0
  claim result.width.value() * result.height.value() == @norm_value()

  proof algebra.only_zero_has_no_size(@lattice.trace, @value())
  width = exact_quotient(@norm().magnitude, height.magnitude) else panic("it divides the norm")
  Block { width: width.to_integer(), height }
}

// Returns the greatest common divisor of the two coordinates.
fn Point.content(self) -> Integer { @a.magnitude.gcd(@b.magnitude).to_integer() }

// Whether `big` finds the coordinates' greatest common divisor. It tests its gcd, but has no claim.
pub spec fn Point.has_true_gcd(self) -> Bool {
  @a.magnitude.gcd(@b.magnitude) returns _
    and @a.magnitude.gcd(@b.magnitude).value() == algebra.content(@value())
}
