// A block of points, as high as the modulus's content and with its norm for an area, has one point
// for each remainder. A point's label is the number of the block's point that it's congruent to.

part of algebra

pub spec fn is_block(trace: Int, modulus: Number, width: Int, height: Int) -> Bool {
  width > 0 and height > 0 and height == content(modulus) and width * height == norm(trace, modulus)
}

pub proof fn modulus_has_a_block(trace: Int, modulus: Number) {
  require trace == 0 or trace == -1, modulus != zero()

  spec height = content(modulus)

  claim height > 0 and is_block(trace, modulus, norm(trace, modulus) / height, height)

  base = Number { a: modulus.a / height, b: modulus.b / height }
  prove modulus == scaled(height, base)
  theory.divides_with(height, height * norm(trace, base), norm(trace, modulus))
}

// The block's points are numbered row by row.
pub spec fn block_point(width: Int, index: Int) -> Number {
  if width <= 0 { zero() } else { Number { a: index % width, b: index / width } }
}

pub spec fn block_remainders(trace: Int, modulus: Number, width: Int, size: Int) -> [Number] {
  claim result.size == max(size, 0)
  claim every i in 0..size {
    result[i] == remainder_of(trace, block_point(width, i), modulus)
  }

  range_list(0, size).map(i => remainder_of(trace, block_point(width, i), modulus))
}

pub proof fn index_of_point(width: Int, height: Int, point: Number) {
  require 0 <= point.a < width, 0 <= point.b < height
  claim 0 <= point.b * width + point.a < width * height
  claim block_point(width, point.b * width + point.a) == point
}

// The modulus is `height` times `base`, and u·base.a + v·base.b is 1.
spec data Primitive { base: Number, u: Int, v: Int }

spec fn primitive(trace: Int, modulus: Number, width: Int, height: Int) -> Primitive {
  opaque

  require is_block(trace, modulus, width, height)
  claim modulus == Number { a: height * result.base.a, b: height * result.base.b }
  claim result.u * result.base.a + result.v * result.base.b == 1
  claim width == height * norm(trace, result.base)

  bezout = theory.euclid(modulus.a.abs(), modulus.b.abs())
  base = Number { a: modulus.a / height, b: modulus.b / height }
  u = if modulus.a < 0 { -bezout.u } else { bezout.u }
  v = if modulus.b < 0 { -bezout.v } else { bezout.v }
  prove modulus == Number { a: height * base.a, b: height * base.b }
  proof theory.cancel(height, u * base.a + v * base.b, 1)
  proof theory.cancel(height, width, height * norm(trace, base))
  Primitive { base, u, v }
}

// Moving by whole blocks, up along the slant and then across, adds a multiple of the modulus.
pub proof fn moves_keep_the_remainder(
  trace: Int,
  modulus: Number,
  width: Int,
  height: Int,
  slant: Int,
  rows: Int,
  columns: Int,
  point: Number,
  x: Number,
) {
  require trace == 0 or trace == -1, is_block(trace, modulus, width, height)
  require divides(trace, modulus, Number { a: slant, b: height })
  require x == Number { a: point.a + rows * slant + columns * width, b: point.b + rows * height }
  claim remainder_of(trace, x, modulus) == remainder_of(trace, point, modulus)

  across = conjugate(trace, primitive(trace, modulus, width, height).base)
  divides_with(trace, modulus, across, whole(width))
  divides_sum(
    trace,
    modulus,
    whole(rows),
    Number { a: slant, b: height },
    whole(columns),
    whole(width),
    minus(x, point),
  )
  same_remainder(trace, x, point, modulus)
}

// The point of the block that differs from x by a multiple of the modulus.
spec fn reduced(trace: Int, modulus: Number, width: Int, height: Int, x: Number) -> Number {
  opaque

  require trace == 0 or trace == -1, is_block(trace, modulus, width, height)
  claim 0 <= result.a < width and 0 <= result.b < height
  claim remainder_of(trace, result, modulus) == remainder_of(trace, x, modulus)

  Primitive { u, v, .. } = primitive(trace, modulus, width, height)
  up = Number { a: v - trace * u, b: u }
  slant = times(trace, up, modulus).a
  proof divides_with(trace, modulus, up, Number { a: slant, b: height })

  rows = x.b.floor_div(height)
  lowered = x.a - rows * slant
  columns = lowered.floor_div(width)
  point = Number { a: lowered.floor_mod(width), b: x.b.floor_mod(height) }
  proof moves_keep_the_remainder(trace, modulus, width, height, slant, rows, columns, point, x)
  point
}

proof fn no_multiple_fits(trace: Int, modulus: Number, width: Int, height: Int, k: Number) {
  require trace == 0 or trace == -1, is_block(trace, modulus, width, height)

  spec gap = times(trace, k, modulus)

  claim if -width < gap.a < width and -height < gap.b < height { gap == zero() } by {
    Primitive { base, u, v } = primitive(trace, modulus, width, height)
    small = times(trace, k, base)
    theory.small_multiple_is_zero(height, small.b)
    count = u * (k.a + trace * k.b) - v * k.b
    prove gap.a == width * count
    theory.small_multiple_is_zero(width, count)
  }
}

proof fn block_points_differ(trace: Int, modulus: Number, width: Int, height: Int, i: Int, j: Int) {
  require trace == 0 or trace == -1, is_block(trace, modulus, width, height)
  require 0 <= j < i < width * height

  spec x = block_point(width, i)
  spec y = block_point(width, j)

  claim remainder_of(trace, x, modulus) != remainder_of(trace, y, modulus)

  same_remainder(trace, x, y, modulus)
  prove every k: Number { times(trace, k, modulus) != minus(x, y) } by {
    no_multiple_fits(trace, modulus, width, height, k)
  }
}

pub proof fn block_has_each_remainder(trace: Int, modulus: Number, width: Int, height: Int) {
  require trace == 0 or trace == -1, is_block(trace, modulus, width, height)

  spec listed = block_remainders(trace, modulus, width, width * height)

  claim has_each_remainder_once(trace, modulus, listed)

  prove every i in 0..listed.size {
    every j in 0..i { listed[i] != listed[j] }
  } by {
    block_points_differ(trace, modulus, width, height, i, j)
  }

  prove every i in 0..listed.size { is_remainder(trace, listed[i], modulus) } by {
    remainder_is_settled(trace, block_point(width, i), modulus)
  }

  prove every x: Number { listed.has(remainder_of(trace, x, modulus)) } by {
    point = reduced(trace, modulus, width, height, x)
    index_of_point(width, height, point)
  }
}

pub proof fn each_remainder_is_listed_once(trace: Int, modulus: Number) {
  require trace == 0 or trace == -1, modulus != zero()
  claim has_each_remainder_once(trace, modulus, listed_remainders(trace, modulus))
  claim listed_remainders(trace, modulus).size == norm(trace, modulus)

  (width, height) = (norm(trace, modulus) / content(modulus), content(modulus))
  modulus_has_a_block(trace, modulus)
  block_has_each_remainder(trace, modulus, width, height)
}

pub proof fn point_is_listed(trace: Int, modulus: Number, width: Int, height: Int, point: Number) {
  require is_block(trace, modulus, width, height), 0 <= point.a < width, 0 <= point.b < height

  spec label = point.b * width + point.a

  claim 0 <= label < norm(trace, modulus)
  claim listed_remainders(trace, modulus).get(label) == remainder_of(trace, point, modulus)

  index_of_point(width, height, point)
}
