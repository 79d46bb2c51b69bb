// A point's label is the number of the block's point that it's congruent to.

part of algebra

pub proof fn modulus_has_a_block(trace: Int, modulus: Number) {
  require trace == 0 or trace == -1, modulus != zero()

  spec height = content(modulus)

  claim height > 0 and is_block(trace, modulus, norm(trace, modulus) / height, height)

  base = Number { a: modulus.a / height, b: modulus.b / height }
  prove modulus == scaled(height, base)
  theory.divides_with(height, height * norm(trace, base), norm(trace, modulus))
}

pub proof fn block_is_listed(trace: Int, modulus: Number, width: Int, height: Int) {
  require is_block(trace, modulus, width, height)
  claim listed_remainders(trace, modulus) == block_remainders(trace, modulus, width, width * height)
}

pub proof fn each_remainder_is_listed_once(trace: Int, modulus: Number) {
  require trace == 0 or trace == -1, modulus != zero()
  claim has_each_remainder_once(trace, modulus, listed_remainders(trace, modulus))
  claim listed_remainders(trace, modulus).size == norm(trace, modulus)

  (width, height) = (norm(trace, modulus) / content(modulus), content(modulus))
  modulus_has_a_block(trace, modulus)
  block_has_each_remainder(trace, modulus, width, height)
}

pub proof fn point_is_listed(trace: Int, modulus: Number, width: Int, height: Int, point: Number) {
  require is_block(trace, modulus, width, height), 0 <= point.a < width, 0 <= point.b < height

  spec label = point.b * width + point.a

  claim 0 <= label < norm(trace, modulus)
  claim listed_remainders(trace, modulus).get(label) == remainder_of(trace, point, modulus)

  index_of_point(width, height, point)
}

// Moving by whole blocks, up along the slant and then across, adds a multiple of the modulus.
pub proof fn moves_keep_the_remainder(
  trace: Int,
  modulus: Number,
  width: Int,
  height: Int,
  slant: Int,
  rows: Int,
  columns: Int,
  point: Number,
  x: Number,
) {
  require trace == 0 or trace == -1, is_block(trace, modulus, width, height)
  require divides(trace, modulus, Number { a: slant, b: height })
  require x == Number { a: point.a + rows * slant + columns * width, b: point.b + rows * height }
  claim remainder_of(trace, x, modulus) == remainder_of(trace, point, modulus)

  across = conjugate(trace, primitive(trace, modulus, width, height).base)
  divides_with(trace, modulus, across, whole(width))
  divides_sum(
    trace,
    modulus,
    whole(rows),
    Number { a: slant, b: height },
    whole(columns),
    whole(width),
    minus(x, point),
  )
  same_remainder(trace, x, point, modulus)
}
