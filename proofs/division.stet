// Rounding a quotient to the nearest point leaves the smallest remainder, which depends only on the
// class of the number modulo the divisor.

part of algebra

proof fn cell_is_small(trace: Int, x: Number, scale: Int) {
  require trace == 0 or trace == -1, is_in_cell(trace, x, scale)
  claim (2 - trace) * norm(trace, x) <= scale * scale
}

proof fn cancel_scale(n: Int, scale: Int) {
  require scale > 0, n * scale <= scale * scale
  claim n <= scale
}

pub proof fn nearest_leaves_little(
  trace: Int,
  x: Number,
  divisor: Number,
  quotient: Number,
  remainder: Number,
) {
  require trace == 0 or trace == -1, norm(trace, divisor) > 0
  require is_nearest(
    trace,
    times(trace, x, conjugate(trace, divisor)),
    norm(trace, divisor),
    quotient,
  )
  require plus(remainder, times(trace, quotient, divisor)) == x
  claim 0 <= norm(trace, remainder) and (2 - trace) * norm(trace, remainder) <= norm(trace, divisor)

  scale = norm(trace, divisor)
  scaled = times(trace, x, conjugate(trace, divisor))
  error = times(trace, remainder, conjugate(trace, divisor))
  prove error == Number { a: scaled.a - quotient.a * scale, b: scaled.b - quotient.b * scale }
  cell_is_small(trace, error, scale)
  norms_multiply(trace, remainder, conjugate(trace, divisor))
  cancel_scale((2 - trace) * norm(trace, remainder), scale)
}

pub proof fn floor_is_unique(n: Int, scale: Int, quotient: Int, remainder: Int) {
  require 0 <= remainder < scale, quotient * scale + remainder == n
  claim n.floor_div(scale) == quotient and n.floor_mod(scale) == remainder
}

pub proof fn remainder_is_smaller(trace: Int, x: Number, divisor: Number) {
  require trace == 0 or trace == -1, divisor != zero()
  claim 0 <= norm(trace, remainder_of(trace, x, divisor)) < norm(trace, divisor)
  claim plus(times(trace, quotient_of(trace, x, divisor), divisor), remainder_of(trace, x, divisor))
    == x

  nearest_leaves_little(
    trace,
    x,
    divisor,
    quotient_of(trace, x, divisor),
    remainder_of(trace, x, divisor),
  )
}

// Twice the dot product.
spec fn dot(trace: Int, x: Number, y: Number) -> Int {
  (2 * x.a + trace * x.b) * y.a + (2 * x.b + trace * x.a) * y.b
}

proof fn product_is_bounded(n: Int, scale: Int, k: Int) {
  require -scale <= n <= scale
  claim n * k <= scale * k * k
}

// What's no nearer to any of the origin's neighbors is no nearer to any other lattice point.
proof fn cell_is_nearest(trace: Int, x: Number, scale: Int, point: Number) {
  require trace == 0 or trace == -1, is_in_cell(trace, x, scale)
  claim dot(trace, x, point) <= scale * norm(trace, point)

  if trace == 0 {
    product_is_bounded(2 * x.a, scale, point.a)
    product_is_bounded(2 * x.b, scale, point.b)
  } else {
    // The point is a sum of steps to two adjacent neighbors.
    (p, q) = (2 * x.a - x.b, 2 * x.b - x.a)
    if point.a * point.b <= 0 {
      two_steps_are_bounded(p, -q, scale, point.a, -point.b)  // They're 1 and -ω.
    } else if point.b * (point.a - point.b) >= 0 {
      two_steps_are_bounded(p, p + q, scale, point.a - point.b, point.b)  // They're 1 and 1 + ω.
    } else {
      two_steps_are_bounded(q, p + q, scale, point.b - point.a, point.a)  // They're ω and 1 + ω.
    }
  }
}

proof fn two_steps_are_bounded(p: Int, q: Int, scale: Int, j: Int, k: Int) {
  require -scale <= p <= scale, -scale <= q <= scale, j * k >= 0
  claim p * j + q * k <= scale * (j * j + j * k + k * k)
}

proof fn no_step_helps(trace: Int, left: Number, divisor: Number, step: Number, moved: Number) {
  require trace == 0 or trace == -1, moved == minus(left, times(trace, step, divisor))
  require is_in_cell(trace, times(trace, left, conjugate(trace, divisor)), norm(trace, divisor))
  claim norm(trace, left) <= norm(trace, moved)

  cell_is_nearest(trace, times(trace, left, conjugate(trace, divisor)), norm(trace, divisor), step)
}

proof fn nearest_leaves_least(
  trace: Int,
  x: Number,
  divisor: Number,
  quotient: Number,
  other: Number,
) {
  require trace == 0 or trace == -1
  require is_nearest(
    trace,
    times(trace, x, conjugate(trace, divisor)),
    norm(trace, divisor),
    quotient,
  )
  claim norm(trace, minus(x, times(trace, quotient, divisor)))
    <= norm(trace, minus(x, times(trace, other, divisor)))

  (left, step) = (minus(x, times(trace, quotient, divisor)), minus(other, quotient))
  no_step_helps(trace, left, divisor, step, minus(x, times(trace, other, divisor)))
}

pub proof fn remainder_is_least(trace: Int, x: Number, divisor: Number) {
  require trace == 0 or trace == -1, divisor != zero()

  spec left = norm(trace, remainder_of(trace, x, divisor))

  claim every other: Number { left <= norm(trace, minus(x, times(trace, other, divisor))) } by {
    only_zero_has_no_size(trace, divisor)
    nearest_leaves_least(trace, x, divisor, quotient_of(trace, x, divisor), other)
  }
}

proof fn rounding_shifts(trace: Int, x: Number, scale: Int, k: Number, shifted: Number) {
  require scale > 0, shifted == Number { a: x.a + k.a * scale, b: x.b + k.b * scale }
  claim rounded(trace, shifted, scale) == plus(rounded(trace, x, scale), k)

  floor_is_unique(shifted.a, scale, x.a.floor_div(scale) + k.a, x.a.floor_mod(scale))
  floor_is_unique(shifted.b, scale, x.b.floor_div(scale) + k.b, x.b.floor_mod(scale))
}

proof fn multiples_keep_the_remainder(
  trace: Int,
  x: Number,
  y: Number,
  divisor: Number,
  k: Number,
) {
  require trace == 0 or trace == -1, divisor != zero(), x == plus(y, times(trace, k, divisor))
  claim remainder_of(trace, x, divisor) == remainder_of(trace, y, divisor)

  mirrored = conjugate(trace, divisor)
  rounding_shifts(
    trace,
    times(trace, y, mirrored),
    norm(trace, divisor),
    k,
    times(trace, x, mirrored),
  )
}

pub proof fn same_remainder(trace: Int, x: Number, y: Number, divisor: Number) {
  require trace == 0 or trace == -1, divisor != zero()

  spec is_same = remainder_of(trace, x, divisor) == remainder_of(trace, y, divisor)

  claim is_same == is_congruent(trace, x, y, divisor)

  if is_same {
    unfold remainder_of(trace, x, divisor)
    unfold remainder_of(trace, y, divisor)
    steps = minus(quotient_of(trace, x, divisor), quotient_of(trace, y, divisor))
    divides_with(trace, divisor, steps, minus(x, y))
  } else {
    prove every k: Number { times(trace, k, divisor) != minus(x, y) } by {
      multiples_keep_the_remainder(trace, x, y, divisor, k)
    }
  }
}

proof fn remainder_is_settled(trace: Int, x: Number, modulus: Number) {
  require trace == 0 or trace == -1, modulus != zero()

  spec left = remainder_of(trace, x, modulus)

  claim is_remainder(trace, left, modulus)

  multiples_keep_the_remainder(trace, x, left, modulus, quotient_of(trace, x, modulus))
}
