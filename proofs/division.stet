// Rounding a quotient to the nearest point leaves a small remainder.

part of algebra

proof fn cell_is_small(trace: Int, x: Number, scale: Int) {
  require trace == 0 or trace == -1, is_in_cell(trace, x, scale)
  claim (2 - trace) * norm(trace, x) <= scale * scale
}

proof fn cancel_scale(n: Int, scale: Int) {
  require scale > 0, n * scale <= scale * scale
  claim n <= scale
}

pub proof fn nearest_leaves_little(
  trace: Int,
  x: Number,
  divisor: Number,
  quotient: Number,
  remainder: Number,
) {
  require trace == 0 or trace == -1, norm(trace, divisor) > 0
  require is_nearest(
    trace,
    times(trace, x, conjugate(trace, divisor)),
    norm(trace, divisor),
    quotient,
  )
  require plus(remainder, times(trace, quotient, divisor)) == x
  claim 0 <= norm(trace, remainder) and (2 - trace) * norm(trace, remainder) <= norm(trace, divisor)

  scale = norm(trace, divisor)
  scaled = times(trace, x, conjugate(trace, divisor))
  error = times(trace, remainder, conjugate(trace, divisor))
  prove error == Number { a: scaled.a - quotient.a * scale, b: scaled.b - quotient.b * scale }
  cell_is_small(trace, error, scale)
  norms_multiply(trace, remainder, conjugate(trace, divisor))
  cancel_scale((2 - trace) * norm(trace, remainder), scale)
}
