// The nearest quotient beats every other, and only its neighbors can leave less than the divisor.
// So a search of those neighbors finds the best quotient that doesn't overshoot.

part of algebra

spec fn is_next_to(x: Number, y: Number) -> Bool { -1 <= x.a - y.a <= 1 and -1 <= x.b - y.b <= 1 }

// What a search in the order of ties knows when it reaches `next`. Either it has found nothing, or
// `best` beats every other inward quotient so far, and leaves `least`.
pub spec fn is_best_before(
  trace: Int,
  x: Number,
  divisor: Number,
  best: Number,
  least: Int,
  next: Number,
) -> Bool {
  is_found = is_inward(trace, x, divisor, best)
  (if is_found {
    least == left_by(trace, x, divisor, best) and wins_tie(best, next)
  } else {
    least == norm(trace, divisor) and best == quotient_of(trace, x, divisor)
  })
    and every other: Number {
      if is_inward(trace, x, divisor, other) and wins_tie(other, next) {
        is_found and (other == best or beats(trace, x, divisor, best, other))
      }
    }
}

proof fn small_steps_are_neighbors(trace: Int, step: Number, scale: Int) {
  require trace == 0 or trace == -1, scale > 0, norm(trace, step) * scale < 3 * scale
  claim is_next_to(step, zero())
}

// This follows from the parallelogram law.
proof fn difference_is_bounded(trace: Int, x: Number, y: Number) {
  require trace == 0 or trace == -1
  claim norm(trace, minus(x, y)) <= 2 * norm(trace, x) + 2 * norm(trace, y)

  only_zero_has_no_size(trace, plus(x, y))
}

proof fn only_neighbors_leave_little(
  trace: Int,
  x: Number,
  divisor: Number,
  nearest: Number,
  other: Number,
) {
  require trace == 0 or trace == -1, norm(trace, divisor) > 0
  require 2 * left_by(trace, x, divisor, nearest) <= norm(trace, divisor)
  require left_by(trace, x, divisor, other) < norm(trace, divisor)
  claim is_next_to(other, nearest)

  (left, other_left) =
    (minus(x, times(trace, nearest, divisor)), minus(x, times(trace, other, divisor)))
  step = minus(other, nearest)
  difference_is_bounded(trace, left, other_left)
  norms_multiply(trace, step, divisor)
  small_steps_are_neighbors(trace, step, norm(trace, divisor))
}

// `rounded` takes a point only if it's strictly nearer than each neighbor that would win a tie.
proof fn rounding_wins_ties(trace: Int, x: Number, scale: Int, step: Number) {
  require trace == 0 or trace == -1, scale > 0, is_next_to(step, zero()), wins_tie(step, zero())
  claim dot(trace, minus(x, scaled(scale, rounded(trace, x, scale))), step)
    < scale * norm(trace, step)
}

proof fn left_after_step(trace: Int, x: Number, divisor: Number, quotient: Number, other: Number) {
  require trace == 0 or trace == -1

  spec (scale, step) = (norm(trace, divisor), minus(other, quotient))
  spec error = minus(times(trace, x, conjugate(trace, divisor)), scaled(scale, quotient))

  claim left_by(trace, x, divisor, other)
    == left_by(trace, x, divisor, quotient) + scale * norm(trace, step) - dot(trace, error, step)
}

proof fn nearest_leaves_half(trace: Int, x: Number, divisor: Number) {
  require trace == 0 or trace == -1, divisor != zero()
  claim 0 <= 2 * left_by(trace, x, divisor, quotient_of(trace, x, divisor)) <= norm(trace, divisor)

  nearest = quotient_of(trace, x, divisor)
  nearest_leaves_little(trace, x, divisor, nearest, minus(x, times(trace, nearest, divisor)))
}

proof fn nearest_beats(trace: Int, x: Number, divisor: Number, other: Number) {
  require trace == 0 or trace == -1, divisor != zero()
  require left_by(trace, x, divisor, other) < norm(trace, divisor)

  spec nearest = quotient_of(trace, x, divisor)

  claim is_next_to(other, nearest)
  claim other == nearest or beats(trace, x, divisor, nearest, other)

  nearest_leaves_half(trace, x, divisor)
  only_neighbors_leave_little(trace, x, divisor, nearest, other)
  if wins_tie(other, nearest) {
    // The prover can do without this step, but it's the reason that there's no tie here.
    product = times(trace, x, conjugate(trace, divisor))
    rounding_wins_ties(trace, product, norm(trace, divisor), minus(other, nearest))
    left_after_step(trace, x, divisor, nearest, other)
  } else {
    nearest_leaves_least(trace, x, divisor, nearest, other)
  }
}

pub proof fn nearest_is_central(trace: Int, x: Number, divisor: Number) {
  require trace == 0 or trace == -1, divisor != zero()

  spec nearest = quotient_of(trace, x, divisor)

  claim left_by(trace, x, divisor, nearest) < norm(trace, divisor)
  claim every other: Number {
    if left_by(trace, x, divisor, other) < norm(trace, divisor) {
      is_next_to(other, nearest) and (other == nearest or beats(trace, x, divisor, nearest, other))
    }
  } by {
    if left_by(trace, x, divisor, other) < norm(trace, divisor) {
      nearest_beats(trace, x, divisor, other)
    }
  }

  nearest_leaves_half(trace, x, divisor)
}

// Whether `point` is less than 1 from x / scale, and no farther from the origin. This and what
// follows are about the triangular lattice, whose trace is -1.
spec fn is_just_inside(x: Number, scale: Int, point: Number) -> Bool {
  opaque

  norm(-1, scaled(scale, point)) <= norm(-1, x)
    and norm(-1, minus(x, scaled(scale, point))) < scale * scale
}

// The squared length of i steps along 1 and j steps along 1 + ω.
spec fn span(i: Int, j: Int) -> Int { i * i + i * j + j * j }

// Where rounding both counts down would leave too much, there's room to round the smaller one up.
proof fn smaller_count_can_round_up(i: Int, j: Int, s: Int, t: Int, scale: Int) {
  require 0 <= i <= j, 0 <= s < scale, 0 <= t < scale, span(s, t) >= scale * scale
  claim span(i + scale, j) <= span(i + s, j + t) and span(s - scale, t) < scale * scale

  prove s + t >= scale
}

proof fn rounding_down_shortens(i: Int, j: Int, s: Int, t: Int) {
  require i >= 0, j >= 0, s >= 0, t >= 0
  claim span(i, j) <= span(i + s, j + t)
}

proof fn counts_are_just_inside(x: Number, scale: Int, i: Int, j: Int) {
  require span(i * scale, j * scale) <= span(x.a - x.b, x.b)
  require span(x.a - x.b - i * scale, x.b - j * scale) < scale * scale
  claim is_just_inside(x, scale, Number { a: i + j, b: j })
}

proof fn standard_has_point_inside(x: Number, scale: Int) {
  require scale > 0, is_standard(-1, x)
  claim any point: Number { is_just_inside(x, scale, point) }

  (i, s) = ((x.a - x.b).floor_div(scale), (x.a - x.b).floor_mod(scale))
  (j, t) = (x.b.floor_div(scale), x.b.floor_mod(scale))
  if span(s, t) < scale * scale {
    rounding_down_shortens(i * scale, j * scale, s, t)
    counts_are_just_inside(x, scale, i, j)
  } else if i <= j {
    smaller_count_can_round_up(i * scale, j * scale, s, t, scale)
    counts_are_just_inside(x, scale, i + 1, j)
  } else {
    smaller_count_can_round_up(j * scale, i * scale, t, s, scale)
    counts_are_just_inside(x, scale, i, j + 1)
  }
}

proof fn has_point_inside(x: Number, scale: Int) {
  require scale > 0
  decreases turns_to_standard(-1, x)
  claim any point: Number { is_just_inside(x, scale, point) }

  if is_standard(-1, x) {
    standard_has_point_inside(x, scale)
  } else {
    has_point_inside(turned(-1, x), scale)
    prove every point: Number {
      if is_just_inside(turned(-1, x), scale, point) {
        is_just_inside(x, scale, Number { a: point.b, b: point.b - point.a })
      }
    }
  }
}

proof fn point_inside_is_inward(x: Number, divisor: Number, point: Number) {
  require norm(-1, divisor) > 0
  require is_just_inside(times(-1, x, conjugate(-1, divisor)), norm(-1, divisor), point)
  claim is_inward(-1, x, divisor, point)

  (mirrored, scale, multiple) =
    (conjugate(-1, divisor), norm(-1, divisor), times(-1, point, divisor))
  unfold left_by(-1, x, divisor, point)
  prove norm(-1, mirrored) == scale
  prove times(-1, multiple, mirrored) == scaled(scale, point)
  prove times(-1, minus(x, multiple), mirrored)
    == minus(times(-1, x, mirrored), scaled(scale, point))
  norms_multiply(-1, x, mirrored)
  norms_multiply(-1, multiple, mirrored)
  norms_multiply(-1, minus(x, multiple), mirrored)
}

pub proof fn triangular_has_inward_quotient(x: Number, divisor: Number) {
  require divisor != zero()
  claim any quotient: Number { is_inward(-1, x, divisor, quotient) }

  (product, scale) = (times(-1, x, conjugate(-1, divisor)), norm(-1, divisor))
  has_point_inside(product, scale)
  prove every point: Number {
    if is_just_inside(product, scale, point) { is_inward(-1, x, divisor, point) }
  } by {
    if is_just_inside(product, scale, point) { point_inside_is_inward(x, divisor, point) }
  }
}
