// The nearest quotient beats every other, and only its neighbors can leave less than the divisor.
// So a search of those neighbors finds the best quotient that doesn't overshoot.

part of algebra

spec fn is_next_to(x: Number, y: Number) -> Bool { -1 <= x.a - y.a <= 1 and -1 <= x.b - y.b <= 1 }

// What a search in the order of ties knows when it reaches `next`. Either it has found nothing, or
// `best` beats every other inward quotient so far, and leaves `least`.
pub spec fn is_best_before(
  trace: Int,
  x: Number,
  divisor: Number,
  best: Number,
  least: Int,
  next: Number,
) -> Bool {
  is_found = is_inward(trace, x, divisor, best)
  (if is_found {
    least == left_by(trace, x, divisor, best) and wins_tie(best, next)
  } else {
    least == norm(trace, divisor) and best == quotient_of(trace, x, divisor)
  })
    and every other: Number {
      if is_inward(trace, x, divisor, other) and wins_tie(other, next) {
        is_found and (other == best or beats(trace, x, divisor, best, other))
      }
    }
}

proof fn small_steps_are_neighbors(trace: Int, step: Number, scale: Int) {
  require trace == 0 or trace == -1, scale > 0, norm(trace, step) * scale < 3 * scale
  claim is_next_to(step, zero())

  prove norm(trace, step) <= 2
}

// This follows from the parallelogram law.
proof fn difference_is_bounded(trace: Int, x: Number, y: Number) {
  require trace == 0 or trace == -1
  claim norm(trace, minus(x, y)) <= 2 * norm(trace, x) + 2 * norm(trace, y)

  only_zero_has_no_size(trace, plus(x, y))
}

proof fn only_neighbors_leave_little(
  trace: Int,
  x: Number,
  divisor: Number,
  nearest: Number,
  other: Number,
) {
  require trace == 0 or trace == -1, norm(trace, divisor) > 0
  require 2 * left_by(trace, x, divisor, nearest) <= norm(trace, divisor)
  require left_by(trace, x, divisor, other) < norm(trace, divisor)
  claim is_next_to(other, nearest)

  unfold left_by(trace, x, divisor, nearest)
  unfold left_by(trace, x, divisor, other)
  (left, other_left) =
    (minus(x, times(trace, nearest, divisor)), minus(x, times(trace, other, divisor)))
  step = minus(other, nearest)
  prove minus(left, other_left) == times(trace, step, divisor)
  difference_is_bounded(trace, left, other_left)
  norms_multiply(trace, step, divisor)
  small_steps_are_neighbors(trace, step, norm(trace, divisor))
}

// `rounded` takes a point only if it's strictly nearer than each neighbor that would win a tie.
proof fn rounding_wins_ties(trace: Int, x: Number, scale: Int, step: Number) {
  require trace == 0 or trace == -1, scale > 0, is_next_to(step, zero()), wins_tie(step, zero())
  claim dot(trace, minus(x, scaled(scale, rounded(trace, x, scale))), step)
    < scale * norm(trace, step)

  (a, b) = (x.a.floor_mod(scale), x.b.floor_mod(scale))
  error = minus(Number { a, b }, scaled(scale, nearest_corner(trace, a, b, scale)))
  prove error == minus(x, scaled(scale, rounded(trace, x, scale)))
  corner_wins_ties(trace, a, b, scale, step)
}

proof fn corner_wins_ties(trace: Int, a: Int, b: Int, scale: Int, step: Number) {
  require trace == 0 or trace == -1, 0 <= a < scale, 0 <= b < scale
  require is_next_to(step, zero()), wins_tie(step, zero())
  claim dot(trace, minus(Number { a, b }, scaled(scale, nearest_corner(trace, a, b, scale))), step)
    < scale * norm(trace, step)
}

proof fn left_after_step(trace: Int, x: Number, divisor: Number, quotient: Number, other: Number) {
  require trace == 0 or trace == -1

  spec (scale, step) = (norm(trace, divisor), minus(other, quotient))
  spec error = minus(times(trace, x, conjugate(trace, divisor)), scaled(scale, quotient))

  claim left_by(trace, x, divisor, other)
    == left_by(trace, x, divisor, quotient) + scale * norm(trace, step) - dot(trace, error, step)

  unfold left_by(trace, x, divisor, quotient)
  unfold left_by(trace, x, divisor, other)
}

proof fn nearest_leaves_half(trace: Int, x: Number, divisor: Number) {
  require trace == 0 or trace == -1, divisor != zero()
  claim 0 <= 2 * left_by(trace, x, divisor, quotient_of(trace, x, divisor)) <= norm(trace, divisor)

  nearest = quotient_of(trace, x, divisor)
  only_zero_has_no_size(trace, divisor)
  unfold left_by(trace, x, divisor, nearest)
  nearest_leaves_little(trace, x, divisor, nearest, minus(x, times(trace, nearest, divisor)))
}

proof fn nearest_beats(trace: Int, x: Number, divisor: Number, other: Number) {
  require trace == 0 or trace == -1, divisor != zero()
  require left_by(trace, x, divisor, other) < norm(trace, divisor)

  spec nearest = quotient_of(trace, x, divisor)

  claim is_next_to(other, nearest)
  claim other == nearest or beats(trace, x, divisor, nearest, other)

  only_zero_has_no_size(trace, divisor)
  nearest_leaves_half(trace, x, divisor)
  only_neighbors_leave_little(trace, x, divisor, nearest, other)
  if wins_tie(other, nearest) {
    rounding_wins_ties(
      trace,
      times(trace, x, conjugate(trace, divisor)),
      norm(trace, divisor),
      minus(other, nearest),
    )
    left_after_step(trace, x, divisor, nearest, other)
  } else {
    unfold left_by(trace, x, divisor, nearest)
    unfold left_by(trace, x, divisor, other)
    nearest_leaves_least(trace, x, divisor, nearest, other)
  }
}

pub proof fn nearest_is_central(trace: Int, x: Number, divisor: Number) {
  require trace == 0 or trace == -1, divisor != zero()

  spec nearest = quotient_of(trace, x, divisor)

  claim left_by(trace, x, divisor, nearest) < norm(trace, divisor)
  claim every other: Number {
    if left_by(trace, x, divisor, other) < norm(trace, divisor) {
      is_next_to(other, nearest) and (other == nearest or beats(trace, x, divisor, nearest, other))
    }
  } by {
    if left_by(trace, x, divisor, other) < norm(trace, divisor) {
      nearest_beats(trace, x, divisor, other)
    }
  }

  only_zero_has_no_size(trace, divisor)
  nearest_leaves_half(trace, x, divisor)
}
