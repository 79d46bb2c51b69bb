// A circle is in order of angle if its standard sector is sorted by b, and then turned step by
// step.

part of algebra

// Which sector x is in, counting counterclockwise from the standard one.
pub spec fn sector_of(trace: Int, x: Number) -> Int {
  opaque

  claim if trace == 0 or trace == -1 { 0 <= result < unit_count(trace) }

  if is_standard(trace, x) { 0 } else { unit_count(trace) - turns_to_standard(trace, x) }
}

pub proof fn b_grows_with_angle(trace: Int, x: Number, y: Number) {
  require trace == 0 or trace == -1
  require is_standard(trace, x), is_standard(trace, y), norm(trace, x) == norm(trace, y)
  claim if x.b == y.b { x == y } by {
    if x.a != y.a { theory.cancel(x.a - y.a, x.a + y.a + trace * x.b, 0) }
  }

  claim if x.b < y.b { cross(x, y) > 0 }
}

pub proof fn later_sector_has_larger_angle(trace: Int, x: Number, y: Number) {
  require trace == 0 or trace == -1, x != zero(), y != zero()
  claim if sector_of(trace, x) < sector_of(trace, y) { has_smaller_angle(x, y) } by {
    if is_below_180(x) == is_below_180(y) {
      (up_x, up_y) = if is_below_180(x) { (x, y) } else { (negated(x), negated(y)) }

      // One of the sectors' edges lies between them.
      edge_separates(up_x, up_y, if up_x.a > 0 and up_y.a <= 0 { 0 } else { 1 })
    }
  }

  claim if sector_of(trace, x) == sector_of(trace, y) and cross(x, y) > 0 {
    has_smaller_angle(x, y)
  }
}

// The line through (slope, 1) has x on its right, and doesn't have y there.
proof fn edge_separates(x: Number, y: Number, slope: Int) {
  require x.b >= 0, y.b > 0, x.a > slope * x.b, y.a <= slope * y.b
  claim cross(x, y) > 0
}

pub proof fn turns_reach_sector(trace: Int, x: Number, count: Int, y: Number) {
  require trace == 0 or trace == -1, 0 <= count < unit_count(trace)
  require is_standard(trace, x), x != zero(), y == times(trace, x, turned_by(trace, one(), count))
  claim sector_of(trace, y) == count by { unfold turned_by(trace, one(), count) 7 }
}

pub proof fn turning_keeps_cross(trace: Int, x: Number, y: Number, unit: Number) {
  require trace == 0 or trace == -1, norm(trace, unit) == 1
  claim cross(times(trace, x, unit), times(trace, y, unit)) == cross(x, y)
}

// The standard number that turns into x.
pub spec fn turned_back(trace: Int, x: Number) -> Number {
  opaque

  require trace == 0 or trace == -1
  claim is_standard(trace, result) and norm(trace, result) == norm(trace, x)
  claim times(trace, result, turned_by(trace, one(), sector_of(trace, x))) == x

  count = sector_of(trace, x)
  unit = turned_by(trace, one(), count)
  back = times(trace, x, conjugate(trace, unit))
  proof norms_multiply(trace, x, conjugate(trace, unit))
  prove is_standard(trace, back) and times(trace, back, unit) == x by {
    unfold turned_by(trace, one(), count) 7
    unfold sector_of(trace, x)
    cases count, trace == 0
  }

  back
}
