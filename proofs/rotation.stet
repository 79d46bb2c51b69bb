// Rotations divide the lattice into classes, each of which has just one standard point.

part of algebra

// How many turns take x into the standard sector.
pub spec fn turns_to_standard(trace: Int, x: Number) -> Int {
  once = turned(trace, x)
  twice = turned(trace, once)
  if is_standard(trace, x) { return 0 }
  if is_standard(trace, once) { return 1 }
  if is_standard(trace, twice) { return 2 }
  if is_standard(trace, turned(trace, twice)) { return 3 }
  if is_standard(trace, turned(trace, turned(trace, twice))) { 4 } else { 5 }
}

// A point that isn't zero first comes back after a whole circle.
pub proof fn turns_come_full_circle(trace: Int, x: Number, count: Int) {
  require trace == 0 or trace == -1, 1 <= count <= unit_count(trace)
  claim (turned_by(trace, x, count) == x) == (x == zero() or count == unit_count(trace)) by {
    unfold turned_by(trace, x, count) 7
    cases count
  }
}

pub proof fn rotates_by(trace: Int, x: Number, unit: Number, y: Number) {
  require norm(trace, unit) == 1, times(trace, x, unit) == y
  claim is_rotation(trace, x, y)
}

pub proof fn is_own_rotation(trace: Int, x: Number) {
  claim is_rotation(trace, x, x)

  rotates_by(trace, x, one(), x)
}

proof fn rotation_is_transitive(trace: Int, x: Number, y: Number, z: Number) {
  require trace == 0 or trace == -1, is_rotation(trace, x, y), is_rotation(trace, y, z)
  claim is_rotation(trace, x, z)

  prove every u: Number {
    every v: Number {
      if norm(trace, u) == 1
          and times(trace, x, u) == y
          and norm(trace, v) == 1
          and times(trace, y, v) == z {
        is_rotation(trace, x, z)
      }
    }
  } by {
    rotates_by(trace, x, times(trace, u, v), z)
  }
}

proof fn rotation_is_symmetric(trace: Int, x: Number, y: Number) {
  require trace == 0 or trace == -1, is_rotation(trace, x, y)
  claim is_rotation(trace, y, x)

  prove every u: Number {
    if norm(trace, u) == 1 and times(trace, x, u) == y { is_rotation(trace, y, x) }
  } by {
    rotates_by(trace, y, conjugate(trace, u), x)
  }
}

pub proof fn rotation_keeps_norm(trace: Int, x: Number, y: Number) {
  require trace == 0 or trace == -1, is_rotation(trace, x, y)
  claim norm(trace, y) == norm(trace, x)
}

pub proof fn turning_is_rotation(trace: Int, x: Number, y: Number) {
  require trace == 0 or trace == -1, is_rotation(trace, x, y)
  claim is_rotation(trace, x, turned(trace, y))

  rotation_is_transitive(trace, x, y, turned(trace, y))
}

proof fn standard_rotations_are_equal(trace: Int, x: Number, y: Number) {
  require trace == 0 or trace == -1
  require is_standard(trace, x), is_standard(trace, y), is_rotation(trace, x, y)
  claim x == y
}

pub proof fn standard_is_unique(trace: Int, x: Number, y: Number, for_x: Number, for_y: Number) {
  require trace == 0 or trace == -1
  require is_standard(trace, for_x), is_rotation(trace, x, for_x)
  require is_standard(trace, for_y), is_rotation(trace, y, for_y)
  claim (for_x == for_y) == is_rotation(trace, x, y)

  if for_x == for_y {
    rotation_is_symmetric(trace, y, for_y)
    rotation_is_transitive(trace, x, for_x, y)
  } else if is_rotation(trace, x, y) {
    // The rotations lead from x's standard back to x, on to y, and then to y's standard.
    rotation_is_symmetric(trace, x, for_x)
    rotation_is_transitive(trace, for_x, x, y)
    rotation_is_transitive(trace, for_x, y, for_y)
    standard_rotations_are_equal(trace, for_x, for_y)
  }
}
