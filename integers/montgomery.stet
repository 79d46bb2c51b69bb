// Fast arithmetic modulo one odd number, for the inner loops of factoring.

import big { Nat }
import big/limbs
import ./naturals { modulo, nat }

// A number below the modulus, in Montgomery form, with as many 64-bit limbs as the modulus has.
// Each operation takes its first operand, so that it can reuse that one's memory.
pub type Residue { words: List<u64> }

pub type Modulus { pub readonly n: Nat, inverse: u64, scratch: List<u64> }

pub fn Modulus.new(n: Nat) -> Modulus {
  require n.is_odd()

  Modulus {
    n: copy n,
    inverse: limbs.montgomery_inverse(n.limbs[0]),
    scratch: List.filled(2 * n.limbs.size, u64(0)),
  }
}

pub fn Modulus.residue(self, x: Int) -> Residue {
  size = @n.limbs.size
  Residue { words: modulo(nat(x).shl(Size(64 * size)), @n).low_limbs(size) }
}

// Returns the number that a residue stands for.
pub fn Modulus.to_nat(edit self, take x: Residue) -> Nat {
  plain_one = Residue { words: nat(1).low_limbs(@n.limbs.size) }
  Nat.from_limbs(@mul(x, plain_one).words)
}

// Returns the greatest common divisor of x and the modulus.
pub fn Modulus.common_factor(self, x: Residue) -> Nat { x.gcd(@n) }

// The same for a divisor of the modulus.
pub fn Residue.gcd(self, divisor: Nat) -> Nat { Nat.from_limbs(@words).gcd(divisor) }

pub fn Modulus.add(edit self, take x: Residue, y: Residue) -> Residue {
  carry = add_words(edit x.words, y.words)
  limbs.reduce_once(edit x.words, carry, @n.limbs, edit @scratch[..@n.limbs.size])
  x
}

pub fn Modulus.sub(self, take x: Residue, y: Residue) -> Residue {
  var borrow = i128(0)
  for at, edit word in x.words {
    difference = i128(word) - y.words[at] + borrow
    word = u64.wrap(difference)
    borrow = difference >> 64
  }

  // The carry that this drops cancels the borrow.
  if borrow != 0 { _ = add_words(edit x.words, @n.limbs) }
  x
}

pub fn Modulus.mul(edit self, take x: Residue, y: Residue) -> Residue {
  limbs.montgomery_mul(edit x.words, y.words, @n.limbs, @inverse, edit @scratch)
  x
}

pub fn Modulus.square(edit self, take x: Residue) -> Residue {
  limbs.montgomery_square(edit x.words, @n.limbs, @inverse, edit @scratch)
  x
}

// Adds y to x, and returns the carry out of the top limb.
fn add_words(edit x: [u64], y: [u64]) -> u64 {
  var carry = u64(0)
  for at, edit word in x {
    sum = i128(word) + y[at] + carry
    word = u64.wrap(sum)
    carry = u64(sum >> 64)
  }

  carry
}
