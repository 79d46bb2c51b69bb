fn Modulus.from_nat(self, x: Nat) -> Residue {
  size = @n.limbs.size
  Residue { words: modulo(x.shl(Size(64 * size)), @n).low_limbs(size) }
}

test "residues behave as big numbers do" (
  lowest: u64,
  higher: List<u64>,
  xs: List<u64>,
  ys: List<u64>,
) {
  var ring = Modulus.new(Nat.from_limbs([lowest | 1] + higher))
  (x, y) = (Nat.from_limbs(xs), Nat.from_limbs(ys))
  (left, right) = (ring.from_nat(x), ring.from_nat(y))
  expect ring.add(left, right) == ring.from_nat(x.add(y))
  expect ring.sub(ring.from_nat(x.add(y)), right) == left
  expect ring.mul(left, right) == ring.from_nat(x.mul(y))
  expect ring.square(left) == ring.from_nat(x.mul(x))
  expect ring.to_nat(left) == modulo(x, ring.n)
  expect ring.common_factor(left) == x.gcd(ring.n)
}

test "a sum may carry out of a modulus that fills its limbs" {
  var ring = Modulus.new(Nat.from_limbs([u64.max_value(), u64.max_value()]))
  minus_one = ring.sub(ring.residue(0), ring.residue(1))
  expect ring.add(minus_one, minus_one) == ring.sub(ring.residue(3), ring.residue(5))
}
