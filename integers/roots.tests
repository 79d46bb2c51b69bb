type Exponent = Int where 1 <= it <= 40

test "a root is rounded down, on each side of a power" (limbs: [u64; 3], exponent: Exponent) {
  root = Nat.from_limbs(limbs).add(nat(2))
  power = root.pow(exponent)
  expect floor_root(power, exponent) == root
  expect floor_root(power.checked_sub(nat(1)) else never, exponent) == root.checked_sub(nat(1))
  expect floor_root(root.add(nat(1)).pow(exponent).checked_sub(nat(1)) else never, exponent) == root
}

test "a power of the smallest possible root is noticed, and its neighbor in size isn't" {
  for exponent in primes_below(300) {
    expect find_root(nat(1009).pow(Size(exponent))) == nat(1009)
    expect find_root(nat(1009).pow(Size(exponent - 1)).mul(nat(1013))) is none
  }
}
