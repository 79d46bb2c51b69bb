fn is_infinite(ring: Modulus, z: Residue) -> Bool { ring.common_factor(z) == ring.n }

// By Hasse's theorem, a group modulo 10,007 has from 9,808 to 10,208 points.
test "a curve's point reaches infinity at a multiple of 12 that could be the group's size" {
  var ring = Modulus.new(nat(10_007))
  (curve, point) = suyama_curve(edit ring, each(6..16))
  sizes = List.filled_by(33, at => 9816 + 12 * at)
  expect sizes.any(size => {
    multiple = curve.multiply(edit ring, point, size)
    is_infinite(ring, multiple.z)
  })
}

test "the second stage notices each prime that takes the point to infinity" {
  var ring = Modulus.new(nat(10_007)), noticed = 0
  primes = primes_below(900).filter(prime => prime > stride)
  for seed in 6..40 {
    (curve, start) = suyama_curve(edit ring, seed)
    point = curve.multiply(edit ring, start, 24)
    for prime in primes {
      multiple = curve.multiply(edit ring, point, prime)
      if not is_infinite(ring, multiple.z) { continue }
      product = curve.second_stage(edit ring, point, [prime])
      expect is_infinite(ring, product)
      noticed += 1
    }
  }

  expect noticed > 5
}

test "a divisor is found" {
  (p, q) = (nat(999_999_999_989), nat(1_000_000_000_039))
  expect split(p.mul(q)) == [p, q] or split(p.mul(q)) == [q, p]
  expect split(p.pow(3)) == [p] or split(p.pow(3)) == [p.mul(p)]
}
