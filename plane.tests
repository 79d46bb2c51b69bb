// The tests that need the package's private names. Those of the public interface are in tests/.
import ./tests/inputs { Pair }

test "an ordinary prime is a rotation of the product of the primes that it breaks into" {
  lattice = each(Lattice.all)
  large = [61, 89, 127].map(bits => nat(1).shl(Size(bits)).checked_sub(nat(1)) else never)
  for prime in primality.small_primes.map(nat) + large + [nat(1_000_000_009)] {
    parts: List<Point> = match lattice.splitting(prime) {
      :inert(only) => [only]
      :ramified(root) => [root, root]
      :split(first, second) => {
        expect first != second
        [first, second]
      }
    }

    var product = lattice.point(1, 0)
    for part in parts {
      expect part.is_prime() and part.standard() == part
      product = product.mul(part)
    }

    expect product.standard() == lattice.whole(prime)
  }
}

// The proof about `remainders` rests on big's gcd, so this compares that with the proved one.
test "a large modulus's block is as high as its coordinates' gcd, and has its norm for an area" (
  lattice: Lattice,
  pair: Pair,
  scale: Pair,
) {
  modulus = pair.on(lattice).mul(lattice.whole(scale.on(lattice).a.magnitude))
  if modulus.is_zero() { return }

  block = modulus.remainders().block
  expect block.height
    == lattice.whole(modulus.a.magnitude).gcd(lattice.whole(modulus.b.magnitude)).a
  expect block.width.mul(block.height) == modulus.norm()

  // Labels have to number the same block.
  expect modulus.block_and_slant().0 == block
}
