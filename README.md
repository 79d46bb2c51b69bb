# plane

Whole numbers in the plane: a Stet package for Gaussian and Eisenstein integers. It divides with a small remainder, finds greatest common divisors, factors into primes, lists the remainders modulo a value, and finds every lattice point at a given squared distance, including every way to write a number as two squares. Numbers can be of any size.

| Lattice | The pair (a, b) is | Its norm (squared distance) | Rotations |
|-|-|-|-|
| `Lattice.square` | `gaussian(a, b)`, a + bi | a² + b² | 4, by 90° |
| `Lattice.triangular` | `eisenstein(a, b)`, a + bω, with ω at 120° | a² - ab + b² | 6, by 60° |

## Using it
Add this folder to your project with `stet add DIR local/plane`, and then:

```stet
import local/plane { Lattice, eisenstein, gaussian, two_squares }

fn main() {
  division = gaussian(27, -23).div_rem(gaussian(8, 1))
  Console.print("{division.quotient}, {division.remainder}")  // 3 - 3i, -2i
  Console.print("{gaussian(11, 3).gcd(gaussian(1, 8))}")      // 2 + i
  Console.print("{eisenstein(7, 0).factor()}")                // (-ω)(3 + ω)(3 + 2ω)
  Console.print("{gaussian(2, 0).remainders().list()}")       // [0, 1, i, 1 + i]
  Console.print("{Lattice.triangular.points_at(49).size}")    // 18
  Console.print("{two_squares(325)}")                         // [(1, 18), (6, 17), (10, 15)]
}
```

demo/main.stet is a longer tour, which ends by drawing a tiling. Build it with `stet build demo/main.stet -o tmp/demo`.

| Call | What it gives |
|-|-|
| `lattice.point(a, b)` | A point. For larger coordinates, write `Point { lattice, a, b }` with `big.Integer`s. |
| `x.a`, `x.b`, `x.to_ints()` | Its coordinates, as `big.Integer`s, or as Ints if they fit. |
| `add`, `sub`, `neg`, `mul`, `pow`, `conjugate`, `norm` | Exact arithmetic. |
| `x.rotate()`, `x.rotations()`, `lattice.units()` | The next rotation, all of them, and the points at distance 1. |
| `x.standard()` | The rotation whose angle is at least 0° and below 90° (square) or 60° (triangular). |
| `x.div_rem(y)` | The nearest `quotient`, and the `remainder`. It fails with `DivisionByZero`. |
| `x.divides(y)`, `x.is_zero()`, `x.is_unit()`, `x.is_prime()` | Yes or no. |
| `x.gcd(y)` | The greatest common divisor, as a standard representative. |
| `x.factor()` | A `unit`, and `factors` that each have a standard `prime` and an `exponent`, smallest first. It fails with `ZeroHasNoFactorization`. |
| `x.remainders()` | An iterator over the remainders that dividing by x can leave. It fails with `DivisionByZero`. |
| `lattice.points_at(n)`, `points_at_big` | Every point whose norm is n, counterclockwise. A negative n has none. |
| `two_squares(n)`, `two_squares_big` | Every (a, b) with a² + b² = n and 0 ≤ a ≤ b. |

Combining points of different lattices is a mistake, and panics.

## Speed
`factor`, `points_at` and `two_squares` have to factor a whole number, and the time for that depends on its second largest prime factor. A pair of Ints typically takes a millisecond, and the hardest take a few seconds. Two prime factors of 25 digits take some ten seconds, and much larger ones are out of reach, so limit the size of any input from outside. A circle of a million points takes about a second.

## What's proved
- `add`, `sub`, `neg`, `mul`, `conjugate` and `norm` are exact at any size.
- Division fails only for a divisor of zero. Otherwise the quotient times the divisor, plus the remainder, is the original. The remainder's norm is less than the divisor's, and at most a half (square) or a third (triangular) of it.
- A standard representative is a rotation of its point, and two points share one exactly when one is a rotation of the other.
- `divides` is true exactly for multiples. A gcd divides both points, and every common divisor divides it.
- The factors and the unit that `factor` returns multiply back to exactly the original. That the unit is at distance 1 is checked on every call.

The proofs cover calls that return, and rely on the claims of Stet's `big` package.

## What's only tested
These are compared with searches and a plain model on small numbers, and tried on large ones:
- The quotient is the nearest one, and points that differ by a multiple of the divisor leave the same remainder.
- `factor` misses no factor, and those that it lists are prime, distinct, standard and in order.
- `remainders`, `points_at` and `two_squares` list everything that they should, once, and nothing else.
- `is_prime`, `pow`, `rotations`, `units` and printing.

Primes are recognized by the Baillie-PSW test. It's known to be right below 2⁶⁴. Above that, no number is known to fool it, but that isn't a theorem.
