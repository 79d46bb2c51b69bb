# plane

This is a Stet package for calculating with the points of a square or a triangular grid as if they were whole numbers. Such points are called Gaussian and Eisenstein integers. Multiplying by one turns and enlarges the grid, so its multiples form a coarser grid, and a remainder says where a point lies in that grid's repeating pattern.

That makes them useful for tilings, sampling patterns and number puzzles. You can color a honeycomb so that no two nearby cells match, snap points to a tilted grid, find where two repeating patterns meet, or list every way to write a number as a sum of two squares. Numbers can be of any size, and every answer is exact.

| Lattice | The pair (a, b) is | Its norm (squared distance) | Rotations |
|-|-|-|-|
| `Lattice.square` | `gaussian(a, b)`, a + bi | a² + b² | 4, by 90° |
| `Lattice.triangular` | `eisenstein(a, b)`, a + bω, with ω at 120° | a² - ab + b² | 6, by 60° |

## Using it
Add this folder to your project with `stet add DIR local/plane`. If you have no project yet, `stet new . tool empty` makes one in an empty folder. Then save this program as src/main.stet, and run it with `stet run src/main.stet`. The comments show what it prints.

```stet
import local/plane { Lattice, eisenstein, gaussian, two_squares }

fn main() {
  division = gaussian(27, -23).div_rem(gaussian(8, 1))
  Console.print("{division.quotient}, {division.remainder}")  // 3 - 3i, -2i
  Console.print("{gaussian(11, 3).gcd(gaussian(1, 8))}")      // 2 + i
  Console.print("{eisenstein(7, 0).factor()}")                // (-ω)(3 + ω)(3 + 2ω)
  Console.print("{gaussian(2, 0).remainders().list()}")       // [0, 1, i, 1 + i]
  Console.print("{Lattice.triangular.points_at(49).size}")    // 18
  Console.print("{two_squares(325)}")                         // [(1, 18), (6, 17), (10, 15)]
}
```

For a longer tour, which ends by drawing a tiling, run `stet run demo/main.stet` in this folder.

## What you can rely on
It's proved, for numbers of any size, that a division adds up and leaves a remainder smaller than its divisor, that the factors multiply back to the original, and that points share a standard representative exactly when one is a rotation of the other. Greatest common divisors and the calculations modulo a point are proved right too, and every point that's listed for a circle is on it.

The test for ordinary primes, and the gcd in Stet's `big` package, are only tested. The proofs that each factor is prime, and that a circle or a list of two squares leaves nothing out, assume that the first is right. The proofs that `remainders` lists each remainder once, in the order of their labels, assume the second. It's also only tested that factoring finishes, and that calls are fast. [The full account](#whats-proved) is below.

## What to watch for
- **Limit numbers from outside to 30 digits** for circles and two squares, and to 15 for the coordinates that you give `factor`. That keeps a call to about a second and 150 MB. A number of 60 digits can take [over 15 minutes](#speed), and the circle of one with 42 can take [2.7 GB](#memory). Any Int is safe, though the hardest pairs of them take a few seconds to factor.
- **Combining points of different lattices panics,** even if the divisor or modulus is zero.
- **On the square lattice, `div_rem_inward` can still move a point outward,** where that's [the only way](#dividing-without-overshooting) to leave a remainder that's smaller than the divisor.

## The main calls
| Call | What it gives |
|-|-|
| `lattice.point(a, b)` | A point. For larger coordinates, write `Point { lattice, a, b }` with `big.Integer`s. |
| `x.a`, `x.b`, `x.to_ints()` | Its coordinates, as `big.Integer`s, or as Ints if they fit. |
| `add`, `sub`, `neg`, `mul`, `pow`, `conjugate`, `norm` | Exact arithmetic. |
| `x.rotate()`, `x.rotations()`, `lattice.units()` | The next rotation, all of them, and the points at distance 1. |
| `x.standard()` | The rotation whose angle is at least 0° and below 90° (square) or 60° (triangular). |
| `x.div_rem(y)` | The nearest `quotient`, and the `remainder`. It fails with `DivisionByZero`. |
| `x.div_rem_inward(y)` | The same, with the nearest quotient that doesn't overshoot. There's [one exception](#dividing-without-overshooting). |
| `x.divides(y)`, `x.is_zero()`, `x.is_unit()`, `x.is_prime()` | Yes or no. |
| `x.gcd(y)` | The greatest common divisor, as a standard representative. |
| `x.factor()` | A `unit`, and `factors` that each have a standard `prime` and an `exponent`, smallest first. It fails with `ZeroHasNoFactorization`. |
| `x.remainders()` | An iterator over the remainders that `div_rem(x)` can leave. It fails with `DivisionByZero`. |
| `lattice.points_at(n)`, `points_at_big` | Every point whose norm is n, counterclockwise. A negative n has none. There can be [too many for the memory](#memory). |
| `two_squares(n)`, `two_squares_big` | Every (a, b) with a² + b² = n and 0 ≤ a ≤ b. |

## Dividing without overshooting
A quotient *overshoots* if it times the divisor is farther from the origin than the point that you divided. `div_rem` takes the nearest quotient, which overshoots about half the time. `div_rem_inward` takes the nearest that doesn't, which suits snapping a round pattern to a coarser grid. In both, a tie goes to the smaller b, and then the smaller a.

```stet
import local/plane { gaussian }

fn main() {
  (x, step) = (gaussian(47, 16), gaussian(10, 0))
  (nearest, inward) = (x.div_rem(step), x.div_rem_inward(step))
  Console.print("{nearest.quotient}, {nearest.remainder}")  // 5 + 2i, -3 - 4i
  Console.print("{inward.quotient}, {inward.remainder}")    // 4 + 2i, 7 - 4i

  snapped = inward.quotient.mul(step)
  if snapped.norm().compare(x.norm()) > 0 {
    Console.print("{x} would move outward")  // 5 + 19i is such a point.
  } else {
    Console.print("{x} snaps to {snapped}")  // 47 + 16i snaps to 40 + 20i
  }
}
```

**On the square lattice, it can still overshoot.** A remainder is always smaller than its divisor, and for some points, every quotient that doesn't overshoot would leave too much. For 5 + 19i divided by 10, the nearest of them is i, which would leave 5 + 9i. There `div_rem_inward` answers as `div_rem` does, with 2i and 5 - i. It never happens on the triangular lattice.

How many points of a round pattern move outward depends on the step, and on the radius. Some of them leave the pattern, as 295 + 54i does when it snaps to 300 + 100i. If no point may move outward, compare the norms, as above.

| Step | Radius | Points | Move outward | Leave the pattern |
|-:|-:|-:|-:|-:|
| 10 | 100 | 31,417 | 96, or 3 in 1,000 | 4 |
| 100 | 300 | 282,697 | 2,760, or 10 in 1,000 | 484 |

## Calculating modulo a point
x ≡ y (mod m) means that m divides x - y, and a *remainder modulo m* is one that `div_rem(m)` can leave. None of these calls lists the remainders or factors the modulus, so it can be large.

```stet
import local/plane { Condition, Lattice, NoInverse, eisenstein, gaussian }

fn main() {
  // Two patterns meet where x ≡ 1 (mod 4) and x ≡ 3 + 2i (mod 6).
  one = gaussian(1, 0)
  found = Lattice.square.solve([
    Condition { coefficient: one, target: one, modulus: gaussian(4, 0) },
    Condition { coefficient: one, target: gaussian(3, 2), modulus: gaussian(6, 0) },
  ])
  if found is some(points) {
    Console.print("{points.solution}, every {points.period}")  // -3 - 4i, every 12
  } else {
    Console.print("They never meet.")
  }

  // An inverse undoes a multiplication, unless the point shares a factor with the modulus.
  Console.print("{gaussian(2, 1).inverse_mod(gaussian(7, 0))}")  // -1 - 3i
  Console.print("{gaussian(2, 1).pow_mod(-2, gaussian(7, 0))}")  // -1 - i
  _ = gaussian(3, 1).inverse_mod(gaussian(5, 0)) catch NoInverse(failure) {
    Console.print("They share {failure.gcd}")  // They share 1 + 2i
  }

  combination = gaussian(11, 3).extended_gcd(gaussian(1, 8))
  Console.print("{combination.s}, {combination.t}")       // -1 - i, 2 - i
  Console.print("{gaussian(11, 3).lcm(gaussian(1, 8))}")  // 13 + 39i

  // Modulo 3 + ω, labels color a tiling with the numbers from 0 to 6.
  modulus = eisenstein(3, 1)
  Console.print("{eisenstein(10, -4).label(modulus)}")                    // 1
  if modulus.remainder_at(2) is some(point) { Console.print("{point}") }  // -1 - ω
}
```

| Call | What it gives |
|-|-|
| `lattice.solve(conditions)` | The points x for which each `Condition` has `coefficient`·x ≡ `target` (mod `modulus`), or none if there aren't any. They're a `solution` plus the multiples of a `period`. The period is standard, and the solution is a remainder modulo it. |
| `x.inverse_mod(m)` | The remainder y for which x·y ≡ 1. If there isn't one, it fails with `NoInverse`, which has the `gcd` of x and m. |
| `x.pow_mod(n, m)`, `pow_mod_big` | The remainder of x to the power n. A negative n means that power of the inverse, and can fail with `NoInverse`. |
| `x.extended_gcd(y)` | The `gcd`, with `s` and `t` for which s·x + t·y equals it. |
| `x.lcm(y)` | The least common multiple, as a standard representative. It's zero if either point is. |
| `x.label(m)` | The position of x's remainder in `m.remainders()`, counting from zero, as a `big.Integer`. |
| `m.remainder_at(label)`, `remainder_at_big` | The remainder that has the label, or none if the label is negative or isn't below m's norm. |

The `_big` forms take a `big.Integer` in place of an Int. A modulus of zero fails with `DivisionByZero`, even in a list whose other conditions can't be met.

## What's proved
These rules hold for numbers of any size. What's said of a call goes for its `_big` form too.
- `add`, `sub`, `neg`, `mul`, `pow`, `conjugate` and `norm` are exact, and never overflow.
- Both divisions fail only for a divisor of zero. Otherwise the quotient times the divisor, plus the remainder, is the original, and the remainder's norm is less than the divisor's.
- `div_rem` leaves the smallest remainder that any quotient could. Its norm is at most a half (square) or a third (triangular) of the divisor's. Two points leave the same remainder exactly when they differ by a multiple of the divisor.
- `div_rem_inward` takes the nearest quotient that doesn't overshoot, and a tie goes to the smaller b, and then the smaller a. There's one exception, and only on the square lattice: if that remainder wouldn't be smaller than the divisor, it answers as `div_rem` does, **and overshoots**.
- Wherever `div_rem`'s quotient doesn't overshoot, the two divisions give the same quotient and the same remainder.
- A standard representative is a rotation of its point, and two points share one exactly when one is a rotation of the other. `rotations` and `units` list every rotation once, counterclockwise.
- `divides` is true exactly for multiples. A gcd divides both points, and every common divisor divides it.
- A point meets all of your conditions exactly when it's `solve`'s solution plus a multiple of its period, and `solve` returns none only when no point meets them. The period is standard and isn't zero, and the solution is a remainder modulo it.
- If x has an inverse, `inverse_mod` returns it, as a remainder. If not, it fails with `NoInverse`, which has the gcd of x and the modulus.
- `pow_mod` returns the remainder of the exact power. For an exponent of -n, it returns the inverse of xⁿ, or fails as `inverse_mod` does.
- `extended_gcd` gives the same gcd as `gcd`, and s·x + t·y equals it. s is `solve`'s solution of x·s ≡ gcd (mod y). If y is zero then t is zero, and if both points are zero then s is too.
- The multiples of an `lcm` are exactly the common multiples of its two points, and it's standard.
- Two points share a label exactly when they differ by a multiple of the modulus. A label is at least 0 and below the modulus's norm. `remainder_at` has an answer for just those labels, and turns a point's label into its remainder.
- `solve`, `inverse_mod`, `pow_mod`, `label` and `remainder_at` fail with `DivisionByZero` exactly when a modulus is zero.
- The factors and the unit that `factor` returns multiply back to exactly the original. The factors are standard, distinct, and in order of norm and then of angle.
- Every point from `points_at` has the norm that you asked for. They're counterclockwise from the positive real axis, and none is repeated. Every pair from `two_squares` adds up and has 0 ≤ a ≤ b, and the pairs are in order with none repeated.

**Provided that the test for ordinary primes mistakes no divisor of your number, or of your point's norm, for a prime,** it's also proved that `points_at` and `two_squares` leave nothing out, that each factor that `factor` lists is prime, and that each point that `is_prime` accepts is prime.

**Provided that Stet's `big` package gets the gcd of the modulus's two coordinates right,** it's also proved that `remainders` yields every remainder that `div_rem` by the modulus can leave, exactly once, and nothing else. There are as many as its norm, and a point's label is the position of its remainder among them.

All these rules are about the answer, if a call gives one, and they rely on the claims of `big` and of Stet's standard library. On points of one lattice, and given enough memory and stack, the arithmetic, `div_rem` and `divides` are proved never to panic. So are `pow`, `standard`, `gcd`, `div_rem_inward` and every call under [Calculating modulo a point](#calculating-modulo-a-point), which are also proved to end. Nothing proves that `factor`, `is_prime`, `points_at`, `two_squares` or `remainders` ends, or that it doesn't panic. No proof says how long a call takes.

## What's only tested
The following are compared with searches and a plain model on small numbers. On large ones they're compared with primes that another program found, and with a formula for the number of points on a circle.
- The test for ordinary primes is right. It's Baillie-PSW, a method that's known to be right below 2⁶⁴. Above that, no number is known to fool it, but that isn't a theorem.
- `is_prime` accepts every prime.
- A right square root of -1 or -3 is found for each ordinary prime that splits.
- The searches for factors find one, so that `factor`, `points_at` and `two_squares` give an answer. That includes powers of a large prime, and long products of small ones.

Some of this is also checked on every call, and a failed check panics. Each of those square roots has to be right. Each large factor that a search finds has to divide its number, and the searches may drop none. What's left after `factor` has taken out its primes has to be a unit, so that no factor was missed. In `factor` and `remainders`, the gcd of the point's coordinates has to divide its norm.

Smaller tests compare `big`'s gcd with the proved ones, and cover which quotient wins a tie in `div_rem`, that `remainders` starts with zero, that every operation on two points or on conditions refuses different lattices, `to_ints` and printing. The inward division and the calculations modulo a point are compared with searches, as well as being proved.

The programs in tests/timing/ check that those last calls each take under a second at 300 digits, that primes of many forms take about as long as an ordinary one, and that empty circles cost about what factoring does. A test finds the size of each of the largest circles under [Memory](#memory) by a search. The other times, and the figures for memory, were measured by hand.

## Speed
`factor`, `points_at` and `two_squares` have to factor a whole number. For `factor` that's the point's norm, which has twice as many digits as its coordinates. **The time grows with the size of the number's second largest prime factor, and with its whole length, and the two multiply.** The search also depends on luck, so each entry below has a typical time, and then in brackets the slowest of 5 to 30 random tries. None is a guarantee. All times are for a built program.

| Second largest prime | In a number of 100 digits | 300 digits | 1,000 digits |
|-|-|-|-|
| 10 digits | 0.02 s (0.04 s) | 0.05 s (0.1 s) | 0.4 s (0.8 s) |
| 15 digits | 0.1 s (1 s) | 0.7 s (3 s) | 6 s (25 s) |
| 20 digits | 3 s (40 s) | 15 s (50 s) | 100 s (3 min) |
| 25 digits | 1 min (2 min) | 2 min (4 min) | 9 min, in one try |

Repeats of a prime count toward the length, unless the whole number is a power. Take the primes p = 10²⁴ + 177 and q = 2·10²⁴ + 17, and the Gaussian primes x = 874612633 + 784248712i and y = 110495042 + 745276187i, whose norms have 19 and 18 digits.

| Call | Digits | Time |
|-|-:|-:|
| Two squares of p·q | 49 | 9 s |
| Two squares of p²⁰·q | 505 | 3 min |
| Two squares of (p·q)²⁰ | 967 | 10 s |
| The triangular circle of (2¹²⁷⁹ - 1)·q | 410 | 2 min |
| The factors of x·y | 36, in the norm | 0.5 s |
| The factors of x¹⁰⁰·y | 1,832, in the norm | 2 min |

**Limit input from outside by its length.** You can't see its factors beforehand, so allow for the hard case, which is two primes of half that length. A limit of 30 digits, or 15 for the coordinates that you give `factor`, keeps a call to about a second, and [its memory](#memory) to 150 MB. A pair of Ints typically factors in a millisecond, but its norm can have 39 digits, so the hardest take a few seconds.

| Length | 30 digits | 40 digits | 50 digits | 60 digits |
|-|-|-|-|-|
| Two primes of half of it | 0.04 s (0.15 s) | 1 s (5 s) | 13 s (35 s) | 80 s (over 15 min) |

A number that needs no search can be far longer:
- A prime takes about as long as others of its length, whatever its form. To factor it, write it as two squares or list its circle takes under a second at 2,000 digits, and some three seconds at 4,000.
- Factoring 10000!, which has 35,660 digits and only small primes, takes a second or two.
- An empty circle takes as long as factoring its number, and no more memory. That's three seconds for 3·10¹⁰⁰⁰⁰⁰ on the square lattice.

`is_prime` takes some six seconds for a prime of 6,000 digits, and `gcd` two seconds for coordinates of 10,000. All these times grow much faster than the length.

`div_rem_inward` takes some 0.02 ms for coordinates of 300 digits.

With coordinates and an exponent of 300 digits, a power modulo a point takes some 7 ms, and the other calculations modulo a point take under 2 ms. So do 200 conditions with three-digit coordinates, and with 300 digits they take 0.3 s. At 10,000 digits, an inverse takes two seconds, and a power nearly a minute.

## Memory
**A short number's circle can fill the memory, even if it factors at once.** `points_at` and `two_squares` build their whole answer, and have no limit on its size. The product of the 22 primes from 5 to 229 that leave 1 modulo 4 has just 42 digits, but its 16,777,216 points on the square lattice take 2.7 GB. Each further such prime doubles that.

The count of points follows from the number's ordinary prime factors. Start with the number of rotations, and then for each prime, with its exponent e:

| Square lattice, from 4 | Triangular lattice, from 6 | What it does to the count |
|-|-|-|
| It leaves 1 modulo 4 | It leaves 1 modulo 3 | Multiplies it by e + 1 |
| It leaves 3 modulo 4 | It leaves 2 modulo 3 | Nothing if e is even, and makes it zero if e is odd |
| It's 2 | It's 3 | Nothing |

So 9000 = 2³·3²·5³ has 4·4 = 16 points on the square lattice, and 1372 = 2²·7³ has 6·4 = 24 on the triangular one.

While a circle is built, each point takes some 170 bytes, and a million take about a second. For a long number, add 0.55 bytes a point for each of its digits: the 40,004 points of 10¹⁰⁰⁰⁰ take 220 MB. `two_squares` has about an eighth as many pairs as the square circle has points, and needs about a third of the memory.

**An Int is always safe,** and so is a number of up to 30 digits if you can spare 150 MB:

| Number | Most points, square | Most points, triangular | Memory |
|-|-:|-:|-:|
| Any Int (below 2⁶³) | 18,432 | 23,040 | 4 MB |
| Up to 30 digits | 786,432 | 884,736 | 150 MB |
| Up to 40 digits | 17,694,720 | 21,233,664 | 3 GB |
