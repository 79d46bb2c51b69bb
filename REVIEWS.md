# Reviews

## 2027-01-08, at c3414fd
I found one bug, which is about time, and no wrong answer or panic.

### Bug: some primes take minutes to write as two squares, where others as long take a second
**Input.** The factorial primes p = 872! + 1 (2,188 digits) and q = 1477! + 1 (4,042 digits), which someone who likes number puzzles could well try.

**The right answer.** Each is a prime that leaves 1 modulo 12. So it has one pair of squares and 12 points on the triangular lattice, and there's no factor to search for. That should take seconds. README.md says that the time depends on the second largest prime factor, which these don't have, and that a prime test of 6,000 digits takes six seconds. A few lines of Python find p's pair in one second.

**What the program did,** in a built caller. The calls that ended gave the right answer.

| Call | Time | To compare |
|-|-|-|
| `two_squares_big(q)` | stopped after 9 minutes | 1.3 s for the prime 5·2¹³¹⁶⁵ + 1 (3,964 digits) |
| `two_squares_big(p)` | 71 s and 86 s | 0.7 s and 1.3 s for the prime 9·2⁷⁹⁶⁷ + 1 (2,400 digits) |
| `Lattice.triangular.points_at_big(p)` | 74 s | |
| `factor()` of p + 0i | 57 s | 0.3 s for its `is_prime()` |
| `factor()` of a + bi, where a² + b² = p | 102 s, to answer with the point itself | 0.5 s for its `is_prime()` |

### For the owner to decide
- **`div_rem_inward` can move a point out of a round pattern, on the square lattice.** This is deliberate, and it's the open question in NOTES.md, but it's the harm that the ticket set out to stop, and the call gives no sign of it. With a step of 10 and a radius of 100, 96 of 31,417 points move outward and 4 leave the pattern: 99 - 5i snaps to 100 - 10i. A coarser grid can be worse than README.md's 3 in 1,000. With a step of 100 and a radius of 300, it's 10 in 1,000, and 484 points leave: 295 + 54i snaps to 300 + 100i, which is 316 from the origin. Steps of 2 to 5 had none. Either SPEC.md's small remainder or the ticket's rule has to give way.

### What I tried
All of it went through a built program that imports the package, and was compared with a model in Python.
- Some 690,000 calls on both lattices: both divisions on every small pair and on ties, gcds, combinations, common multiples, inverses, powers, conditions built from a known solution, remainders, labels, `is_prime`, and every circle and pair of squares below 20,000. Coordinates included zero, the edges of 32, 64, 128 and 192 bits, and random ones of up to 300 bits.
- Factoring 5,000 points built from known primes, with repeats and mirror images, and counting the circles of 32,000 numbers built from known primes. `is_prime` refused 96,000 composites of the shapes that tend to fool prime tests.
- Long products, high powers, the hardest pairs of Ints and the calls at 300 digits. Their times are near README.md's. An empty circle with two prime factors of 40 digits didn't end in a minute, which NOTES.md allows.
- Divisors of zero, mixed lattices with a zero, printing, `to_ints`, README.md's three examples and the tour.
