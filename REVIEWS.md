# Reviews

## 2027-01-08, at c3414fd
I found one bug, which is about time, and no wrong answer or panic.

### Bug: some primes take minutes to write as two squares, where others as long take a second
**Input.** The factorial primes p = 872! + 1 (2,188 digits) and q = 1477! + 1 (4,042 digits), which someone who likes number puzzles could well try.

**The right answer.** Each is a prime that leaves 1 modulo 12. So it has one pair of squares and 12 points on the triangular lattice, and there's no factor to search for. That should take seconds. README.md says that the time depends on the second largest prime factor, which these don't have, and that a prime test of 6,000 digits takes six seconds. A few lines of Python find p's pair in one second.

**What the program did,** in a built caller. The calls that ended gave the right answer.

| Call | Time | To compare |
|-|-|-|
| `two_squares_big(q)` | stopped after 9 minutes | 1.3 s for the prime 5·2¹³¹⁶⁵ + 1 (3,964 digits) |
| `two_squares_big(p)` | 71 s and 86 s | 0.7 s and 1.3 s for the prime 9·2⁷⁹⁶⁷ + 1 (2,400 digits) |
| `Lattice.triangular.points_at_big(p)` | 74 s | |
| `factor()` of p + 0i | 57 s | 0.3 s for its `is_prime()` |
| `factor()` of a + bi, where a² + b² = p | 102 s, to answer with the point itself | 0.5 s for its `is_prime()` |

### For the owner to decide
- **`div_rem_inward` can move a point out of a round pattern, on the square lattice.** This is deliberate, and it's the open question in NOTES.md, but it's the harm that the ticket set out to stop, and the call gives no sign of it. With a step of 10 and a radius of 100, 96 of 31,417 points move outward and 4 leave the pattern: 99 - 5i snaps to 100 - 10i. A coarser grid can be worse than README.md's 3 in 1,000. With a step of 100 and a radius of 300, it's 10 in 1,000, and 484 points leave: 295 + 54i snaps to 300 + 100i, which is 316 from the origin. Steps of 2 to 5 had none. Either SPEC.md's small remainder or the ticket's rule has to give way.

### What I tried
All of it went through a built program that imports the package, and was compared with a model in Python.
- Some 690,000 calls on both lattices: both divisions on every small pair and on ties, gcds, combinations, common multiples, inverses, powers, conditions built from a known solution, remainders, labels, `is_prime`, and every circle and pair of squares below 20,000. Coordinates included zero, the edges of 32, 64, 128 and 192 bits, and random ones of up to 300 bits.
- Factoring 5,000 points built from known primes, with repeats and mirror images, and counting the circles of 32,000 numbers built from known primes. `is_prime` refused 96,000 composites of the shapes that tend to fool prime tests.
- Long products, high powers, the hardest pairs of Ints and the calls at 300 digits. Their times are near README.md's. An empty circle with two prime factors of 40 digits didn't end in a minute, which NOTES.md allows.
- Divisors of zero, mixed lattices with a zero, printing, `to_ints`, README.md's three examples and the tour.

## 2027-01-08, a second review, at 29ac5cb
I found one more bug about time, and no wrong answer or panic. It's milder than the one above, and the code hasn't changed since that review.

### Bug: numbers of a few hundred digits take minutes, where README.md says seconds
**Input.** The primes p = 10²⁴ + 177 and q = 2·10²⁴ + 17, which have 25 digits each, and the Gaussian primes x = 874612633 + 784248712i and y = 110495042 + 745276187i.

**The right answer.** README.md says that the time depends on the second largest prime factor, "not counting repeats", that two factors of 25 digits take some ten seconds, and that length "starts to matter at thousands of digits". So each call below should take about as long as the one beside it, which has the same second largest prime. Someone who limits their input by those words will wait minutes. I haven't shown that another method would take seconds, so it may be README.md that promises too much.

**What the program did,** in a built caller, with three or four calls running at once on four cores. The calls that ended gave the right answer.

| Call | Digits | Time | To compare |
|-|-|-|-|
| `Lattice.triangular.points_at_big((2³²¹⁷ - 1)·q)` | 993 | stopped after 9 minutes | 11 s for (2¹²⁷ - 1)·q |
| `two_squares_big(p³⁸·q)` | 937 | 550 s | 7 s and 12 s for p·q |
| `two_squares_big(p²⁰·q)` | 505 | 128 s and 200 s | 7 s for p²⁰·q²⁰, which has 967 digits |
| `factor()` of x¹⁰⁰·y | 916, and twice that in the norm | 99 s and 162 s | 0.4 s for x·y, and for x¹⁰⁰·y¹⁰⁰ |

### For the owner to decide
- **A short number can have a circle that fills the memory.** NOTES.md sets no limit on effort, and README.md says to limit the size of input from outside, but gives only factoring as the reason. The product of the 22 primes from 5 to 229 that leave 1 modulo 4 has just 42 digits. `points_at_big` rightly lists its 16,777,216 points on the square lattice, in 15 s and 2.7 GB. Each further prime doubles that, so 51 digits would need over 40 GB, which I didn't run. No call counts a circle's points first, or yields them one at a time. An Int is safe, with at most 23,040 points.

### What I tried
All of it went through a separate project that added the package with `stet add`. The first three items were checked in Python.
- Both divisions on 20,000 pairs of up to tens of thousands of digits, with long runs of zero and one bits, and next to exact multiples.
- Factoring every product of two primes between 1,000 and 6,000, and 40,000 products of two primes of up to 11 digits. Also numbers on either side of a multiple of 64 bits, up to 1,088, Mersenne-like points on both lattices, and each power up to the 259th of eight primes, including 1093 and 3511.
- `two_squares` of the 3,000 largest Ints, of those around the largest square and of the least Int. The first remainders of 400 long moduli, against their labels.
- Points in a Set and in constants, a copied or finished `remainders`, the least Int as an exponent, factoring in several tasks, and proving a caller's claim from the package's.
- Times. Products of two random primes of 25 digits took from 0.5 to 30 s in 24 tries. 30,000 conditions took 3 s, and seven million remainders 3 s. The empty circle of 3·10⁵⁰⁰⁰⁰ took 14 s, and factoring that number 6 s.
