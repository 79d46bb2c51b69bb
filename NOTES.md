# Notes

## Open questions about the spec
- **Which pair is which Eisenstein integer?** The spec doesn't name a basis. (a, b) is a + bω with ω at 120°, as in most textbooks, and not the 60° basis of many hex grids.
- **Do 3² + 4² and (-4)² + 3² count as two ways to write 25?** `two_squares` lists them once, and `points_at` lists every order and sign.
- **How large can a number be?** The spec gives no limit, so there is none. Factoring a large enough number takes longer than anyone will wait.
- **Should an empty circle be answered without factoring?** The spec gets the points from the factors, so `points_at` and `two_squares` factor n completely first. For 3 times two primes of 40 digits they never finish, though the single 3 already rules out every point on the square lattice. Stopping at such a prime would answer many large numbers at once, but not all.

## Rules that must always hold
1. The quotient times the divisor, plus the remainder, is the value that I divided, and the remainder is smaller than the divisor.
2. The listed factors and the unit multiply back to exactly my value, and each factor is prime.
3. Values that differ only by a rotation of the lattice get the same standard representative, and no other values share it.
4. A greatest common divisor divides both of my values, and everything else that divides both divides it.
5. The remainders modulo a value have each possible remainder exactly once.
6. The points at a squared distance are all at that distance, and none is missing or repeated. The same goes for the ways to write a number as two squares.
7. No answer overflows or is rounded, however large my numbers are.

## Other rules
- When two quotients are equally near, the one with the smaller b wins, and then the one with the smaller a. So in a tie, dividing by a rotation of the divisor can leave a different remainder of the same size.
- The order of `remainders` is fixed and starts with zero, but has no other meaning.
