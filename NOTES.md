# Notes

## Open questions about the spec
None.

## Rules that must always hold
1. The quotient times the divisor, plus the remainder, is the value that I divided, and the remainder is smaller than the divisor. That goes for both divisions, even where the inward division must then overshoot.
2. The listed factors and the unit multiply back to exactly my value, and each factor is prime.
3. Values that differ only by a rotation of the lattice get the same standard representative, and no other values share it.
4. A greatest common divisor divides both of my values, and everything else that divides both divides it.
5. The remainders modulo a value have each possible remainder exactly once.
6. The points at a squared distance are all at that distance, and none is missing or repeated. The same goes for the ways to write a number as two squares.
7. No answer overflows or is rounded, however large my numbers are.
8. A point meets all my conditions exactly when it's the solution plus a multiple of the period. I'm told that there's no solution only when no point meets them.
9. Two points share a label exactly when they differ by a multiple of the modulus.
10. Wherever `div_rem`'s quotient doesn't overshoot, the two divisions give the same quotient and the same remainder.

## Other rules
- No call gives up, however much effort its answer takes.
- A remainder modulo m comes from dividing by m itself, and not by its standard representative. In a tie, a rotation of m can leave a different remainder of the same size, so the inverse of 1 is 1 modulo 2, and -1 modulo -2.
- The order of `remainders` is fixed, so a point's label never changes.
- A condition a·x ≡ b (mod m) can have any a, even zero, and moduli may share factors. Every point meets an empty list.
- Modulo a unit, every point's inverse is zero.
- In a power modulo m, the exponent zero gives the remainder of 1, whatever the point is.
- The inward division and each calculation modulo a point have to take under a second on coordinates and exponents of 300 digits, even if the modulus is too hard to factor, and the division well under that. A list of 200 conditions with three-digit coordinates also gets a second.
