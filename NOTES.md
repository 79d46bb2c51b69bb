# Notes

## Open questions about the spec
None.

## Rules that must always hold
1. The quotient times the divisor, plus the remainder, is the value that I divided, and the remainder is smaller than the divisor. That goes for both divisions, even where the inward division must then overshoot.
2. The listed factors and the unit multiply back to exactly my value, and each factor is prime.
3. Values that differ only by a rotation of the lattice get the same standard representative, and no other values share it.
4. A greatest common divisor divides both of my values, and everything else that divides both divides it.
5. The remainders modulo a value have each possible remainder exactly once.
6. The points at a squared distance are all at that distance, and none is missing or repeated. The same goes for the ways to write a number as two squares.
7. No answer overflows or is rounded, however large my numbers are.
8. A point meets all my conditions exactly when it's the solution plus a multiple of the period. I'm told that there's no solution only when no point meets them.
9. Two points share a label exactly when they differ by a multiple of the modulus.
10. Wherever `div_rem`'s quotient doesn't overshoot, the two divisions give the same quotient and the same remainder.

## Other rules
- The pair (a, b) on the triangular lattice is a + bω, with ω at 120°.
- Two squares are listed once, whatever their order and signs.
- There's no limit on size or effort.
- A prime takes about as long as others of its length, whatever its form, to factor, to write as two squares or to list its circle.
- An empty circle may take as long as factoring its number, but needs little more time or memory than that.
- A quotient overshoots if it times the divisor is farther from the origin than the point that I divided. Exactly as far is fine. The inward division, `div_rem_inward`, takes the nearest quotient that doesn't overshoot, unless that would break rule 1. Then it answers as `div_rem` does, and overshoots. It takes well under a second on coordinates of 300 digits.
- When two quotients are equally near, in either division, the one with the smaller b wins, and then the one with the smaller a. So in a tie, dividing by a rotation of the divisor can leave a different remainder of the same size.
- The order of `remainders` is fixed and starts with zero. A point's label is the position of its remainder in that list, counting from zero. A label that's negative, or not below the modulus's norm, has no remainder.
- A remainder modulo m is one that `div_rem` can leave when it divides by m itself, and not by its standard representative. So the inverse of 1 is 1 modulo 2, and -1 modulo -2.
- A condition a·x ≡ b (mod m) can have any a, even zero, and moduli may share factors. The period is a standard representative, and the solution is a remainder modulo the period. Every point meets an empty list.
- The inverse of x is the remainder y for which x·y ≡ 1. If there's none, the failure gives the gcd of x and the modulus. Modulo a unit, every point's inverse is zero.
- A power modulo m is a remainder. A negative exponent means that power of the inverse, and fails as the inverse does. The exponent zero gives the remainder of 1, whatever x is.
- In the combination s·x + t·y = gcd, s is the solution of the condition x·s ≡ gcd (mod y). If y is zero then t is zero, and if both are zero then s is too.
- A least common multiple is a standard representative, and is zero if either point is.
- A modulus of zero fails as dividing by zero does, even in a list whose other conditions can't be met. That's a different outcome from having no solution, no inverse or no such label.
- A call that both mixes lattices and has a modulus or divisor of zero panics.
- Solving, inverses, powers, combinations, common multiples and labels each take under a second on coordinates and exponents of 300 digits, even if the modulus is too hard to factor. So does a list of 200 conditions with three-digit coordinates.
