test "the gcd is big's, and is the combination that it's said to be" (
  first: Int,
  second: Int,
  shared: Int,
) {
  (a, b) = (Integer.from_int(first).mul_int(shared), Integer.from_int(second).mul_int(shared))
  Bezout { gcd, u, v } = bezout(a, b)
  expect gcd == a.magnitude.gcd(b.magnitude).to_integer()
  expect u.mul(a).add(v.mul(b)) == gcd
}
