// Lenstra's elliptic curve method, for factors that are too large for the rho method.
//
// Modulo each prime factor, a curve's points form a group. If that group's size has only small
// prime factors, multiplying a point by all the small primes takes it to infinity, where z is a
// multiple of the factor. Each curve is another chance of that.

import big { Nat }
import ./montgomery { Modulus, Residue }
import ./naturals { nat, without_primes_of }
import ./primality { is_prime, primes_below }
import ./roots { find_root }

// These only affect the speed.
const first_bound = 500
const second_stage_ratio = 60
const stride = 210  // It's 2·3·5·7, and the first bound has to be above it.

// The Montgomery curve By² = x³ + Ax² + x, where (A + 2) / 4 is numerator / denominator.
type Curve { numerator: Residue, denominator: Residue }

// A point on a curve, known only by its coordinate x / z.
type CurvePoint { x: Residue, z: Residue }

// Splits a composite number into smaller parts, which share no factor, and between them have just
// its primes. The number mustn't be a square or have tiny factors, since a curve tends to find all
// of such a number at once.
pub fn split(n: Nat) -> List<Nat> {
  var ring = Modulus.new(n), seed = 6, bound = first_bound, parts = List<Nat>()
  loop {
    primes = primes_below(Size(bound * second_stage_ratio))
    for _ in 0..bound.isqrt() / 3 {
      divisor = try_curve(edit ring, seed, primes, bound)
      seed += 1
      if divisor == nat(1) or divisor == n { continue }

      // The curves so far have missed the other factors, so the search carries on from here.
      rest = without_primes_of(ring.n, divisor)
      parts.push(divisor)
      if rest == nat(1) { return parts }
      if find_root(rest) is not none or is_prime(rest) { return parts + [rest] }
      ring = Modulus.new(rest)
    }

    bound *= 2
  }
}

// Returns the part of the modulus for which the group's size is made of prime powers up to the
// bound, and at most one more of the primes.
fn try_curve(edit ring: Modulus, seed: Int, primes: [Int], bound: Int) -> Nat {
  (curve, start) = suyama_curve(edit ring, seed)
  first_stage_count = primes.partition_point(prime => prime <= bound)
  var point = start
  for prime in primes[..first_stage_count] {
    var power = prime
    while power <= bound / prime { power *= prime }
    point = curve.multiply(edit ring, point, power)
  }

  divisor = ring.common_factor(point.z)
  if divisor != nat(1) { return divisor }
  product = curve.second_stage(edit ring, point, primes[first_stage_count..])
  ring.common_factor(product)
}

// Returns a curve whose group's size is a multiple of 12, and a point on it.
fn suyama_curve(edit ring: Modulus, seed: Int) -> (Curve, CurvePoint) {
  (u, v) = (seed * seed - 5, 4 * seed)
  start = CurvePoint { x: product_of(edit ring, [u, u, u]), z: product_of(edit ring, [v, v, v]) }
  gap = ring.sub(ring.residue(v), ring.residue(u))
  curve = Curve {
    numerator: ring.mul(ring.mul(ring.square(copy gap), gap), ring.residue(3 * u + v)),
    denominator: product_of(edit ring, [16, u, u, u, v]),
  }

  (curve, start)
}

fn product_of(edit ring: Modulus, factors: [Int]) -> Residue {
  var product = ring.residue(1)
  for factor in factors { product = ring.mul(product, ring.residue(factor)) }
  product
}

// Returns a multiple of each factor modulo which one of the primes takes the point to infinity. A
// prime is k·stride ± j, and does that if the point's multiples by k·stride and by j have one x.
fn Curve.second_stage(self, edit ring: Modulus, point: CurvePoint, primes: [Int]) -> Residue {
  near = List.filled_by(stride / 4 + 1, at => @multiply(edit ring, point, 2 * at + 1))
  step = @multiply(edit ring, point, stride)
  var k = 1, far = copy step, next = @double(edit ring, step), product = ring.residue(1)
  for prime in primes {
    while prime > k * stride + stride / 2 {
      after_next = add(edit ring, next, step, far)
      far = replace(edit next, after_next)
      k += 1
    }

    other = near[(prime - k * stride).abs() / 2]
    gap = ring.sub(ring.mul(copy far.x, other.z), ring.mul(copy other.x, far.z))
    product = ring.mul(product, gap)
  }

  product
}

// Montgomery's ladder, which keeps two multiples that differ by the point.
fn Curve.multiply(self, edit ring: Modulus, point: CurvePoint, count: Int) -> CurvePoint {
  require count > 0

  var low = copy point, high = @double(edit ring, point)
  for bit in reverse 0..count.bit_width() - 1 {
    sum = add(edit ring, low, high, point)
    if (count >> bit) % 2 == 1 {
      high = @double(edit ring, high)
      low = sum
    } else {
      low = @double(edit ring, low)
      high = sum
    }
  }

  low
}

fn Curve.double(self, edit ring: Modulus, point: CurvePoint) -> CurvePoint {
  plus = ring.square(ring.add(copy point.x, point.z))
  minus = ring.square(ring.sub(copy point.x, point.z))
  gap = ring.sub(copy plus, minus)
  scaled = ring.mul(minus, @denominator)
  CurvePoint {
    x: ring.mul(plus, scaled),
    z: ring.mul(ring.add(ring.mul(copy gap, @numerator), scaled), gap),
  }
}

// Returns p + q, which x alone determines only if p - q is known.
fn add(edit ring: Modulus, p: CurvePoint, q: CurvePoint, difference: CurvePoint) -> CurvePoint {
  u = ring.mul(ring.sub(copy p.x, p.z), ring.add(copy q.x, q.z))
  v = ring.mul(ring.add(copy p.x, p.z), ring.sub(copy q.x, q.z))
  CurvePoint {
    x: ring.mul(ring.square(ring.add(copy u, v)), difference.z),
    z: ring.mul(ring.square(ring.sub(u, v)), difference.x),
  }
}
