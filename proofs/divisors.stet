// The facts about divisors that the simplest form rests on.

part of divisors

// Returns numbers to multiply a and b by, so that the products add up to their gcd.
pub spec fn bezout(a: Int, b: Int) -> (Int, Int) {
  opaque

  decreases max(b, -b)

  claim result.0 * a + result.1 * b == gcd_of(a, b)

  if b == 0 {
    return (if a < 0 { -1 } else { 1 }, 0)
  }

  (s, t) = bezout(b, a % b)
  (t, s - a / b * t)
}

pub proof fn divides_product(divisor: Int, times: Int, number: Int) {
  require number == times * divisor

  claim divides(divisor, number)
}

pub proof fn divides_evenly(divisor: Int, number: Int) {
  require divides(divisor, number)

  claim number == quotient(number, divisor) * divisor
}

pub proof fn divides_in_turn(divisor: Int, middle: Int, number: Int) {
  require divides(divisor, middle), divides(middle, number)

  claim divides(divisor, number)
}

pub proof fn divides_scaled(factor: Int, number: Int, scale: Int) {
  require divides(factor, number)

  claim divides(factor * scale, scale * number)
}

pub proof fn divisor_is_smaller(divisor: Int, number: Int) {
  require divides(divisor, number), number > 0

  about divides(divisor, number)

  claim divisor <= number
}

pub proof fn gcd_divides(a: Int, b: Int) {
  decreases max(b, -b)

  claim divides(gcd_of(a, b), a) and divides(gcd_of(a, b), b)

  common = gcd_of(a, b)
  if b != 0 {
    gcd_divides(b, a % b)
    divides_product(common, a / b * quotient(b, common) + quotient(a % b, common), a)
  }
}

// Whatever divides the same multiple of two numbers divides that multiple of their gcd.
pub proof fn divides_gcd(divisor: Int, a: Int, b: Int, times: Int) {
  require divides(divisor, times * a), divides(divisor, times * b)

  claim divides(divisor, times * gcd_of(a, b))

  (s, t) = bezout(a, b)
  divides_product(
    divisor,
    s * quotient(times * a, divisor) + t * quotient(times * b, divisor),
    times * gcd_of(a, b),
  )
}

// Dividing two numbers by their gcd, with either sign, leaves them with no common factor.
pub proof fn cancelling_leaves_coprime(a: Int, b: Int, common: Int, small_a: Int, small_b: Int) {
  require common != 0, max(common, -common) == gcd_of(a, b)
  require a == small_a * common, b == small_b * common

  claim gcd_of(small_a, small_b) == 1

  rest = gcd_of(small_a, small_b)
  (s, t) = bezout(a, b)
  gcd_divides(small_a, small_b)
  divides_evenly(rest, small_a)
  unit = s * small_a + t * small_b
  prove unit == 1 or unit == -1
  divides_product(rest, (s * quotient(small_a, rest) + t * quotient(small_b, rest)) * unit, 1)
}

// If a / b is in lowest terms, any other way to write it has a multiple of b below.
pub proof fn least_denominator(a: Int, b: Int, c: Int, d: Int) {
  require gcd_of(a, b) == 1, a * d == c * b

  claim divides(b, d)

  divides_gcd(b, a, b, d)
}

pub proof fn gcd_ignores_signs(a: Int, b: Int, other_a: Int, other_b: Int) {
  require a == other_a or a == -other_a, b == other_b or b == -other_b
  decreases max(b, -b)

  claim gcd_of(a, b) == gcd_of(other_a, other_b)

  if b != 0 { gcd_ignores_signs(b, a % b, other_b, other_a % other_b) }
}

pub proof fn divides_by_remainder(divisor: Int, number: Int) {
  require divisor > 0

  claim divides(divisor, number) == (number % divisor == 0)
  claim quotient(number, divisor) == number / divisor
}

pub proof fn machine_gcd_agrees(a: Int, b: Int) {
  require 0 < a <= Int.max_value(), 0 < b <= Int.max_value()

  claim a.gcd(b) == gcd_of(a, b)

  (machine, exact) = (a.gcd(b), gcd_of(a, b))
  divides_by_remainder(exact, b)
}

// The least common multiple divides every other.
pub proof fn least_common_multiple(a: Int, b: Int, multiple: Int) {
  require a > 0, b > 0, divides(a, multiple), divides(b, multiple)

  claim divides(a * (b / gcd_of(a, b)), multiple)

  common = gcd_of(a, b)
  gcd_divides(a, b)
  divides_evenly(common, b)
  divides_product(a * b, quotient(multiple, b), multiple * a)
  divides_product(a * b, quotient(multiple, a), multiple * b)
  divides_gcd(a * b, a, b, multiple)
  divides_product(a * (b / common), quotient(multiple * common, a * b), multiple)
}
