// Helpers on whole numbers of any size, which fractions and a table's rows share.

import big { Integer, Nat }
import ./divisors { divides, gcd_of, quotient }

// The library's gcd is tested but not proved, so the claims that need it to be right say so.
pub spec fn is_big_gcd_right() -> Bool {
  opaque

  every a: Nat {
    every b: Nat { a.gcd(b).value() == gcd_of(a.value(), b.value()) }
  }
}

pub fn is_one(number: Integer) -> Bool {
  claim result == (number.value() == 1)

  number.to_int() == 1
}

pub fn gcd(a: Integer, b: Integer) -> Integer {
  claim result.value() >= 0
  claim if is_big_gcd_right() { result.value() == gcd_of(a.value(), b.value()) } by {
    divisors.gcd_ignores_signs(a.value(), b.value(), a.magnitude.value(), b.magnitude.value())
  }

  a.magnitude.gcd(b.magnitude).to_integer()
}

pub fn divide_exactly(number: Integer, divisor: Integer) -> Integer {
  claim divisor.value() != 0 and result.value() * divisor.value() == number.value()
  claim if number.value() > 0 and divisor.value() > 0 { result.value() > 0 }

  division = number.div_rem_truncated(divisor) else panic("a common divisor is never 0")
  if not division.remainder.is_zero() { panic("a common divisor leaves no remainder") }
  division.quotient
}

// Returns the least common multiple of so many denominators.
pub fn common_denominator(count: Int, denominator_at: fn(Int) -> read Integer) -> Integer {
  var common = Integer.from_int(1)
  for at in 0..count { common = common_multiple(common, denominator_at(at)) }
  common
}

// Returns the least common multiple of two denominators.
fn common_multiple(take a: Integer, b: Integer) -> Integer {
  claim if (old a).value() > 0 and b.value() > 0 { result.value() > 0 }
  claim if is_big_gcd_right() { divides(b.value(), result.value()) }
  claim divides((old a).value(), result.value())

  proof divisors.gcd_divides(a.value(), b.value())
  if is_one(b) or a == b { return a }
  if is_one(a) { return b }
  common = gcd(a, b)
  if common == b { return a }

  rest = divide_exactly(b, common)
  multiple = a.mul(rest)
  prove if is_big_gcd_right() { divides(b.value(), multiple.value()) } by {
    divisors.divides_evenly(common.value(), a.value())
    divisors.divides_product(b.value(), quotient(a.value(), common.value()), multiple.value())
  }

  multiple
}

// Returns the numerator that `above / below` has over a multiple of its denominator.
pub fn rescaled(above: Integer, below: Integer, multiple: Integer) -> Integer {
  claim result.value() * below.value() == above.value() * multiple.value()

  if below == multiple { above } else { above.mul(divide_exactly(multiple, below)) }
}

// Returns -1, 0 or 1, as a / b is less than, equal to or more than c / d, where b and d are
// positive.
pub fn compare_ratios(a: Integer, b: Integer, c: Integer, d: Integer) -> Int {
  claim (result > 0) == (a.value() * d.value() > c.value() * b.value())
  claim (result == 0) == (a.value() * d.value() == c.value() * b.value())

  a.mul(d).compare(c.mul(b))
}

// Returns the numerator and denominator of `above / below * 10^exponent`, with nothing cancelled.
pub fn times_power_of_ten(above: Integer, below: Integer, exponent: Int) -> (Integer, Integer) {
  power = Integer.from_int(10).pow(exponent.abs())
  if exponent >= 0 { (above.mul(power), below) } else { (above, below.mul(power)) }
}
