// Exact fractions of any size, for weights, samples and rates.

part proofs/fractions

import big { Integer, Nat }
import ./divisors { divides, gcd_of, quotient }

// A fraction is kept in lowest terms with a positive denominator, so `==` compares values.
pub type Fraction { pub readonly numerator: Integer, pub readonly denominator: Integer }
  claim @denominator.value() > 0
  claim if is_big_gcd_right() { gcd_of(@numerator.value(), @denominator.value()) == 1 }

// The library's gcd is tested but not proved, so the claims that need it to be right say so.
pub spec fn is_big_gcd_right() -> Bool {
  opaque

  every a: Nat {
    every b: Nat { a.gcd(b).value() == gcd_of(a.value(), b.value()) }
  }
}

// Whether this fraction is `numerator / denominator`.
pub spec fn Fraction.stands_for(self, numerator: Int, denominator: Int) -> Bool {
  @numerator.value() * denominator == numerator * @denominator.value()
}

pub Fraction is Equal

pub Fraction is Shown {
  fn text(self) -> Text {
    if is_one(@denominator) { "{@numerator}" } else { "{@numerator}/{@denominator}" }
  }
}

pub fn Fraction.new(numerator: Int, denominator: Int = 1) -> Fraction {
  require denominator != 0

  claim result.stands_for(numerator, denominator)

  Fraction.of_big(Integer.from_int(numerator), Integer.from_int(denominator))
}

pub fn Fraction.of_big(take numerator: Integer, take denominator: Integer) -> Fraction {
  require not denominator.is_zero()

  claim result.stands_for((old numerator).value(), (old denominator).value())

  if is_one(denominator) { return Fraction { numerator, denominator } }
  size = gcd(numerator, denominator)
  common = if denominator.negative { size.neg() } else { size }
  (above, below) = (divide_exactly(numerator, common), divide_exactly(denominator, common))
  prove if is_big_gcd_right() { gcd_of(above.value(), below.value()) == 1 } by {
    divisors.cancelling_leaves_coprime(
      numerator.value(),
      denominator.value(),
      common.value(),
      above.value(),
      below.value(),
    )
  }

  Fraction { numerator: above, denominator: below }
}

// Reads a number such as "-3", "3/4", "0.125" or "1.25e-1", and returns none for anything else.
pub fn Fraction.parse(text: Str) -> Fraction? {
  if text.cut('/') is (above, some(below)) {
    denominator = try parse_integer(below)
    if denominator.is_zero() { return none }
    return Fraction.of_big(try parse_integer(above), denominator)
  }

  (decimal, exponent_text) = if text.has('e') { text.cut('e') } else { text.cut('E') }
  exponent = try parse_exponent(exponent_text else "0")
  (before_point, after_point) = decimal.cut('.')
  places = after_point else ""
  if not places.bytes.all(byte => byte.is_digit()) { return none }
  digits = try parse_integer("{before_point}{places}")
  (above, below) = times_power_of_ten(digits, Integer.from_int(1), exponent - places.size)
  Fraction.of_big(above, below)
}

// Reads an optional sign, and one to four digits.
fn parse_exponent(text: Str) -> Int? {
  if text.bytes.count(byte => byte.is_digit()) > 4 { none } else { text.to_int() }
}

// Returns the numerator and denominator of `above / below * 10^exponent`, with nothing cancelled.
fn times_power_of_ten(above: Integer, below: Integer, exponent: Int) -> (Integer, Integer) {
  power = Integer.from_int(10).pow(exponent.abs())
  if exponent >= 0 { (above.mul(power), below) } else { (above, below.mul(power)) }
}

fn parse_integer(text: Str) -> Integer? { Integer.parse_decimal(text, max_digits: text.size) }

pub fn Fraction.is_zero(self) -> Bool { @numerator.is_zero() }

pub fn Fraction.neg(self) -> Fraction {
  claim result.stands_for(-@numerator.value(), @denominator.value())

  spec (above, below) = (@numerator.value(), @denominator.value())
  proof divisors.gcd_ignores_signs(above, below, -above, below)
  Fraction { numerator: @numerator.neg(), denominator: @denominator }
}

pub fn Fraction.add(self, other: Fraction) -> Fraction {
  spec below = @denominator.value() * other.denominator.value()
  spec left = @numerator.value() * other.denominator.value()
  spec right = other.numerator.value() * @denominator.value()

  claim result.stands_for(left + right, below)

  if @denominator == other.denominator {
    return Fraction.of_big(@numerator.add(other.numerator), copy @denominator)
  }

  numerator = @numerator.mul(other.denominator).add(other.numerator.mul(@denominator))
  Fraction.of_big(numerator, @denominator.mul(other.denominator))
}

pub fn Fraction.sub(self, other: Fraction) -> Fraction {
  spec below = @denominator.value() * other.denominator.value()
  spec left = @numerator.value() * other.denominator.value()
  spec right = other.numerator.value() * @denominator.value()

  claim result.stands_for(left - right, below)

  @add(other.neg())
}

pub fn Fraction.mul(self, other: Fraction) -> Fraction {
  spec above = @numerator.value() * other.numerator.value()

  claim result.stands_for(above, @denominator.value() * other.denominator.value())

  Fraction.of_big(@numerator.mul(other.numerator), @denominator.mul(other.denominator))
}

pub fn Fraction.div(self, divisor: Fraction) -> Fraction {
  require not divisor.is_zero()

  spec above = @numerator.value() * divisor.denominator.value()

  claim result.stands_for(above, @denominator.value() * divisor.numerator.value())

  Fraction.of_big(@numerator.mul(divisor.denominator), @denominator.mul(divisor.numerator))
}

// Returns the nearest float, or none if the fraction is too large for one.
pub fn Fraction.to_float(self) -> F64? { @numerator.divide_to_float(@denominator) }

// Writes three digits and an exponent, as in "-6.91e-17", or else "0".
internal fn Fraction.scientific(self, rounding: Round) -> Text {
  if @is_zero() { return "0" }

  // The counts of digits give the exponent, or one too many.
  var exponent = "{@numerator.abs()}".size - "{@denominator}".size
  if shifted_digits(@numerator, @denominator, -exponent, :down) == 0 { exponent -= 1 }

  var digits = shifted_digits(@numerator, @denominator, 2 - exponent, rounding).abs()
  if digits == 1000 { (digits, exponent) = (100, exponent + 1) }
  sign = if @numerator.negative { "-" } else { "" }
  "{sign}{digits / 100}.{(digits % 100).zero_pad(2)}e{exponent}"
}

// Rounds `above / below * 10^exponent`, which is known to be small, to a whole number.
fn shifted_digits(above: Integer, below: Integer, exponent: Int, rounding: Round) -> Int {
  (dividend, divisor) = times_power_of_ten(above, below, exponent)
  dividend.div_rounded(divisor, rounding)?.to_int() else panic("there are at most four digits")
}

internal fn Fraction.times(self, factor: Integer) -> Fraction {
  claim result.stands_for(@numerator.value() * factor.value(), @denominator.value())

  Fraction.of_big(@numerator.mul(factor), @denominator)
}

internal fn Fraction.over(self, divisor: Integer) -> Fraction {
  require not divisor.is_zero()

  claim result.stands_for(@numerator.value(), @denominator.value() * divisor.value())

  Fraction.of_big(@numerator, @denominator.mul(divisor))
}

// Returns the numerator that this fraction has over a multiple of its denominator.
internal fn Fraction.numerator_over(self, multiple: Integer) -> Integer {
  claim @stands_for(result.value(), multiple.value())

  rescaled(@numerator, @denominator, multiple)
}

// The same, for `above / below`.
pub fn rescaled(above: Integer, below: Integer, multiple: Integer) -> Integer {
  claim result.value() * below.value() == above.value() * multiple.value()

  if below == multiple { above } else { above.mul(divide_exactly(multiple, below)) }
}

// Returns the least common multiple of two denominators.
pub fn common_multiple(take a: Integer, b: Integer) -> Integer {
  claim if (old a).value() > 0 and b.value() > 0 { result.value() > 0 }
  claim if is_big_gcd_right() { divides(b.value(), result.value()) }
  claim divides((old a).value(), result.value())

  proof divisors.gcd_divides(a.value(), b.value())
  if is_one(b) or a == b { return a }
  if is_one(a) { return b }
  common = gcd(a, b)
  if common == b { return a }

  rest = divide_exactly(b, common)
  multiple = a.mul(rest)
  prove if is_big_gcd_right() { divides(b.value(), multiple.value()) } by {
    divisors.divides_evenly(common.value(), a.value())
    divisors.divides_product(b.value(), quotient(a.value(), common.value()), multiple.value())
  }

  multiple
}

// Returns -1, 0 or 1, as a / b is less than, equal to or more than c / d, where b and d are
// positive.
pub fn compare_ratios(a: Integer, b: Integer, c: Integer, d: Integer) -> Int {
  claim (result > 0) == (a.value() * d.value() > c.value() * b.value())
  claim (result == 0) == (a.value() * d.value() == c.value() * b.value())

  a.mul(d).compare(c.mul(b))
}

pub fn is_one(number: Integer) -> Bool {
  claim result == (number.value() == 1)

  number.to_int() == 1
}

pub fn gcd(a: Integer, b: Integer) -> Integer {
  claim result.value() >= 0
  claim if is_big_gcd_right() { result.value() == gcd_of(a.value(), b.value()) } by {
    divisors.gcd_ignores_signs(a.value(), b.value(), a.magnitude.value(), b.magnitude.value())
  }

  a.magnitude.gcd(b.magnitude).to_integer()
}

pub fn divide_exactly(number: Integer, divisor: Integer) -> Integer {
  claim divisor.value() != 0 and result.value() * divisor.value() == number.value()
  claim if number.value() > 0 and divisor.value() > 0 { result.value() > 0 }

  division = number.div_rem_truncated(divisor) else panic("a common divisor is never 0")
  if not division.remainder.is_zero() { panic("a common divisor leaves no remainder") }
  division.quotient
}
