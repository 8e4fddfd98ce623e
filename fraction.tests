import random
import ./tests/helpers { exactly }

expect "{Fraction(6, -4)}" == "-3/2"
expect "{Fraction(0, -7)}" == "0"
expect "{Fraction(Int.min_value(), -1)}" == "9223372036854775808"
expect Fraction(1, 3).add(Fraction(1, 6)) == Fraction(1, 2)
expect Fraction(1, 4).to_float() == 0.25

expect Fraction.parse("-0.125") == Fraction(-1, 8)
expect Fraction.parse("-.5") == Fraction(-1, 2)
expect Fraction.parse("6/8") == Fraction(3, 4)

test "text that isn't a number is refused" {
  text = each("", ".", "-", "1/0", "1/", "/2", "1/2/3", "1.2.3", ".-5", "0.5/2", " 1")
  expect Fraction.parse(text) is none
}

expect Fraction.parse("-1.2345e-05") == Fraction(-2469, 200_000_000)
expect Fraction.parse("4.8E-1") == Fraction(12, 25)
expect Fraction.parse("3e+2") == Fraction(300)
expect Fraction.parse("1e3") == Fraction(1000)
expect Fraction.parse("-.5e0001") == Fraction(-5)
expect Fraction.parse("2.e-0") == Fraction(2)

test "an exponent is exact, however far it moves the point" {
  zeros = "0".repeat(9999)
  expect "{Fraction.parse("7e9999") else panic("refused")}" == "7{zeros}"
  expect "{Fraction.parse("7e-9999") else panic("refused")}" == "7/1{zeros}"
}

test "an exponent is an optional sign and one to four digits, after a decimal" {
  text = each(
    "1e",
    "e5",
    "1e2.5",
    "1e10000",
    "1/2e3",
    "1e3/2",
    "1e00001",
    "1e-10000",
    "1e+",
    "1e+-2",
    ".e1",
    "-e1",
    "1e2e3",
    "1E2e3",
    "1e2E3",
    "1e 2",
    "1e2 ",
    "1e1_0",
    "1e0x1",
  )

  expect Fraction.parse(text) is none
}

test "a number beyond a float's range has none, and one that's too small for it is 0" {
  expect exactly("1e400").to_float() is none
  expect exactly("1e-400").to_float() == 0.0
}

type Denominator = i16 where it != 0

test "arithmetic follows the school rules" (a: i16, b: Denominator, c: i16, d: Denominator) {
  (p, q, r, s) = (Int(a), Int(b), Int(c), Int(d))
  (left, right) = (Fraction(p, q), Fraction(r, s))
  expect left.add(right) == Fraction(p * s + r * q, q * s)
  expect left.sub(right) == Fraction(p * s - r * q, q * s)
  expect left.mul(right) == Fraction(p * r, q * s)
  expect (left == right) == (p * s == r * q)
  if r != 0 { expect left.div(right) == Fraction(p * s, q * r) }
}

test "large numbers are never rounded, and read back as printed" (a: Int, b: Int) {
  if b == 0 { return }
  number = Fraction(a, b)
  large = Fraction(Int.max_value(), 3).mul(Fraction(b))
  product = number.mul(large)
  expect product.div(large) == number
  expect number.add(large).sub(large) == number
  expect Fraction.parse("{product}") == product
}

// Returns the number as it's written to the nearest, and then rounded up.
fn both_ways(text: Str) -> Text {
  "{exactly(text).scientific(:half_up)} {exactly(text).scientific(:up)}"
}

expect both_ways("0") == "0 0"
expect both_ways("-2") == "-2.00e0 -2.00e0"
expect both_ways("1/3") == "3.33e-1 3.34e-1"
expect both_ways("0.1") == "1.00e-1 1.00e-1"
expect both_ways("1005") == "1.01e3 1.01e3"
expect both_ways("-1.005") == "-1.01e0 -1.01e0"
expect both_ways("1.00499999999999999999999") == "1.00e0 1.01e0"
expect both_ways("0.9994") == "9.99e-1 1.00e0"
expect both_ways("-0.9995") == "-1.00e0 -1.00e0"
expect both_ways("0.001e-9999") == "1.00e-10002 1.00e-10002"
expect both_ways("99901e9999") == "9.99e10003 1.00e10004"

test "three digits are within half a step, or within a step above" (seed: u64) {
  var rng = random.new(seed)
  exponent = rng.below(1001) - 500
  step = exactly("1e{exponent - 2}")

  // The number is so many whole steps, and a part of one more.
  (steps, parts) = (each(100, 999, 100 + rng.below(900)), 1 + rng.below(each(2, 1000)))
  extra = rng.below(parts)
  number = step.mul(Fraction(steps * parts + extra, parts))
  (nearest, up) = (number.scientific(:half_up), number.scientific(:up))
  expect exactly(nearest) == step.mul(Fraction(steps + Int(2 * extra >= parts)))
  expect exactly(up) == step.mul(Fraction(steps + Int(extra > 0)))
  expect number.neg().scientific(:half_up) == "-{nearest}"
  for text in [nearest, up] { expect text.bytes is ['1'..='9', '.', _, _, 'e', ..] }
}

// Euclid's algorithm, with none of the shortcuts that the library takes on large numbers.
fn plain_gcd(a: Integer, b: Integer) -> Integer {
  var left = a.abs(), right = b.abs()
  while left.div_rem_truncated(right) is some(division) {
    left = right
    right = division.remainder
  }

  left
}

fn product_of(factors: [Int]) -> Integer {
  var product = Integer.from_int(1)
  for factor in factors { product = product.mul_int(factor) }
  product
}

type Factors = List<Int> where it.size <= 8

test "a common factor of any size cancels" (above: Factors, below: Factors, common: Factors) {
  (numerator, denominator) = (product_of(above + common), product_of(below + common))
  expect gcd(numerator, denominator) == plain_gcd(numerator, denominator)
  if denominator.is_zero() { return }
  number = Fraction.of_big(numerator, denominator)
  expect number == Fraction.of_big(product_of(above), product_of(below))
  expect is_one(plain_gcd(number.numerator, number.denominator))
}

// Digits that are all zeros or all ones are the likeliest to upset a guess at a quotient.
fn random_integer(edit rng: random.Rng, most_digits: Int) -> Integer {
  digits = List.filled_by(rng.below(most_digits + 1), _ => match rng.below(4) {
    0 => u64(0)
    1 => u64.max_value()
    else => u64(rng.below(1 << 32)) << 32 | u64(rng.below(1 << 32))
  })

  Nat.from_limbs(digits).to_integer()
}

test "the gcd of numbers with thousands of bits is Euclid's" (seed: u64) {
  var rng = random.new(seed)
  common = random_integer(edit rng, 80)
  (a, b) = (random_integer(edit rng, 80).mul(common), random_integer(edit rng, 80).mul(common))
  expect gcd(a, b) == plain_gcd(a, b)
}
