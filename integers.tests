import random
import ./fraction { Fraction }

// Euclid's algorithm, with none of the shortcuts that the library takes on large numbers.
fn plain_gcd(a: Integer, b: Integer) -> Integer {
  var left = a.abs(), right = b.abs()
  while left.div_rem_truncated(right) is some(division) {
    left = right
    right = division.remainder
  }

  left
}

fn product_of(factors: [Int]) -> Integer {
  var product = Integer.from_int(1)
  for factor in factors { product = product.mul_int(factor) }
  product
}

type Factors = List<Int> where it.size <= 8

test "a common factor of any size cancels" (above: Factors, below: Factors, common: Factors) {
  (numerator, denominator) = (product_of(above + common), product_of(below + common))
  expect gcd(numerator, denominator) == plain_gcd(numerator, denominator)
  if denominator.is_zero() { return }
  number = Fraction.of_big(numerator, denominator)
  expect number == Fraction.of_big(product_of(above), product_of(below))
  expect is_one(plain_gcd(number.numerator, number.denominator))
}

// Digits that are all zeros or all ones are the likeliest to upset a guess at a quotient.
fn random_integer(edit rng: random.Rng, most_digits: Int) -> Integer {
  digits = List.filled_by(rng.below(most_digits + 1), _ => match rng.below(4) {
    0 => u64(0)
    1 => u64.max_value()
    else => u64(rng.below(1 << 32)) << 32 | u64(rng.below(1 << 32))
  })

  Nat.from_limbs(digits).to_integer()
}

test "the gcd of numbers with thousands of bits is Euclid's" (seed: u64) {
  var rng = random.new(seed)
  common = random_integer(edit rng, 80)
  (a, b) = (random_integer(edit rng, 80).mul(common), random_integer(edit rng, 80).mul(common))
  expect gcd(a, b) == plain_gcd(a, b)
}
