import ./tests/helpers { exactly }

expect "{Fraction(6, -4)}" == "-3/2"
expect "{Fraction(0, -7)}" == "0"
expect "{Fraction(Int.min_value(), -1)}" == "9223372036854775808"
expect Fraction(1, 3).add(Fraction(1, 6)) == Fraction(1, 2)
expect Fraction(1, 4).to_float() == 0.25

test "a number beyond a float's range has none, and one that's too small for it is 0" {
  expect exactly("1e400").to_float() is none
  expect exactly("1e-400").to_float() == 0.0
}

type Denominator = i16 where it != 0

test "arithmetic follows the school rules" (a: i16, b: Denominator, c: i16, d: Denominator) {
  (p, q, r, s) = (Int(a), Int(b), Int(c), Int(d))
  (left, right) = (Fraction(p, q), Fraction(r, s))
  expect left.add(right) == Fraction(p * s + r * q, q * s)
  expect left.sub(right) == Fraction(p * s - r * q, q * s)
  expect left.mul(right) == Fraction(p * r, q * s)
  expect (left == right) == (p * s == r * q)
  if r != 0 { expect left.div(right) == Fraction(p * s, q * r) }
}

test "large numbers are never rounded, and read back as printed" (a: Int, b: Int) {
  if b == 0 { return }
  number = Fraction(a, b)
  large = Fraction(Int.max_value(), 3).mul(Fraction(b))
  product = number.mul(large)
  expect product.div(large) == number
  expect number.add(large).sub(large) == number
  expect Fraction.parse("{product}") == product
}
