// Why each number is written as just one fraction, which stands for every ratio that equals it.

part of fraction

pub proof fn equals_by_value(a: Fraction, b: Fraction) {
  require is_big_gcd_right()

  claim (a == b) == a.stands_for(b.numerator.value(), b.denominator.value())

  (p, q) = (a.numerator.value(), a.denominator.value())
  (r, s) = (b.numerator.value(), b.denominator.value())
  if a.stands_for(r, s) {
    divisors.least_denominator(p, q, r, s)
    divisors.least_denominator(r, s, p, q)
    a.numerator.equals_by_value(b.numerator)
    a.denominator.equals_by_value(b.denominator)
  }
}

// A fraction that stands for a / b also stands for whatever equals a / b.
pub proof fn stands_for_equal(number: Fraction, a: Int, b: Int, c: Int, d: Int) {
  require b > 0, number.stands_for(a, b), a * d == c * b

  claim number.stands_for(c, d)
}
