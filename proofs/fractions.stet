// Why each number is written as just one fraction.

part of fraction

proof fn keeps_sign(number: Int, divisor: Int, share: Int) {
  require number != 0,
    number == share * divisor,
    if number < 0 { divisor <= 0 } else { divisor >= 0 }

  claim share > 0
}

pub proof fn equals_by_value(a: Fraction, b: Fraction) {
  require is_big_gcd_right()

  claim (a == b) == a.stands_for(b.numerator.value(), b.denominator.value())

  (p, q) = (a.numerator.value(), a.denominator.value())
  (r, s) = (b.numerator.value(), b.denominator.value())
  if a.stands_for(r, s) {
    divisors.least_denominator(p, q, r, s)
    divisors.least_denominator(r, s, p, q)
    divisors.divisor_is_smaller(q, s)
    divisors.divisor_is_smaller(s, q)
    a.numerator.equals_by_value(b.numerator)
    a.denominator.equals_by_value(b.denominator)
  }
}
