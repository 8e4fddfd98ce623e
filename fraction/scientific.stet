// Prints a fraction to three digits, for a damage report.

part of fraction

// Writes three digits and an exponent, as in "-6.91e-17", or else "0".
internal fn Fraction.scientific(self, rounding: Round) -> Text {
  if @is_zero() { return "0" }

  // The counts of digits give the exponent, or one too many.
  var exponent = "{@numerator.abs()}".size - "{@denominator}".size
  if shifted_digits(@numerator, @denominator, -exponent, :down) == 0 { exponent -= 1 }

  var digits = shifted_digits(@numerator, @denominator, 2 - exponent, rounding).abs()
  if digits == 1000 { (digits, exponent) = (100, exponent + 1) }
  sign = if @numerator.negative { "-" } else { "" }
  "{sign}{digits / 100}.{(digits % 100).zero_pad(2)}e{exponent}"
}

// Rounds `above / below * 10^exponent`, which is known to be small, to a whole number.
fn shifted_digits(above: Integer, below: Integer, exponent: Int, rounding: Round) -> Int {
  (dividend, divisor) = times_power_of_ten(above, below, exponent)
  dividend.div_rounded(divisor, rounding)?.to_int() else panic("there are at most four digits")
}
