// Reads a fraction from text, exactly.

part of fraction

// Reads a number such as "-3", "3/4", "0.125" or "1.25e-1", and returns none for anything else.
pub fn Fraction.parse(text: Str) -> Fraction? {
  if text.cut('/') is (above, some(below)) {
    denominator = try parse_integer(below)
    if denominator.is_zero() { return none }
    return Fraction.of_big(try parse_integer(above), denominator)
  }

  (decimal, exponent_text) = if text.has('e') { text.cut('e') } else { text.cut('E') }
  exponent = try parse_exponent(exponent_text else "0")
  (before_point, after_point) = decimal.cut('.')
  places = after_point else ""
  if not places.bytes.all(byte => byte.is_digit()) { return none }
  digits = try parse_integer("{before_point}{places}")
  (above, below) = times_power_of_ten(digits, Integer.from_int(1), exponent - places.size)
  Fraction.of_big(above, below)
}

// Reads an optional sign, and one to four digits.
fn parse_exponent(text: Str) -> Int? {
  if text.bytes.count(byte => byte.is_digit()) > 4 { none } else { text.to_int() }
}

fn parse_integer(text: Str) -> Integer? { Integer.parse_decimal(text, max_digits: text.size) }
