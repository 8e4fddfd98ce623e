import random
import ../tests/helpers { exactly }

// Returns the number as it's written to the nearest, and then rounded up.
fn both_ways(text: Str) -> Text {
  "{exactly(text).scientific(:half_up)} {exactly(text).scientific(:up)}"
}

expect both_ways("0") == "0 0"
expect both_ways("-2") == "-2.00e0 -2.00e0"
expect both_ways("1/3") == "3.33e-1 3.34e-1"
expect both_ways("0.1") == "1.00e-1 1.00e-1"
expect both_ways("1005") == "1.01e3 1.01e3"
expect both_ways("-1.005") == "-1.01e0 -1.01e0"
expect both_ways("1.00499999999999999999999") == "1.00e0 1.01e0"
expect both_ways("0.9994") == "9.99e-1 1.00e0"
expect both_ways("-0.9995") == "-1.00e0 -1.00e0"
expect both_ways("0.001e-9999") == "1.00e-10002 1.00e-10002"
expect both_ways("99901e9999") == "9.99e10003 1.00e10004"

test "three digits are within half a step, or within a step above" (seed: u64) {
  var rng = random.new(seed)
  exponent = rng.below(1001) - 500
  step = exactly("1e{exponent - 2}")

  // The number is so many whole steps, and a part of one more.
  (steps, parts) = (each(100, 999, 100 + rng.below(900)), 1 + rng.below(each(2, 1000)))
  extra = rng.below(parts)
  number = step.mul(Fraction(steps * parts + extra, parts))
  (nearest, up) = (number.scientific(:half_up), number.scientific(:up))
  expect exactly(nearest) == step.mul(Fraction(steps + Int(2 * extra >= parts)))
  expect exactly(up) == step.mul(Fraction(steps + Int(extra > 0)))
  expect number.neg().scientific(:half_up) == "-{nearest}"
  for text in [nearest, up] { expect text.bytes is ['1'..='9', '.', _, _, 'e', ..] }
}
