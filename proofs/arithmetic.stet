// Plain facts about whole numbers and their ratios, for any proof to use.

import ../signal { magnitude }

pub proof fn cancels(a: Int, b: Int, factor: Int) {
  require factor > 0, a * factor == b * factor

  claim a == b
}

pub proof fn scaled_alike_compare_alike(
  a: Int,
  b: Int,
  scale: Int,
  c: Int,
  d: Int,
  other_scale: Int,
) {
  require scale > 0, other_scale > 0, a * scale == c * other_scale, b * scale == d * other_scale

  claim (a <= b) == (c <= d) and (a < b) == (c < d)
}

// A ratio that's equal to a / b is equal to whatever a / b is.
pub proof fn ratios_chain(p: Int, q: Int, a: Int, b: Int, c: Int, d: Int) {
  require b > 0, p * b == a * q, a * d == c * b

  claim p * d == c * q
}

// If a / b is at most c / d, and that's at most e / f, then so is a / b.
pub proof fn ratios_rise(a: Int, b: Int, c: Int, d: Int, e: Int, f: Int) {
  require b > 0, d > 0, f > 0, a * d <= c * b, c * f <= e * d

  claim a * f <= e * b
  claim (a * f == e * b) == (a * d == c * b and c * f == e * d)
}

pub proof fn magnitudes_scale(a: Int, a_scale: Int, b: Int, b_scale: Int) {
  require a_scale > 0, b_scale > 0, a * a_scale == b * b_scale

  claim magnitude(a) * a_scale == magnitude(b) * b_scale
}

pub proof fn product_is_bounded(weight: Int, sample: Int, limit: Int) {
  require magnitude(sample) <= limit

  claim magnitude(weight * sample) <= magnitude(weight) * limit
}
