// Exact fractions of any size, for weights, samples and rates.

part fraction/parsing, fraction/scientific, proofs/fractions

import big { Integer }
import ./divisors { gcd_of }
import ./integers { divide_exactly, gcd, is_big_gcd_right, is_one, times_power_of_ten }

// A fraction is kept in lowest terms with a positive denominator, so `==` compares values.
pub type Fraction { pub readonly numerator: Integer, pub readonly denominator: Integer }
  claim @denominator.value() > 0
  claim if is_big_gcd_right() { gcd_of(@numerator.value(), @denominator.value()) == 1 }

// Whether this fraction is `numerator / denominator`.
pub spec fn Fraction.stands_for(self, numerator: Int, denominator: Int) -> Bool {
  @numerator.value() * denominator == numerator * @denominator.value()
}

pub Fraction is Equal

pub Fraction is Shown {
  fn text(self) -> Text {
    if is_one(@denominator) { "{@numerator}" } else { "{@numerator}/{@denominator}" }
  }
}

pub fn Fraction.new(numerator: Int, denominator: Int = 1) -> Fraction {
  require denominator != 0

  claim result.stands_for(numerator, denominator)

  Fraction.of_big(Integer.from_int(numerator), Integer.from_int(denominator))
}

pub fn Fraction.of_big(take numerator: Integer, take denominator: Integer) -> Fraction {
  require not denominator.is_zero()

  claim result.stands_for((old numerator).value(), (old denominator).value())

  if is_one(denominator) { return Fraction { numerator, denominator } }
  size = gcd(numerator, denominator)
  common = if denominator.negative { size.neg() } else { size }
  (above, below) = (divide_exactly(numerator, common), divide_exactly(denominator, common))
  prove if is_big_gcd_right() { gcd_of(above.value(), below.value()) == 1 } by {
    divisors.cancelling_leaves_coprime(
      numerator.value(),
      denominator.value(),
      common.value(),
      above.value(),
      below.value(),
    )
  }

  Fraction { numerator: above, denominator: below }
}

pub fn Fraction.is_zero(self) -> Bool { @numerator.is_zero() }

pub fn Fraction.neg(self) -> Fraction {
  claim result.stands_for(-@numerator.value(), @denominator.value())

  spec (above, below) = (@numerator.value(), @denominator.value())
  proof divisors.gcd_ignores_signs(above, below, -above, below)
  Fraction { numerator: @numerator.neg(), denominator: @denominator }
}

pub fn Fraction.add(self, other: Fraction) -> Fraction {
  spec below = @denominator.value() * other.denominator.value()
  spec left = @numerator.value() * other.denominator.value()
  spec right = other.numerator.value() * @denominator.value()

  claim result.stands_for(left + right, below)

  if @denominator == other.denominator {
    return Fraction.of_big(@numerator.add(other.numerator), copy @denominator)
  }

  numerator = @numerator.mul(other.denominator).add(other.numerator.mul(@denominator))
  Fraction.of_big(numerator, @denominator.mul(other.denominator))
}

pub fn Fraction.sub(self, other: Fraction) -> Fraction {
  spec below = @denominator.value() * other.denominator.value()
  spec left = @numerator.value() * other.denominator.value()
  spec right = other.numerator.value() * @denominator.value()

  claim result.stands_for(left - right, below)

  @add(other.neg())
}

pub fn Fraction.mul(self, other: Fraction) -> Fraction {
  spec above = @numerator.value() * other.numerator.value()

  claim result.stands_for(above, @denominator.value() * other.denominator.value())

  Fraction.of_big(@numerator.mul(other.numerator), @denominator.mul(other.denominator))
}

pub fn Fraction.div(self, divisor: Fraction) -> Fraction {
  require not divisor.is_zero()

  spec above = @numerator.value() * divisor.denominator.value()

  claim result.stands_for(above, @denominator.value() * divisor.numerator.value())

  Fraction.of_big(@numerator.mul(divisor.denominator), @denominator.mul(divisor.numerator))
}

// Returns the nearest float, or none if the fraction is too large for one.
pub fn Fraction.to_float(self) -> F64? { @numerator.divide_to_float(@denominator) }

internal fn Fraction.times(self, factor: Integer) -> Fraction {
  claim result.stands_for(@numerator.value() * factor.value(), @denominator.value())

  Fraction.of_big(@numerator.mul(factor), @denominator)
}

internal fn Fraction.over(self, divisor: Integer) -> Fraction {
  require not divisor.is_zero()

  claim result.stands_for(@numerator.value(), @denominator.value() * divisor.value())

  Fraction.of_big(@numerator, @denominator.mul(divisor))
}
