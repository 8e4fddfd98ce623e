// Chains of finite filters, delays and rate changes, with exact weights.

pub module

part stage_by_stage

import ./fraction

pub type Fraction = fraction.Fraction

// How many times faster or slower a stage makes a stream.
pub type Factor = Size where it >= 1

// An arrangement of stages, as it was written. Its rate is its outputs per input.
pub type Chain { stages: List<Stage>, pub readonly rate: Fraction }

type Stage = filter(List<Fraction>) | delay(Size) | downsample(Factor) | upsample(Factor)

// Returns whole numbers as samples, or as weights.
pub fn samples(numbers: [Int]) -> List<Fraction> { numbers.map(number => Fraction(number)) }

// Passes its input through unchanged.
pub fn identity() -> Chain { Chain { stages: [], rate: Fraction(1) } }

// y[n] = (weights[0] x[n] + weights[1] x[n-1] + …) / over
pub fn filter(weights: [Int], over: Int = 1) -> Chain {
  require over != 0

  fraction_filter(weights.map(weight => Fraction(weight, over)))
}

// y[n] = weights[0] x[n] + weights[1] x[n-1] + …
pub fn fraction_filter(take weights: List<Fraction>) -> Chain {
  Chain { stages: [:filter(weights)], rate: Fraction(1) }
}

// y[n] = x[n - count]
pub fn delay(count: Size) -> Chain { Chain { stages: [:delay(count)], rate: Fraction(1) } }

// Keeps the first of every `factor` samples.
pub fn downsample(factor: Factor) -> Chain {
  Chain { stages: [:downsample(factor)], rate: Fraction(1, factor) }
}

// Puts `factor - 1` zeros after every sample.
pub fn upsample(factor: Factor) -> Chain {
  Chain { stages: [:upsample(factor)], rate: Fraction(factor) }
}

// Feeds this chain's output to `next`.
pub fn Chain.then(take self, take next: Chain) -> Chain {
  rate = @rate.mul(next.rate)
  Chain { stages: take @stages + take next.stages, rate }
}

// Feeds each chain's output to the one after it.
pub fn in_series(take chains: List<Chain>) -> Chain {
  var whole = identity()
  for chain in take chains { whole = whole.then(chain) }
  whole
}
