// The helpers that test files share. The slow models are in recipes.tests and measures.tests.

import multirate {
  Chain, Factor, Fraction, Sample, delay, downsample, filter, in_parallel, in_series, upsample,
}
import random

// The seed for a test whose every run is large, so that there are only a few.
pub type Seed = u64 where it < 16

pub fn exactly(text: Str) -> Fraction { Fraction.parse(text) else panic("not a number") }

pub fn size_of(number: Fraction) -> Fraction {
  if number.numerator.negative { number.neg() } else { number }
}

pub fn exceeds(a: Fraction, b: Fraction) -> Bool { b.sub(a).numerator.negative }

pub fn total_size(numbers: [Fraction]) -> Fraction {
  var total = Fraction(0)
  for number in numbers { total = total.add(size_of(number)) }
  total
}

// Returns a peak's test input, from its positions and signs.
pub fn signs(pairs: [(Int, Int)]) -> List<Sample> {
  pairs.map(((at, sign)) => Sample { at, value: Fraction(sign) })
}

// Writes out the first `size` samples of a test input, with its zeros.
pub fn spelled_out(input: [Sample], size: Size) -> List<Fraction> {
  var all = List.filled(size, Fraction(0))
  for sample in input { all[sample.at] = sample.value }
  all
}

// Returns what the chain, as it was written, makes of `size` samples that are 0 except for one 1.
pub fn impulse_response(chain: Chain, at: Size, size: Size) -> List<Fraction> {
  chain.run_stage_by_stage(List.filled_by(size, n => Fraction(Int(n == at))))
}

// Returns the filter 1, 2, 3 and so on.
pub fn ramp(size: Size) -> Chain { filter(List.filled_by(size, lag => lag + 1)) }

pub fn converter(up: Int, middle: Chain, down: Int) -> Chain {
  in_series([upsample(up), middle, downsample(down)])
}

// Keeps one sample in every `length`, and leaves it where it was.
pub fn comb(length: Factor) -> Chain { downsample(length).then(upsample(length)) }

pub fn band(analysis: Chain, factor: Factor, synthesis: Chain) -> Chain {
  in_series([analysis, downsample(factor), upsample(factor), synthesis])
}

// Returns the Haar bank, which is lossless unless it's given another divisor or sign.
pub fn haar(over: Int = 2, sign: Int = 1) -> Chain {
  low = band(filter([1, 1], over), 2, filter([1, 1]))
  low.plus(band(filter([1, -1], over), 2, filter([-sign, sign])))
}

pub fn random_samples(edit rng: random.Rng) -> List<Fraction> {
  denominators = 1 + rng.below(4)
  List.filled_by(rng.below(24), _ => Fraction(rng.below(41) - 20, 1 + rng.below(denominators)))
}

// Returns a chain of rate 1. Its small weights often tie or cancel. The model in measures.tests
// relies on its cycles being 1 to 4, and its lags short.
pub fn random_round_trip(edit rng: random.Rng) -> Chain {
  in_parallel(List.filled_by(1 + rng.below(3), _ => {
    band(random_filter(edit rng), 1 + rng.below(4), random_filter(edit rng))
  }))
}

fn random_filter(edit rng: random.Rng) -> Chain {
  weights = List.filled_by(1 + rng.below(3), _ => rng.below(5) - 2)
  delay(rng.below(3)).then(filter(weights, over: 1 + rng.below(2)))
}
