// A slow model of the peak, the split and the damage report. It never sees a table, and finds each
// weight by sending an impulse through the chain as it was written.

import multirate {
  Chain, DamageReport, Factor, Fraction, Peak, Sample, delay, downsample, filter, in_parallel,
  in_series, upsample,
}
import random

// This many inputs are enough for any random recipe of depth 2 to fill up, and then run a cycle.
pub const window = 96

pub fn size_of(number: Fraction) -> Fraction {
  if number.numerator.negative { number.neg() } else { number }
}

pub fn exceeds(a: Fraction, b: Fraction) -> Bool { b.sub(a).numerator.negative }

pub fn total_size(numbers: [Fraction]) -> Fraction {
  var total = Fraction(0)
  for number in numbers { total = total.add(size_of(number)) }
  total
}

// Returns, for each output, the weight that it gives to each input in the window.
pub fn weights_of(chain: Chain) -> List<List<Fraction>> {
  responses = List.filled_by(window, m => {
    chain.run_stage_by_stage(List.filled_by(window, n => Fraction(Int(n == m))))
  })

  List.filled_by(responses[0].size, n => responses.map(response => response[n]))
}

pub fn peak_of(weights: [List<Fraction>]) -> Peak {
  var peak = Peak { size: Fraction(0), at: 0, input: [] }
  for at, row in weights {
    size = total_size(row)
    if not exceeds(size, peak.size) { continue }
    peak = Peak { size, at, input: [] }
    for m, weight in row {
      if not weight.is_zero() {
        peak.input.push(Sample { at: m, value: weight.div(size_of(weight)) })
      }
    }
  }

  peak
}

// Every cycle of `random_round_trip` goes into this one evenly, and no lag is as long as the rest
// of the window.
const common_cycle = 12

// Returns a chain of rate 1. Its small weights often tie or cancel.
pub fn random_round_trip(edit rng: random.Rng) -> Chain {
  in_parallel(List.filled_by(1 + rng.below(3), _ => {
    band(random_filter(edit rng), 1 + rng.below(4), random_filter(edit rng))
  }))
}

fn random_filter(edit rng: random.Rng) -> Chain {
  weights = List.filled_by(1 + rng.below(3), _ => rng.below(5) - 2)
  delay(rng.below(3)).then(filter(weights, over: 1 + rng.below(2)))
}

pub fn band(analysis: Chain, factor: Factor, synthesis: Chain) -> Chain {
  in_series([analysis, downsample(factor), upsample(factor), synthesis])
}

// Returns the average weight at each lag, over the last outputs in the window.
pub fn steady_of(weights: [List<Fraction>]) -> List<Fraction> {
  List.filled_by(window - common_cycle, lag => {
    var total = Fraction(0)
    for n in window - common_cycle..window { total = total.add(weights[n][n - lag]) }
    total.div(Fraction(common_cycle))
  })
}

// Returns the weights of the system minus a plain filter.
pub fn without(weights: [List<Fraction>], plain: [Fraction]) -> List<List<Fraction>> {
  List.filled_by(window, n => {
    List.filled_by(window, m => weights[n][m].sub(plain.get(n - m) else Fraction(0)))
  })
}

pub fn report_of(weights: [List<Fraction>]) -> DamageReport {
  steady = steady_of(weights)
  late = steady.find_where(
    weight => steady.all(other => not exceeds(size_of(other), size_of(weight)))
  ) else panic("some weight is largest")
  DamageReport {
    delay: late,
    gain: steady[late],
    worst_error: peak_of(without(weights, List.filled(late, Fraction(0)) + [Fraction(1)])),
    distortion: total_size(steady[..late] + steady[late + 1..]),
    aliasing: peak_of(without(weights, steady)).size,
  }
}

// Writes out a test input, with its zeros.
pub fn spelled_out(input: [Sample]) -> List<Fraction> {
  var all = List.filled(window, Fraction(0))
  for sample in input { all[sample.at] = sample.value }
  all
}

pub fn signs(pairs: [(Int, Int)]) -> List<Sample> {
  pairs.map(((at, sign)) => Sample { at, value: Fraction(sign) })
}
