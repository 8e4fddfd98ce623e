// A slow model of the peak. It never sees a table, and finds each weight by sending an impulse
// through the chain as it was written.

import multirate { Chain, Fraction, Peak, Sample }

// This many inputs are enough for any random recipe of depth 2 to fill up, and then run a cycle.
pub const window = 48

pub fn size_of(number: Fraction) -> Fraction {
  if number.numerator.negative { number.neg() } else { number }
}

pub fn exceeds(a: Fraction, b: Fraction) -> Bool { b.sub(a).numerator.negative }

pub fn total_size(numbers: [Fraction]) -> Fraction {
  var total = Fraction(0)
  for number in numbers { total = total.add(size_of(number)) }
  total
}

// Returns, for each output, the weight that it gives to each input in the window.
pub fn weights_of(chain: Chain) -> List<List<Fraction>> {
  responses = List.filled_by(window, m => {
    chain.run_stage_by_stage(List.filled_by(window, n => Fraction(Int(n == m))))
  })

  List.filled_by(responses[0].size, n => responses.map(response => response[n]))
}

pub fn peak_of(weights: [List<Fraction>]) -> Peak {
  var peak = Peak { size: Fraction(0), at: 0, input: [] }
  for at, row in weights {
    size = total_size(row)
    if not exceeds(size, peak.size) { continue }
    peak = Peak { size, at, input: [] }
    for m, weight in row {
      if not weight.is_zero() {
        peak.input.push(Sample { at: m, value: weight.div(size_of(weight)) })
      }
    }
  }

  peak
}

// Writes out a test input, with its zeros.
pub fn spelled_out(input: [Sample]) -> List<Fraction> {
  var all = List.filled(window, Fraction(0))
  for sample in input { all[sample.at] = sample.value }
  all
}

pub fn signs(pairs: [(Int, Int)]) -> List<Sample> {
  pairs.map(((at, sign)) => Sample { at, value: Fraction(sign) })
}
