// A slow model of the peak, the split and the damage report. It never sees a table, and finds each
// weight by sending an impulse through the chain as it was written.

import multirate { Chain, DamageReport, Fraction, Peak, Sample, delay }
import ./helpers { exceeds, impulse_response, size_of, total_size }

// This many inputs are enough for any random recipe of depth 2 to fill up, and then run a cycle.
pub const window = 96

// Every cycle of `random_round_trip` goes into this one evenly, and no lag is as long as the rest
// of the window.
const common_cycle = 12

// Returns, for each output, the weight that it gives to each input in the window.
pub fn weights_of(chain: Chain) -> List<List<Fraction>> {
  responses = List.filled_by(window, m => impulse_response(chain, m, window))
  List.filled_by(responses[0].size, n => responses.map(response => response[n]))
}

pub fn peak_of(weights: [List<Fraction>]) -> Peak {
  var peak = Peak { size: Fraction(0), at: 0, input: [] }
  for at, output_weights in weights {
    size = total_size(output_weights)
    if not exceeds(size, peak.size) { continue }
    peak = Peak { size, at, input: [] }
    for m, weight in output_weights {
      if not weight.is_zero() {
        peak.input.push(Sample { at: m, value: weight.div(size_of(weight)) })
      }
    }
  }

  peak
}

// Returns the average weight at each lag, over the last outputs in the window.
pub fn steady_of(weights: [List<Fraction>]) -> List<Fraction> {
  List.filled_by(window - common_cycle, lag => {
    var total = Fraction(0)
    for n in window - common_cycle..window { total = total.add(weights[n][n - lag]) }
    total.div(Fraction(common_cycle))
  })
}

// Returns the weights of the system minus a plain filter.
pub fn without(weights: [List<Fraction>], plain: [Fraction]) -> List<List<Fraction>> {
  List.filled_by(window, n => {
    List.filled_by(window, m => weights[n][m].sub(plain.get(n - m) else Fraction(0)))
  })
}

pub fn report_of(weights: [List<Fraction>]) -> DamageReport {
  steady = steady_of(weights)
  late = steady.find_where(
    weight => steady.all(other => not exceeds(size_of(other), size_of(weight)))
  ) else panic("some weight is largest")
  DamageReport {
    delay: late,
    gain: steady[late],
    worst_error: peak_of(without(weights, List.filled(late, Fraction(0)) + [Fraction(1)])),
    distortion: total_size(steady[..late] + steady[late + 1..]),
    aliasing: peak_of(without(weights, steady)).size,
  }
}
