// Converters whose phases are each divided by their own sum, so that each has a gain of 1.

import multirate { Chain, Fraction, Tap, filter, fraction_filter, samples }
import ./converters { converter }

// Returns the filter `first`, `first + 1` and so on, with each weight over the sum of its phase.
fn levelled(up: Int, taps: Int, first: Int) -> Chain {
  sums = List.filled_by(up, phase => List.filled_by(taps, k => first + phase + k * up).sum())
  fraction_filter(List.filled_by(up * taps, lag => Fraction(first + lag, sums[lag % up])))
}

fn thousands(count: Size) -> List<Fraction> { List.filled(count, Fraction(1000)) }

test "from 44,100 to 44,101 Hz with a gain of 1 in each phase" {
  table = converter(44_101, levelled(44_101, 6, 1), 44_100).reduce()
  expect table.outputs_per_cycle() == 44_101 and table.phases().all(taps => taps.size == 6)

  output = table.run(thousands(44_100))
  expect output[..3] == [Fraction(1000, 661_521), Fraction(1000, 21), Fraction(26_460_200, 185_223)]
  expect output[6..] == thousands(44_101 - 6)

  peak = table.peak()
  expect (peak.size, peak.at) == (Fraction(1), 6)

  weights = [2185, 4369, 6554, 8738, 10_923]
  expect table.shortened(places: 15).phases()[0]
    == List.filled_by(5, at => Tap { offset: -1 - at, weight: Fraction(weights[at], 32_768) })
}

test "from 44.1 to 384 kHz with fine weights" {
  table = converter(1280, levelled(1280, 64, 10_000_000_000_000), 147).reduce()
  output = table.run(thousands(44_100))
  expect output[0] == Fraction(244_140_625_000, 15_625_000_063)
  expect output[549..] == thousands(384_000 - 549)

  peak = table.peak()
  expect (peak.size, peak.at) == (Fraction(1), 549)
}

test "a converter equals itself with all its weights over one divisor" {
  chain = converter(3, levelled(3, 2, 1), 2)
  expect chain.equals(converter(3, filter([63, 90, 105, 252, 225, 210], over: 315), 2))
  expect chain.reduce().run(thousands(4))
    == [Fraction(200), Fraction(1000, 3)] + samples([1000, 1000, 1000, 1000])
}
