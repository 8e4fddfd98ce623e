// Converters whose phases are each divided by their own sum, so that each has a gain of 1.

import multirate {
  Chain, Fraction, Tap, delay, downsample, filter, fraction_filter, in_parallel, in_series, samples,
  upsample,
}
import random
import sim
import ./helpers { Seed, band, converter, ramp, random_samples }
import ./measures { peak_of, report_of, weights_of }

// Returns the filter `first`, `first + 1` and so on, with each weight over the sum of its phase.
fn levelled(up: Int, taps: Int, first: Int) -> Chain {
  sums = List.filled_by(up, phase => List.filled_by(taps, k => first + phase + k * up).sum())
  fraction_filter(List.filled_by(up * taps, lag => Fraction(first + lag, sums[lag % up])))
}

fn thousands(count: Size) -> List<Fraction> { List.filled(count, Fraction(1000)) }

test "from 44,100 to 44,101 Hz with a gain of 1 in each phase" {
  table = converter(44_101, levelled(44_101, 6, 1), 44_100).reduce()
  expect table.outputs_per_cycle() == 44_101 and table.phases().all(taps => taps.size == 6)

  output = table.run(thousands(44_100))
  expect output[..3] == [Fraction(1000, 661_521), Fraction(1000, 21), Fraction(26_460_200, 185_223)]
  expect output[6..] == thousands(44_101 - 6)

  peak = table.peak()
  expect (peak.size, peak.at) == (Fraction(1), 6)

  weights = [2185, 4369, 6554, 8738, 10_923]
  expect table.shortened(places: 15).phases()[0]
    == List.filled_by(5, at => Tap { offset: -1 - at, weight: Fraction(weights[at], 32_768) })
}

test "from 44.1 to 384 kHz with fine weights" {
  table = converter(1280, levelled(1280, 64, 10_000_000_000_000), 147).reduce()
  output = table.run(thousands(44_100))
  expect output[0] == Fraction(244_140_625_000, 15_625_000_063)
  expect output[549..] == thousands(384_000 - 549)

  peak = table.peak()
  expect (peak.size, peak.at) == (Fraction(1), 549)
}

test "a converter equals itself with all its weights over one divisor" {
  chain = converter(3, levelled(3, 2, 1), 2)
  expect chain.equals(converter(3, filter([63, 90, 105, 252, 225, 210], over: 315), 2))
  expect chain.reduce().run(thousands(4))
    == [Fraction(200), Fraction(1000, 3)] + samples([1000, 1000, 1000, 1000])
}

// Returns a converter with this filter, in one of the ways that it might be written or used.
fn arranged(way: Int, up: Int, weights: Chain, down: Int) -> Chain {
  match way {
    0 => converter(up, weights, down)
    1 => in_series([upsample(2), upsample(up / 2), weights, downsample(down)])
    2 => converter(up, in_series([delay(7), filter([3]), weights, filter([1], over: 5)]), down)
    3 => converter(3, ramp(6), 2).then(converter(up, weights, down))
    4 => converter(up, weights, down).then(filter([1, 1]))
    else => in_series([filter([1, 1]), upsample(up), weights])
  }
}

// Returns the bytes that it takes to reduce the chain, and for each call on its table.
fn bytes_to_use(chain: Chain) -> List<Int> {
  (table, input) = (chain.reduce(), thousands(10))
  [
    sim.bytes_allocated(() => { _ = chain.reduce() }),
    sim.bytes_allocated(() => { _ = table.run_with_tail(input) }),
    sim.bytes_allocated(() => { _ = table.peak() }),
    sim.bytes_allocated(() => { _ = table.shortened(places: 40) }),
    sim.bytes_allocated(() => { _ = table.minus(table.shortened(places: 40)) }),
  ]
}

test "a divisor for each phase takes about the memory that one for them all does" (seed: Seed) {
  var rng = random.new(seed)
  (up, down, taps) = (2 * (100 + rng.below(50)), 101 + 2 * rng.below(50), 1 + rng.below(6))
  above = List.filled_by(up * taps, _ => rng.below(1 << 20) - (1 << 19))
  below = List.filled_by(up, _ => (1 << 20) + rng.below(1 << 20))
  own = fraction_filter(List.filled_by(up * taps, lag => Fraction(above[lag], below[lag % up])))

  way = Int(seed % 6)
  needed = bytes_to_use(arranged(way, up, filter(above, over: below[0]), down))
  for call, bytes in bytes_to_use(arranged(way, up, own, down)) { expect bytes < 3 * needed[call] }
}

fn random_fractions(edit rng: random.Rng) -> Chain {
  weights = List.filled_by(rng.below(8), _ => Fraction(rng.below(9) - 4, 1 + rng.below(12)))
  delay(rng.below(3)).then(fraction_filter(weights))
}

test "weights with unlike denominators give the chain's samples" (seed: u64) {
  var rng = random.new(seed)
  chain = in_series(List.filled_by(1 + rng.below(3), _ => {
    converter(1 + rng.below(4), random_fractions(edit rng), 1 + rng.below(4))
  }))

  input = random_samples(edit rng)
  expect chain.reduce().run(input) == chain.run_stage_by_stage(input)
}

test "phases with unlike denominators have the model's peak and report" (seed: u64) {
  var rng = random.new(seed)
  chain = in_parallel(List.filled_by(1 + rng.below(2), _ => {
    band(filter([1, rng.below(3)]), 2 + rng.below(3), random_fractions(edit rng))
  }))

  weights = weights_of(chain)
  expect chain.peak() == peak_of(weights)
  expect chain.damage_report() == report_of(weights)
}
