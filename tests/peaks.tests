import multirate {
  Chain, Fraction, Peak, TooLarge, delay, downsample, filter, fraction_filter, identity, in_series,
  upsample,
}
import random
import ./helpers { exceeds, signs, size_of, spelled_out }
import ./measures { peak_of, weights_of, window }
import ./recipes { random_recipe }

fn has_peak(chain: Chain, size: Int, at: Size, input: [(Int, Int)]) -> Bool {
  expected = Peak { size: Fraction(size), at, input: signs(input) }
  chain.peak() == expected and chain.reduce().peak() == expected
}

expect has_peak(filter([1, -2, 3]), 6, 2, [(0, 1), (1, -1), (2, 1)])
expect has_peak(upsample(2).then(filter([1, 3, -2])), 3, 1, [(0, 1)])
expect has_peak(filter([1, -1]).then(downsample(3)), 2, 1, [(2, -1), (3, 1)])
expect has_peak(filter([-2, 0, 1]), 3, 2, [(0, 1), (2, -1)])

test "a silent system has a peak of 0, at any rate" {
  expect has_peak(in_series([delay(5), upsample(each(1, 2, 3)), filter([])]), 0, 0, [])
}

test "of two phases that tie, the later one may reach the peak first" {
  expect has_peak(upsample(2).then(filter([0, 1, 0, 0, 1])), 1, 1, [(0, 1)])
  expect has_peak(upsample(2).then(filter([0, 0, 1, 1])), 1, 2, [(0, 1)])
}

test "a phase in thirds can tie with one in halves" {
  weights = [Fraction(1, 3), Fraction(1, 2), Fraction(2, 3), Fraction(-1, 2)]
  expect has_peak(upsample(2).then(fraction_filter(weights)), 1, 2, [(0, 1), (1, 1)])
}

test "a peak is refused only if its own positions pass 2^56" {
  far = 1 << 56
  expect has_peak(delay(far), 1, far, [(0, 1)])
  expect has_peak(delay(1).then(downsample(far)), 1, 1, [(far - 1, 1)])
  late = delay(far).then(upsample(2)).reduce()
  expect late.peak() fails TooLarge {}

  // The output is at 2, and the newest sample that it reads is at 2^56 or just past it.
  echo = identity().plus(delay(far))
  expect has_peak(echo.then(downsample(far / 2)), 2, 2, [(0, 1), (far, 1)])
  wide = echo.then(downsample(far / 2 + 1)).reduce()
  expect wide.peak() fails TooLarge {}

  // The even outputs reach 1 too, but not until position 2^57.
  early = upsample(2).then(delay(1))
  expect has_peak(delay(far).then(upsample(2)).plus(early), 1, 1, [(0, 1)])
}

test "the peak of a random chain is the model's" (seed: u64) {
  var rng = random.new(seed)
  chain = random_recipe(edit rng, 2).chain()
  expect chain.peak() == peak_of(weights_of(chain))
}

test "the model's window holds the slowest recipe that can be drawn" {
  chain = in_series([downsample(3), downsample(3), downsample(3), filter([1, 1, 1, 1])])
  expect chain.peak() == peak_of(weights_of(chain))
}

test "the test input reaches the peak, and no other input passes it" (seed: u64) {
  var rng = random.new(seed)
  chain = random_recipe(edit rng, 2).chain()
  peak = chain.peak()
  expect chain.run_stage_by_stage(spelled_out(peak.input, window))[peak.at] == peak.size

  steps = 1 + rng.below(3)
  input = List.filled_by(window, _ => Fraction(2 * rng.below(steps + 1) - steps, steps))
  expect not chain.run_stage_by_stage(input).any(sample => exceeds(size_of(sample), peak.size))
}
