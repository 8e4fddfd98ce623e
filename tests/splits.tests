import multirate {
  Fraction, NotRateOne, TooLarge, delay, downsample, filter, fraction_filter, identity, samples,
  upsample,
}
import random
import ./helpers { band, random_round_trip }
import ./measures { peak_of, steady_of, weights_of, without }
import ./recipes { at_rate_of, random_recipe }

test "one band alone is a filter, and a part whose sign alternates" {
  low = band(filter([1, 1], over: 2), 2, filter([1, 1]))
  split = low.split()
  expect split == low.reduce().split()
  expect split.steady == filter([1, 2, 1], over: 4).reduce()
  expect split.aliasing.run(samples([4, 8, 12, 16])) == samples([1, -2, 2, -2])
}

test "phases with unlike denominators are averaged over a common one" {
  chain = band(identity(), 2, fraction_filter([Fraction(1, 3), Fraction(1, 5)]))
  split = chain.split()
  expect split.steady == fraction_filter([Fraction(1, 6), Fraction(1, 10)]).reduce()
  expect "{split.aliasing}" == """
    y[2k] = 1/6 x[2k] - 1/10 x[2k-1]
    y[2k+1] = -1/6 x[2k+1] + 1/10 x[2k]
    """

  expect "{chain.damage_report()}"
    == "delay 0, gain 1.67e-1, worst error 1.20e0, distortion 1.00e-1, aliasing 2.67e-1"
}

test "a plain filter is all steady, and flipping every other sign is all aliasing" {
  (silence, plain) = (filter([]).reduce(), delay(1 << 56).then(filter([2], over: 3)).reduce())
  expect (plain.split().steady, plain.split().aliasing) == (plain, silence)
  expect (silence.split().steady, silence.split().aliasing) == (silence, silence)

  flip = band(identity(), 2, filter([2])).minus(identity()).reduce()
  expect (flip.split().steady, flip.split().aliasing) == (silence, flip)
}

test "only a system of rate 1 can be split" {
  thirds = filter([1, -1]).then(downsample(3))
  expect thirds.split() fails NotRateOne { .. }
  expect thirds.reduce().split() fails NotRateOne { .. }
  _ = (if each(true, false) {
    thirds.split()
  } else {
    thirds.reduce().split()
  }) catch NotRateOne(e) {
    expect e.rate == Fraction(1, 3)
    expect "{e}" == "a round trip needs rate 1, and this has rate 1/3"
  }

  // This one is also too large to reduce.
  expect upsample(1 << 56).split() fails NotRateOne { .. }
}

test "a lag that passes 2^56 is too large for a steady part" {
  table = band(delay(1 << 56), 2, delay(1)).reduce()
  expect table.split() fails TooLarge {}
}

test "the split of a random round trip is the model's" (seed: u64) {
  var rng = random.new(seed)
  chain = random_round_trip(edit rng)
  (split, weights) = (chain.split(), weights_of(chain))
  steady = steady_of(weights)
  expect split.steady == fraction_filter(steady).reduce()
  expect split.aliasing == chain.minus(fraction_filter(steady)).reduce()
  expect split.aliasing.peak() == peak_of(without(weights, steady))
}

test "the parts add up, and aliasing is silent just when a delay passes through" (seed: u64) {
  var rng = random.new(seed)
  chain = at_rate_of(:delay(0), random_recipe(edit rng)).chain()
  split = chain.split()
  expect split.steady.outputs_per_cycle() == 1
  expect split.steady.plus(split.aliasing) == chain.reduce()
  expect (split.aliasing == filter([]).reduce())
    == delay(1).then(chain).equals(chain.then(delay(1)))
}
