import multirate {
  Chain, Fraction, NotRateOne, Peak, TooLarge, delay, downsample, filter, fraction_filter, identity,
  upsample,
}
import random
import ./helpers { band, exactly, haar, random_round_trip, signs, spelled_out }
import ./measures { report_of, weights_of, window }
import ./recipes { at_rate_of, random_recipe }

fn report(chain: Chain) -> Text {
  expect chain.damage_report() == chain.reduce().damage_report()
  "{chain.damage_report()}"
}

test "one band alone both distorts and aliases" {
  low = band(filter([1, 1], over: 2), 2, filter([1, 1]))
  expect report(low)
    == "delay 1, gain 5.00e-1, worst error 1.00e0, distortion 5.00e-1, aliasing 5.00e-1"
  expect low.damage_report().worst_error
    == Peak { size: Fraction(1), at: 2, input: signs([(1, -1), (2, 1)]) }
}

test "both bands have no error, unless their gain is wrong" {
  expect report(haar()) == "delay 1, gain 1.00e0, worst error 0, distortion 0, aliasing 0"
  expect report(haar(over: 1))
    == "delay 1, gain 2.00e0, worst error 1.00e0, distortion 0, aliasing 0"
  expect haar(over: 1).round_trip() is :damaged(_)
}

// The first weight of the first filter is given, so that it can be mistyped.
fn daubechies(first: Str) -> Chain {
  (a, b) = (exactly("0.4829629131445341"), exactly("0.8365163037378079"))
  (c, d) = (exactly("0.2241438680420134"), exactly("-0.1294095225512604"))
  low = band(fraction_filter([exactly(first), b, c, d]), 2, fraction_filter([d, c, b, a]))
  high =
    band(fraction_filter([d, c.neg(), b, a.neg()]), 2, fraction_filter([a.neg(), b, c.neg(), d]))
  low.plus(high)
}

test "Daubechies 4 as published is off by 7e-17, and still called damaged" {
  bank = daubechies("0.4829629131445341")
  expect report(bank)
    == "delay 3, gain 1.00e0, worst error 6.91e-17, distortion 3.12e-17, aliasing 0"
  expect bank.damage_report().worst_error == Peak {
    size: exactly("6.90160100604875e-17"),
    at: 5,
    input: signs([(0, -1), (2, -1), (4, -1)]),
  }

  expect bank.round_trip() is :damaged(_)
}

test "with a mistyped weight it's off by 6e-3" {
  bank = daubechies("0.4892629131445341")
  expect report(bank)
    == "delay 3, gain 1.00e0, worst error 6.09e-3, distortion 3.75e-3, aliasing 5.28e-3"
  expect bank.damage_report().worst_error.at == 6
}

test "a tie goes to the smallest lag" {
  expect report(filter([0, -2, 2], over: 3))
    == "delay 1, gain -6.67e-1, worst error 2.34e0, distortion 6.67e-1, aliasing 0"
}

test "with no steady part, the delay and the gain are 0" {
  flip = band(identity(), 2, filter([2])).minus(identity())
  expect report(flip) == "delay 0, gain 0, worst error 2.00e0, distortion 0, aliasing 1.00e0"
  expect flip.damage_report().worst_error
    == Peak { size: Fraction(2), at: 1, input: signs([(1, -1)]) }
  expect report(delay(3).then(filter([])))
    == "delay 0, gain 0, worst error 1.00e0, distortion 0, aliasing 0"
}

test "long delays cost nothing, and small errors aren't lost" {
  expect report(delay(1_000_000_000_000).then(fraction_filter([Fraction(1), exactly("1e-400")])))
    == "delay 1000000000000, gain 1.00e0, worst error 1.00e-400, distortion 1.00e-400, aliasing 0"
  expect report(fraction_filter([exactly("0.9995"), exactly("0.009991")]))
    == "delay 0, gain 1.00e0, worst error 1.05e-2, distortion 1.00e-2, aliasing 0"
}

// Only the gain is rounded to the nearest.
expect report(band(identity(), 3, filter([1, 1], over: 10)))
  == "delay 0, gain 3.33e-2, worst error 1.10e0, distortion 3.34e-2, aliasing 1.00e-1"

expect report(band(identity(), 3, filter([1], over: 2)))
  == "delay 0, gain 1.67e-1, worst error 1.00e0, distortion 0, aliasing 3.34e-1"

test "only a system of rate 1 has a report" {
  thirds = filter([1, -1]).then(downsample(3))
  expect thirds.damage_report() fails NotRateOne { .. }
  expect thirds.reduce().damage_report() fails NotRateOne { .. }
  _ = (if each(true, false) {
    thirds.damage_report()
  } else {
    thirds.reduce().damage_report()
  }) catch NotRateOne(e) {
    expect "{e}" == "a round trip needs rate 1, and this has rate 1/3"
  }

  // This one is also too large to reduce.
  expect upsample(1 << 56).damage_report() fails NotRateOne { .. }
}

test "a report is refused only if a position passes 2^56" {
  far = 1 << 56
  expect report(delay(far).then(filter([2])))
    == "delay {far}, gain 2.00e0, worst error 1.00e0, distortion 0, aliasing 0"

  // The even outputs are right, so the first error is one sample further on.
  table = band(delay(far), 2, identity()).reduce()
  expect table.damage_report() fails TooLarge {}
}

test "the report on a random round trip is the model's" (seed: u64) {
  var rng = random.new(seed)
  chain = random_round_trip(edit rng)
  measured = chain.damage_report()
  expect measured == report_of(weights_of(chain))

  worst = measured.worst_error
  input = spelled_out(worst.input, window)
  sent = input.get(worst.at - measured.delay) else Fraction(0)
  expect chain.run_stage_by_stage(input)[worst.at].sub(sent) == worst.size
}

test "a report agrees with the verdict and with the split" (seed: u64) {
  var rng = random.new(seed)
  chain = at_rate_of(:delay(0), random_recipe(edit rng, each(1, 3))).chain()
  measured = chain.damage_report()
  expect measured.worst_error.size.is_zero() == (chain.round_trip() is :lossless(_))
  if chain.round_trip() is :lossless(late) { expect measured.delay == late }
  expect measured.aliasing == chain.split().aliasing.peak().size
  expect measured.aliasing.is_zero() == delay(1).then(chain).equals(chain.then(delay(1)))
}
